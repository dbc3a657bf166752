import ./item { Item, Lot }
import ./samples { charging, new_orders, offering }
import ./warehouse { Supplier }

// The old plan buys a case in week 2, which is still open when the one on order comes.
fn plates_over_limit() -> Item {
  Item {
    case_size: 10,
    max_cases: 1,
    shelf_life: 2,
    on_order: [0, 0, 0, 1],
    demand: [0, 0, 4, 0, 9],
  }
}

test "an order comes sooner if its leftovers would put the item over its limit" {
  expect new_orders(charging([100]), [plates_over_limit()]) == [[0, 1, 0, 0, 0]]
}

test "the limit is kept with an extra truck, if the plan still costs no more than the old one" {
  masks = Item { shelf_life: 9, on_order: [0, 0, 1], demand: [0, 0, 1, 0, 0] }
  gloves = Item { supplier: 1, shelf_life: 9, demand: [1, 1, 0, 0, 0] }
  expect new_orders(charging([100, 100]), [plates_over_limit(), masks, gloves])[0]
    == [0, 1, 0, 0, 0]
  expect new_orders(charging([100, 99]), [plates_over_limit(), masks, gloves])[0] == [0, 0, 1, 0, 0]
}

test "two suppliers don't both spend the same saving" {
  masks = Item { shelf_life: 9, on_order: [0, 0, 1], demand: [0, 0, 1, 0, 0] }
  items = [
    plates_over_limit(),
    Item { ..plates_over_limit(), supplier: 1 },
    masks,
    Item { ..masks, supplier: 1 },
    Item { supplier: 2, shelf_life: 9, demand: [1, 1, 0, 0, 0] },
  ]

  expect new_orders(charging([100, 100, 199]), items)[..2] == [[0, 1, 0, 0, 0], [0, 0, 1, 0, 0]]
}

test "a limit is kept by a change of truck that counts those with only cases on order" {
  plates = Item {
    case_size: 3,
    case_price: 2,
    max_cases: 8,
    shelf_life: 2,
    safety_stock: 6,
    opening_stock: [Lot { last_week: 7, units: 7 }],
    on_order: [0, 0, 0, 4],
    demand: [10, 3, 5, 18, 10, 6],
  }

  supplier = Supplier {
    name: "",
    delivery_charge: 30,
    closed: List.filled_by(6, week => week == 5),
  }

  expect new_orders([supplier], [plates]) == [[3, 3, 0, 2, 6, 0]]
}

test "a limit is kept by a change of truck that leaves out those with only cases on order" {
  plates = Item {
    case_size: 10,
    case_price: 9,
    max_cases: 2,
    shelf_life: 2,
    safety_stock: 3,
    opening_stock: [Lot { last_week: 4, units: 5 }],
    on_order: [0, 0, 0, 1, 1],
    demand: [11, 0, 1, 8, 13, 17],
  }

  // The other supplier's saving pays for the change.
  gloves = Item { supplier: 1, shelf_life: 9, demand: [1, 1, 1, 1, 1, 1] }
  suppliers = [offering(113, 58), offering(113, 58)]
  expect new_orders(suppliers, [plates, gloves])[0] == [1, 1, 0, 0, 0, 2]
}
