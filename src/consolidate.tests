import ./item { Item, Lot }
import ./ledger { Ledger }
import ./projection { project }
import ./samples {
  SampleWarehouse, charging, cramped_warehouse, new_orders, offering, plates_with_leftovers,
  sample_weeks, warehouse_of,
}

fn vaccine(supplier: Size) -> Item {
  Item { supplier, holding_per_case: 1, cold_space_per_case: 10, shelf_life: 9, demand: [1, 1] }
}

test "with enough room, every supplier saves a truck" {
  expect new_orders(charging([100, 900]), [vaccine(0), vaccine(1)], 40) == [[2, 0], [2, 0]]
}

test "scarce room goes to the supplier that saves most with it, wherever it's listed" {
  expect new_orders(charging([100, 900]), [vaccine(0), vaccine(1)], 30) == [[1, 1], [2, 0]]
  expect new_orders(charging([900, 100]), [vaccine(0), vaccine(1)], 30) == [[2, 0], [1, 1]]
}

test "two small savings get the room before one larger one that needs it all" {
  bulky = Item { ..vaccine(0), cold_space_per_case: 20 }
  expect new_orders(charging([600, 500, 500]), [bulky, vaccine(1), vaccine(2)], 60)
    == [[1, 1], [2, 0], [2, 0]]
}

test "an overfull cold room doesn't stop other goods from sharing trucks" {
  gloves = Item { ..vaccine(1), cold_space_per_case: 0 }
  expect new_orders(charging([100, 100]), [vaccine(0), gloves], 5) == [[1, 1], [2, 0]]
}

// Reagent that's bought early has to be replaced, and then is still there when the vaccine comes.
test "one week with a full cold room doesn't cost the other weeks their savings" {
  reagent = Item {
    case_size: 6,
    case_price: 19,
    cold_space_per_case: 1,
    shelf_life: 10,
    demand: [0, 0, 1, 0, 0, 0, 3, 0, 1, 0, 0, 1, 0, 0, 0, 0, 2, 1, 0, 3, 0, 0, 0, 0, 0, 0],
  }

  gloves = Item { holding_per_case: 16, shelf_life: 99, demand: List.filled(26, 1) }
  flu_vaccine = Item {
    cold_space_per_case: 1,
    shelf_life: 1,
    demand: List.filled_by(26, week => if week == 23 { 50 } else { 0 }),
  }

  supplier = Supplier { name: "", delivery_charge: 100, lead_weeks: 1 }
  site = warehouse_of([supplier], [reagent, gloves, flu_vaccine], cold_room: 50)
  old_plan = Plan.item_by_item(site)
  expect old_plan.trucks().size == 25
  expect consolidate(site, old_plan).trucks().size == 8
}

test "a week that the old plan overfills may hold early cases, if it then fits" {
  plates = plates_with_leftovers([40, 8], cold_space: 1)
  tubes = Item { ..plates_with_leftovers([40, 0], cold_space: 1), supplier: 1 }
  expect new_orders(charging([100, 100]), [plates, tubes], 9) == [[2, 0, 5, 0], [2, 0, 4, 0]]
  expect new_orders(charging([100, 100]), [plates, tubes], 8) == [[2, 0, 4, 1], [2, 0, 4, 0]]
}

test "a truck is topped up even if the next then has to be topped up too" {
  gloves = Item { case_price: 150, holding_per_case: 2, shelf_life: 9, demand: [3, 4, 7] }
  expect new_orders([offering(120, 600)], [gloves]) == [[4, 4, 6]]
}

test "weeks that earn free delivery may waste more, if the total is lower" {
  plates = Item { case_size: 5, case_price: 5, shelf_life: 2, safety_stock: 10, demand: [0, 8, 0] }
  expect new_orders(charging([100]), [plates]) == [[2, 2, 0]]
  expect new_orders([offering(100, 20)], [plates]) == [[4, 0, 2]]
}

// A third case in week 0 would be used in week 1, but the truck that covers the closure has plenty.
test "a truck isn't topped up with a case that the next one makes needless" {
  plates = Item { case_price: 1, shelf_life: 2, safety_stock: 2, demand: [0, 1, 0] }
  supplier = Supplier { ..offering(50, 3), closed: [false, false, true] }
  expect new_orders([supplier], [plates]) == [[2, 2, 0]]
}

test "a top-up doesn't take the place of leftovers in a week that the old plan has over" {
  plates = Item {
    ..plates_with_leftovers([20, 20, 0], max_cases: 2),
    case_price: 1,
    holding_per_case: 1,
  }

  gloves = Item { case_price: 2, shelf_life: 1, demand: [2, 0, 1, 2, 0] }
  expect new_orders([offering(50, 5)], [plates, gloves])[0] == [2, 0, 2, 2, 0]
}

test "two suppliers don't both top up into the same cold space" {
  vials = Item { ..vaccine(0), case_price: 100, demand: [4, 6] }
  suppliers = [offering(50, 500), offering(50, 500)]
  expect new_orders(suppliers, [vials, Item { ..vials, supplier: 1 }], 90) == [[5, 5], [4, 6]]
}

test "a top-up is made once another supplier's has left room for it" {
  vials = Item { ..vaccine(0), case_price: 100, demand: [0, 0, 1, 1] }
  plates = Item { ..vials, supplier: 1, case_size: 10, shelf_life: 2, demand: [10, 1, 0, 0] }
  site = warehouse_of([offering(50, 200), offering(50, 200)], [vials, plates], cold_room: 20)
  var plan = WorkingPlan.of(site, Plan.item_by_item(site))
  top_up_trucks(edit plan)
  expect plan.shares[0].orders[0] == [0, 0, 2, 0] and plan.shares[1].orders[0] == [2, 0, 0, 0]
}

// The old plan buys a case in week 2, which is still open when the one on order comes.
fn plates_over_limit() -> Item {
  Item {
    case_size: 10,
    max_cases: 1,
    shelf_life: 2,
    on_order: [0, 0, 0, 1],
    demand: [0, 0, 4, 0, 9],
  }
}

test "an order comes sooner if its leftovers would put the item over its limit" {
  expect new_orders(charging([100]), [plates_over_limit()]) == [[0, 1, 0, 0, 0]]
}

test "the limit is kept with an extra truck, if the plan still costs no more than the old one" {
  masks = Item { shelf_life: 9, on_order: [0, 0, 1], demand: [0, 0, 1, 0, 0] }
  gloves = Item { supplier: 1, shelf_life: 9, demand: [1, 1, 0, 0, 0] }
  expect new_orders(charging([100, 100]), [plates_over_limit(), masks, gloves])[0]
    == [0, 1, 0, 0, 0]
  expect new_orders(charging([100, 99]), [plates_over_limit(), masks, gloves])[0] == [0, 0, 1, 0, 0]
}

test "two suppliers don't both spend the same saving" {
  masks = Item { shelf_life: 9, on_order: [0, 0, 1], demand: [0, 0, 1, 0, 0] }
  items = [
    plates_over_limit(),
    Item { ..plates_over_limit(), supplier: 1 },
    masks,
    Item { ..masks, supplier: 1 },
    Item { supplier: 2, shelf_life: 9, demand: [1, 1, 0, 0, 0] },
  ]

  expect new_orders(charging([100, 100, 199]), items)[..2] == [[0, 1, 0, 0, 0], [0, 0, 1, 0, 0]]
}

test "a limit is kept by a change of truck that counts those with only cases on order" {
  plates = Item {
    case_size: 3,
    case_price: 2,
    max_cases: 8,
    shelf_life: 2,
    safety_stock: 6,
    opening_stock: [Lot { last_week: 7, units: 7 }],
    on_order: [0, 0, 0, 4],
    demand: [10, 3, 5, 18, 10, 6],
  }

  supplier = Supplier {
    name: "",
    delivery_charge: 30,
    closed: List.filled_by(6, week => week == 5),
  }

  expect new_orders([supplier], [plates]) == [[3, 3, 0, 2, 6, 0]]
}

test "a limit is kept by a change of truck that leaves out those with only cases on order" {
  plates = Item {
    case_size: 10,
    case_price: 9,
    max_cases: 2,
    shelf_life: 2,
    safety_stock: 3,
    opening_stock: [Lot { last_week: 4, units: 5 }],
    on_order: [0, 0, 0, 1, 1],
    demand: [11, 0, 1, 8, 13, 17],
  }

  // The other supplier's saving pays for the change.
  gloves = Item { supplier: 1, shelf_life: 9, demand: [1, 1, 1, 1, 1, 1] }
  suppliers = [offering(113, 58), offering(113, 58)]
  expect new_orders(suppliers, [plates, gloves])[0] == [1, 1, 0, 0, 0, 2]
}

test "the old orders stay when nothing is saved, or a supplier has no items" {
  expect new_orders(charging([1, 100]), [vaccine(0)], 40) == [[1, 1]]
}

test "the new plan is in no way worse than the old" (sample: SampleWarehouse) {
  site = sample.warehouse()
  old_plan = Plan.item_by_item(site)
  new_plan = consolidate(site, old_plan)
  expect new_plan.costs(site).total() <= old_plan.costs(site).total()
  for week in 0..sample_weeks {
    expect new_plan.cold_space(week) <= max(site.cold_room, old_plan.cold_space(week))
    for at, item in site.items {
      ledger = new_plan.ledgers[at]
      supplier = site.suppliers[item.supplier]
      was = old_plan.ledgers[at].weeks[week]
      if item.max_cases is some(limit) {
        expect ledger.weeks[week].on_hand()
          <= max(limit * item.case_size, was.on_hand().round_up(item.case_size))
      }

      if supplier.closed[week] { expect ledger.orders[week] == 0 }
      if week < supplier.lead_weeks {
        expect ledger.orders[week] == 0 and ledger.weeks[week] == was
      } else if supplier.can_reach(item, week) {
        expect ledger.weeks[week].used == item.demand[week]
        expect ledger.weeks[week].closing >= item.safety_stock
      } else {
        expect ledger.weeks[week].used >= was.used
        expect ledger.weeks[week].closing >= min(was.closing, item.safety_stock)
      }
    }
  }
}

// Says whether a case that has come by this week could come after it, and every week's needs be
// met.
fn can_put_off_a_case(supplier: Supplier, ledger: Ledger, needs: [Size], week: Size) -> Bool {
  later = supplier.next_opening(week + 1, needs.size)
  if later == needs.size { return false }
  for arrival in 0..=week {
    if ledger.orders[arrival] == 0 { continue }
    var orders = copy ledger.orders
    orders[arrival] -= 1
    orders[later] += 1
    if every at, flow in project(ledger.item, orders) { flow.on_hand() >= needs[at] } {
      return true
    }
  }

  false
}

test "an overfull cold room holds no case that could be put off" {
  for seed in 0..3000 {
    site = cramped_warehouse(seed)
    old_plan = Plan.item_by_item(site)
    new_plan = consolidate(site, old_plan)
    for week in 0..site.weeks {
      if new_plan.cold_space(week) <= site.cold_room { continue }
      for at, item in site.items {
        if item.cold_space_per_case == 0 { continue }
        needs = old_plan.ledgers[at].needs()
        expect not can_put_off_a_case(
          site.suppliers[item.supplier],
          new_plan.ledgers[at],
          needs,
          week,
        )
      }
    }
  }
}
