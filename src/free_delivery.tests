import ./item { Item }
import ./plan { Plan }
import ./samples { charging, new_orders, offering, plates_with_leftovers, vaccine, warehouse_of }
import ./warehouse { Supplier }

test "a truck is topped up even if the next then has to be topped up too" {
  gloves = Item { case_price: 150, holding_per_case: 2, shelf_life: 9, demand: [3, 4, 7] }
  expect new_orders([offering(120, 600)], [gloves]) == [[4, 4, 6]]
}

test "weeks that earn free delivery may waste more, if the total is lower" {
  plates = Item { case_size: 5, case_price: 5, shelf_life: 2, safety_stock: 10, demand: [0, 8, 0] }
  expect new_orders(charging([100]), [plates]) == [[2, 2, 0]]
  expect new_orders([offering(100, 20)], [plates]) == [[4, 0, 2]]
}

// A third case in week 0 would be used in week 1, but the truck that covers the closure has plenty.
test "a truck isn't topped up with a case that the next one makes needless" {
  plates = Item { case_price: 1, shelf_life: 2, safety_stock: 2, demand: [0, 1, 0] }
  supplier = Supplier { ..offering(50, 3), closed: [false, false, true] }
  expect new_orders([supplier], [plates]) == [[2, 2, 0]]
}

test "a top-up doesn't take the place of leftovers in a week that the old plan has over" {
  plates = Item {
    ..plates_with_leftovers([20, 20, 0], max_cases: 2),
    case_price: 1,
    holding_per_case: 1,
  }

  gloves = Item { case_price: 2, shelf_life: 1, demand: [2, 0, 1, 2, 0] }
  expect new_orders([offering(50, 5)], [plates, gloves])[0] == [2, 0, 2, 2, 0]
}

test "two suppliers don't both top up into the same cold space" {
  vials = Item { ..vaccine(0), case_price: 100, demand: [4, 6] }
  suppliers = [offering(50, 500), offering(50, 500)]
  expect new_orders(suppliers, [vials, Item { ..vials, supplier: 1 }], 90) == [[5, 5], [4, 6]]
}

test "a top-up is made once another supplier's has left room for it" {
  vials = Item { ..vaccine(0), case_price: 100, demand: [0, 0, 1, 1] }
  plates = Item { ..vials, supplier: 1, case_size: 10, shelf_life: 2, demand: [10, 1, 0, 0] }
  site = warehouse_of([offering(50, 200), offering(50, 200)], [vials, plates], cold_room: 20)
  var plan = WorkingPlan.of(site, Plan.item_by_item(site))
  top_up_trucks(edit plan)
  expect plan.shares[0].orders[0] == [0, 0, 2, 0] and plan.shares[1].orders[0] == [2, 0, 0, 0]
}
