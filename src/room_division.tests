import ./consolidate { consolidate }
import ./item { Item }
import ./plan { Plan }
import ./samples { charging, new_orders, plates_with_leftovers, vaccine, warehouse_of }

test "with enough room, every supplier saves a truck" {
  expect new_orders(charging([100, 900]), [vaccine(0), vaccine(1)], 40) == [[2, 0], [2, 0]]
}

test "scarce room goes to the supplier that saves most with it, wherever it's listed" {
  expect new_orders(charging([100, 900]), [vaccine(0), vaccine(1)], 30) == [[1, 1], [2, 0]]
  expect new_orders(charging([900, 100]), [vaccine(0), vaccine(1)], 30) == [[2, 0], [1, 1]]
}

test "two small savings get the room before one larger one that needs it all" {
  bulky = Item { ..vaccine(0), cold_space_per_case: 20 }
  expect new_orders(charging([600, 500, 500]), [bulky, vaccine(1), vaccine(2)], 60)
    == [[1, 1], [2, 0], [2, 0]]
}

test "an overfull cold room doesn't stop other goods from sharing trucks" {
  gloves = Item { ..vaccine(1), cold_space_per_case: 0 }
  expect new_orders(charging([100, 100]), [vaccine(0), gloves], 5) == [[1, 1], [2, 0]]
}

// Reagent that's bought early has to be replaced, and then is still there when the vaccine comes.
test "one week with a full cold room doesn't cost the other weeks their savings" {
  reagent = Item {
    case_size: 6,
    case_price: 19,
    cold_space_per_case: 1,
    shelf_life: 10,
    demand: [0, 0, 1, 0, 0, 0, 3, 0, 1, 0, 0, 1, 0, 0, 0, 0, 2, 1, 0, 3, 0, 0, 0, 0, 0, 0],
  }

  gloves = Item { holding_per_case: 16, shelf_life: 99, demand: List.filled(26, 1) }
  flu_vaccine = Item {
    cold_space_per_case: 1,
    shelf_life: 1,
    demand: List.filled_by(26, week => if week == 23 { 50 } else { 0 }),
  }

  supplier = Supplier { name: "", delivery_charge: 100, lead_weeks: 1 }
  site = warehouse_of([supplier], [reagent, gloves, flu_vaccine], cold_room: 50)
  old_plan = Plan.item_by_item(site)
  expect old_plan.trucks().size == 25
  expect consolidate(site, old_plan).trucks().size == 8
}

test "a week that the old plan overfills may hold early cases, if it then fits" {
  plates = plates_with_leftovers([40, 8], cold_space: 1)
  tubes = Item { ..plates_with_leftovers([40, 0], cold_space: 1), supplier: 1 }
  expect new_orders(charging([100, 100]), [plates, tubes], 9) == [[2, 0, 5, 0], [2, 0, 4, 0]]
  expect new_orders(charging([100, 100]), [plates, tubes], 8) == [[2, 0, 4, 1], [2, 0, 4, 0]]
}
