import ./item { Item, Lot }
import ./ledger { Ledger }
import ./samples { SampleWarehouse, warehouse_of }
import ./warehouse { Supplier }

// The old plan for this orders [0, 2, 2, 2].
fn pharmacy() -> Warehouse {
  vials = Item {
    holding_per_case: 10,
    cold_space_per_case: 1,
    shelf_life: 9,
    safety_stock: 1,
    opening_stock: [Lot { last_week: 9, units: 3 }],
    demand: [2, 2, 2, 2],
  }

  warehouse_of([Supplier { name: "A", delivery_charge: 25, lead_weeks: 1 }], [vials], cold_room: 6)
}

fn check_orders(orders: [Size]) -> Comparison {
  site = pharmacy()
  proposed = Plan { ledgers: [Ledger.of(site.items[0], orders)] }
  Comparison.checked(site, Plan.item_by_item(site), proposed)
}

test "the check accepts the old plan, and a cheaper one" {
  orders: List<Size> = each([0, 2, 2, 2], [0, 4, 0, 2])
  expect check_orders(orders).new_plan.ledgers[0].orders == orders
}

test "the check refuses a plan that breaks any rule" {
  expect check_orders([0, 4, 0, 0]) fails :unmet_demand
  expect check_orders([0, 4, 0, 1]) fails :safety_stock
  expect check_orders([2, 0, 2, 2]) fails :lead_time
  expect check_orders([0, 6, 0, 0]) fails :cold_room
  expect check_orders([0, 3, 1, 2]) fails :dearer

  site = pharmacy()
  expect Comparison.checked(site, Plan.item_by_item(site), Plan { ledgers: [] }) fails :wrong_items
}

test "the search's plan always passes the check" (sample: SampleWarehouse) {
  expect Comparison.make(sample.warehouse()).site == sample.warehouse()
}
