import ./item { Item }
import ./samples { warehouse_of }
import ./warehouse { Supplier }

fn two_suppliers() -> Warehouse {
  warehouse_of(
    [Supplier { name: "A", delivery_charge: 1000 }, Supplier { name: "B", delivery_charge: 70 }],
    [
      Item {
        case_size: 10,
        case_price: 500,
        holding_per_case: 3,
        shelf_life: 2,
        demand: [4, 4, 4],
      },
      Item { cold_space_per_case: 20, shelf_life: 9, demand: [2, 0, 0] },
      Item { supplier: 1, cold_space_per_case: 1, shelf_life: 9, on_order: [3], demand: [1, 1, 1] },
    ],
  )
}

test "a truck is charged once, whether it brings two items or only what was on order" {
  site = two_suppliers()
  expect Plan.item_by_item(site).costs(site)
    == Costs { trucks: 3, charges: 2070, holding: 9, waste: 100, purchases: 1000 }
}

test "a truck is free from the supplier's amount up, counting the cases on order" {
  (amount, charges) = each((0, 0), (100, 0), (101, 7), (500, 7), (501, 14))
  site = warehouse_of(
    [Supplier { name: "A", delivery_charge: 7, free_delivery_from: amount }],
    [
      Item { case_price: 100, shelf_life: 9, on_order: [1], demand: [2, 0, 1] },
      Item { case_size: 10, case_price: 300, shelf_life: 9, demand: [1, 0, 0] },
    ],
  )

  found = Plan.item_by_item(site).costs(site)
  expect found.trucks == 2 and found.charges == charges and found.purchases == 500
}

test "all the suppliers' cold items share the room" {
  plan = Plan.item_by_item(two_suppliers())
  expect plan.cold_space(0) == 43 and plan.cold_space(1) == 2 and plan.cold_space(2) == 1
}
