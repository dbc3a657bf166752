import ./item { Item, Lot }
import ./samples { SampleWarehouse, sample_weeks, warehouse_of }

fn clinic() -> Warehouse {
  warehouse_of(
    [
      Supplier { name: "Near", delivery_charge: 5000 },
      Supplier { name: "Far", delivery_charge: 900, lead_weeks: 2 },
    ],
    [
      Item { name: "Gauze", case_size: 1000, shelf_life: 9, demand: [0, 1500, 2000] },
      Item {
        name: "Tape",
        shelf_life: 9,
        opening_stock: [Lot { last_week: 0, units: 5 }],
        demand: [2, 1, 0],
      },
      Item { name: "Vials", supplier: 1, shelf_life: 9, demand: [0, 0, 7] },
    ],
  )
}

test "the calendar is in the order that orders are placed, and marks the cases that come early" {
  site = clinic()
  var orders = Plan.item_by_item(site)
  orders.ledgers[0] = Ledger.of(site.items[0], [0, 4, 0])
  expect calendar(site, orders) == """
    Order calendar
    Order on    Arrives     Supplier  Item   Cases  Early
    2027-01-11  2027-01-25  Far       Vials      7      0
    2027-01-18  2027-01-18  Near      Gauze      4      2
                                      Tape       1      0

    """
}

test "a calendar with no orders says so" {
  site = warehouse_of(clinic().suppliers, [Item { shelf_life: 1, on_order: [1], demand: [1] }])
  expect calendar(site, Plan.item_by_item(site)) == "Order calendar\nNothing has to be ordered.\n"
}

test "deliveries are in order of arrival and then of supplier, with the cases already on order" {
  items = [
    Item { supplier: 1, case_price: 70_000, shelf_life: 9, on_order: [2, 0, 1], demand: [2, 0, 3] },
    Item { case_price: 0, shelf_life: 9, demand: [0, 1, 0] },
    Item { case_price: 5, shelf_life: 9, demand: [0, 0, 1] },
  ]

  site = warehouse_of(clinic().suppliers, items)
  expect deliveries(site, Plan.item_by_item(site)) == """
    Deliveries
    Arrives     Supplier     Goods  Charge
    2027-01-11  Far       1,400.00    9.00
    2027-01-18  Near          0.00   50.00
    2027-01-25  Near          0.05   50.00
    2027-01-25  Far       2,100.00    9.00

    """
}

test "with no trucks, the report has no deliveries" {
  site = warehouse_of(clinic().suppliers, [Item { shelf_life: 1, demand: [0] }])
  expect full_report(Comparison.make(site))
    .starts_with("Order calendar\nNothing has to be ordered.\n\nBoth plans\n")
}

test "each item's units are accounted for" {
  expect stock_balance(Plan.item_by_item(clinic())) == """
    Stock under the new plan, in units
    Item   Opening  Received   Used  Wasted  Closing
    Gauze        0     4,000  3,500       0      500
    Tape         5         1      3       3        0
    Vials        0         7      7       0        0

    """
}

test "shortages and an overfull cold room are warned of" {
  vials = Item {
    name: "Vi\nals",
    supplier: 1,
    cold_space_per_case: 250,
    shelf_life: 9,
    demand: [0, 3, 7],
  }

  site = warehouse_of(clinic().suppliers, [vials], cold_room: 1000)
  expect warnings(site, Plan.item_by_item(site)) == """
    Warnings
    Week of 2027-01-18: Vi\u{fffd}als is short by 3, before any order can arrive.
    Week of 2027-01-25: the cold room is over by 0.750 liters.

    """
  expect warnings(clinic(), Plan.item_by_item(clinic())) == ""
}

test "a closure is blamed for a shortage only after the lead time" {
  polar = Supplier { name: "Po\nlar", delivery_charge: 0, lead_weeks: 1, closed: [true, true] }
  site = warehouse_of([polar], [Item { name: "Vials", shelf_life: 9, demand: [1, 2, 3] }])
  expect warnings(site, Plan.item_by_item(site)) == """
    Warnings
    Week of 2027-01-11: Vials is short by 1, before any order can arrive.
    Week of 2027-01-18: Vials is short by 2, while Po\u{fffd}lar is closed.

    """
}

test "items over their limits are listed after the shortages, and before the cold room" {
  vials = Item {
    name: "Vi\nals",
    case_size: 10,
    cold_space_per_case: 1,
    max_cases: 2,
    shelf_life: 9,
    opening_stock: [Lot { last_week: 9, units: 12_011 }, Lot { last_week: -1, units: 500 }],
    demand: [11_990, 1, 0],
  }

  gauze = Item { name: "Gauze", supplier: 1, max_cases: 1, shelf_life: 9, demand: [0, 1, 2] }
  site = warehouse_of(clinic().suppliers, [vials, gauze])
  expect warnings(site, Plan.item_by_item(site)) == """
    Warnings
    Week of 2027-01-11: Vi\u{fffd}als is over its limit by 1,200 cases.
    Week of 2027-01-11: the cold room is over by 1.202 liters.
    Week of 2027-01-18: Gauze is short by 1, before any order can arrive.
    Week of 2027-01-18: Vi\u{fffd}als is over its limit by 1 case.
    Week of 2027-01-18: the cold room is over by 0.003 liters.
    Week of 2027-01-25: Gauze is over its limit by 1 case.
    Week of 2027-01-25: the cold room is over by 0.002 liters.

    """
}

test "an item has one warning in just the weeks that it lacks demand or safety stock" (
  sample: SampleWarehouse,
) {
  var site = sample.warehouse()
  for at, edit item in site.items { item.name = "Item {at}" }
  plans = Comparison.make(site)
  lines = full_report(plans).lines().map(line => "{line}")
  for ledger in plans.new_plan.ledgers {
    for week in 0..sample_weeks {
      lacking = ledger.item.demand[week] + ledger.item.safety_stock - ledger.weeks[week].on_hand()
      subject = "Week of {site.start_of(week)}: {ledger.item.name} is"
      warned = lines.count(line => {
        line.starts_with("{subject} short by ")
          or line == "{subject} below its safety stock by {lacking}."
      })

      expect warned == Int(lacking > 0)
    }
  }
}

test "amounts are written exactly" {
  expect decimal(0, 2) == "0.00" and decimal(-5, 2) == "-0.05" and decimal(1234, 0) == "1,234"
  expect decimal(i128(1_000_000_000_000) * 1_000_000_000 + 1, 2) == "10,000,000,000,000,000,000.01"
}
