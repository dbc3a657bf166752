// Why a sum over a plan's trucks equals a sum over its suppliers and weeks.
part of plan

spec fn is_listed(trucks: [Truck], supplier: Int, week: Int) -> Bool {
  any truck in trucks { truck.supplier == supplier and truck.week == week }
}

spec fn weeks_listed(
  trucks: [Truck],
  site: Warehouse,
  supplier: Int,
  price: fn(Int, Int) -> Int,
) -> Int {
  range_list(0, site.weeks)
    .sum(week => if is_listed(trucks, supplier, week) { price(supplier, week) } else { 0 })
}

// Each truck adds its price to its own supplier's sum, and nothing to any other's.
proof fn add_up_by_supplier(trucks: [Truck], site: Warehouse, price: fn(Int, Int) -> Int) {
  require trucks.all_distinct(truck => truck)
  require every truck in trucks {
    truck.supplier < site.suppliers.size and truck.week < site.weeks
  }

  claim trucks.sum(truck => price(truck.supplier, truck.week))
    == range_list(0, site.suppliers.size)
      .sum(supplier => weeks_listed(trucks, site, supplier, price))

  if trucks.last() is some(last) {
    rest = trucks[..trucks.size - 1]
    add_up_by_supplier(rest, site, price)
    prove every supplier in 0..site.suppliers.size {
      weeks_listed(trucks, site, supplier, price)
        == weeks_listed(rest, site, supplier, price)
          + if supplier == last.supplier { price(supplier, last.week) } else { 0 }
    } by {
      sum_differs_at(
        range_list(0, site.weeks),
        last.week,
        week => if is_listed(trucks, supplier, week) { price(supplier, week) } else { 0 },
        week => if is_listed(rest, supplier, week) { price(supplier, week) } else { 0 },
      )
    }

    sum_differs_at(
      range_list(0, site.suppliers.size),
      last.supplier,
      supplier => weeks_listed(trucks, site, supplier, price),
      supplier => weeks_listed(rest, site, supplier, price),
    )
  }
}

proof fn trucks_are_delivery_weeks(plan: Plan, site: Warehouse, trucks: [Truck]) {
  require every ledger in plan.ledgers {
    ledger.item.supplier < site.suppliers.size and ledger.weeks.size == site.weeks
  }

  require trucks.all_distinct(truck => truck)
  require every truck: Truck {
    trucks.has(truck) == plan.ledgers.any(ledger => brings(ledger, truck.supplier, truck.week))
  }

  claim trucks.size
    == range_list(0, site.suppliers.size).sum(supplier => delivery_weeks(plan, site, supplier))
  claim trucks.sum(truck => charge_of(plan, site, truck.supplier, truck.week))
    == all_charges(plan, site)

  prove every supplier in 0..site.suppliers.size {
    weeks_listed(trucks, site, supplier, (_, _) => 1) == delivery_weeks(plan, site, supplier)
      and weeks_listed(trucks, site, supplier, (who, when) => charge_of(plan, site, who, when))
        == supplier_charges(plan, site, supplier)
  } by {
    prove every week in 0..site.weeks {
      is_listed(trucks, supplier, week)
        == plan.ledgers.any(ledger => brings(ledger, supplier, week))
    } by {
      prove is_listed(trucks, supplier, week) == trucks.has(Truck { supplier, week })
    }
  }

  add_up_by_supplier(trucks, site, (_, _) => 1)
  add_up_by_supplier(trucks, site, (who, when) => charge_of(plan, site, who, when))
}
