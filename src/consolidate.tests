import ./ledger { Ledger }
import ./projection { project }
import ./samples { SampleWarehouse, charging, cramped_warehouse, new_orders, sample_weeks, vaccine }
import ./warehouse { Supplier }

test "the old orders stay when nothing is saved, or a supplier has no items" {
  expect new_orders(charging([1, 100]), [vaccine(0)], 40) == [[1, 1]]
}

test "the new plan is in no way worse than the old" (sample: SampleWarehouse) {
  site = sample.warehouse()
  old_plan = Plan.item_by_item(site)
  new_plan = consolidate(site, old_plan)
  expect new_plan.costs(site).total() <= old_plan.costs(site).total()
  for week in 0..sample_weeks {
    expect new_plan.cold_space(week) <= max(site.cold_room, old_plan.cold_space(week))
    for at, item in site.items {
      ledger = new_plan.ledgers[at]
      supplier = site.suppliers[item.supplier]
      was = old_plan.ledgers[at].weeks[week]
      if item.max_cases is some(limit) {
        expect ledger.weeks[week].on_hand()
          <= max(limit * item.case_size, was.on_hand().round_up(item.case_size))
      }

      if supplier.closed[week] { expect ledger.orders[week] == 0 }
      if week < supplier.lead_weeks {
        expect ledger.orders[week] == 0 and ledger.weeks[week] == was
      } else if supplier.can_reach(item, week) {
        expect ledger.weeks[week].used == item.demand[week]
        expect ledger.weeks[week].closing >= item.safety_stock
      } else {
        expect ledger.weeks[week].used >= was.used
        expect ledger.weeks[week].closing >= min(was.closing, item.safety_stock)
      }
    }
  }
}

// Says whether a case that has come by this week could come after it, and every week's needs be
// met.
fn can_put_off_a_case(supplier: Supplier, ledger: Ledger, needs: [Size], week: Size) -> Bool {
  later = supplier.next_opening(week + 1, needs.size)
  if later == needs.size { return false }
  for arrival in 0..=week {
    if ledger.orders[arrival] == 0 { continue }
    var orders = copy ledger.orders
    orders[arrival] -= 1
    orders[later] += 1
    if every at, flow in project(ledger.item, orders) { flow.on_hand() >= needs[at] } {
      return true
    }
  }

  false
}

test "an overfull cold room holds no case that could be put off" {
  for seed in 0..3000 {
    site = cramped_warehouse(seed)
    old_plan = Plan.item_by_item(site)
    new_plan = consolidate(site, old_plan)
    for week in 0..site.weeks {
      if new_plan.cold_space(week) <= site.cold_room { continue }
      for at, item in site.items {
        if item.cold_space_per_case == 0 { continue }
        needs = old_plan.ledgers[at].needs()
        expect not can_put_off_a_case(
          site.suppliers[item.supplier],
          new_plan.ledgers[at],
          needs,
          week,
        )
      }
    }
  }
}
