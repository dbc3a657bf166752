// Finds early cases: those that are needed, but that a later truck could have brought.
import ./costs
import ./item { Item }
import ./padding { week_missed }
import ./projection { opening_shelf, project, run_week }
import ./rules
import ./warehouse { Supplier }

// Returns a week in which the item is over its limit, with a case that a later truck could bring.
pub fn overbought_week(supplier: Supplier, item: Item, orders: [Size]) -> Size? {
  require orders.size == item.demand.size
  claim (result is none) == rules.is_over_only_by_need(supplier, item, orders)

  if item.max_cases is none { return none }
  early = early_weeks(supplier, item, orders)
  for at, week in project(item, orders) {
    if early[at] and costs.cases_over(item, week) > 0 { return at }
  }

  none
}

// Says of each week whether it holds a newly ordered case that a later truck could bring.
pub fn early_weeks(supplier: Supplier, item: Item, orders: [Size]) -> List<Bool> {
  require orders.size == item.demand.size
  claim result.size == orders.size
  claim every week, is_early in result {
    is_early == rules.holds_early_case(supplier, item, orders, week)
  }

  weeks = project(item, orders)
  var stock = opening_shelf(item), early = List<Bool>()
  var needed_by = 0  // the longest that any case so far could wait
  for week, cases in orders {
    // One number stands for all the earlier orders, since a week is early if any one case can wait.
    invariant every end in 1..=orders.size {
      (end <= needed_by) == has_unmissed_case(item, orders, week, end)
    }

    if cases > 0 {
      needed_by = max(needed_by, week_missed(item, orders, weeks, stock, week))
    }

    later = supplier.next_opening(week + 1, orders.size)
    prove every end in 1..=orders.size {
      (end <= needed_by) == has_unmissed_case(item, orders, week + 1, end)
    }

    prove if later < orders.size and has_unmissed_case(item, orders, week + 1, later) {
      rules.holds_early_case(supplier, item, orders, week)
    }

    early.push(later < orders.size and later <= needed_by)
    _ = run_week(item, edit stock, week, cases)
  }

  early
}

// Some case of the first `count` weeks' orders wouldn't be missed before the week `end`.
spec fn has_unmissed_case(item: Item, orders: [Size], count: Int, end: Int) -> Bool {
  any arrival, cases in orders {
    arrival < count
      and cases > 0
      and not rules.provides_less(item, orders, orders.with_item_at(arrival, cases - 1), end)
  }
}
