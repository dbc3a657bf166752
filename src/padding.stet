// Finds cases that are ordered but not needed, or not needed yet when there's no space for them.
import ./costs
import ./item { Item }
import ./projection { Week, left_in_date, opening_shelf, project, run_week, units_on_hand }
import ./rules
import ./shelf { Shelf, in_date }
import ./warehouse { Supplier }

// Returns a week whose order could lose a case at no cost in demand or safety stock.
pub fn padded_week(item: Item, orders: [Size]) -> Size? {
  require orders.size == item.demand.size
  claim (result is none) == rules.needs_every_case(item, orders)

  weeks = project(item, orders)
  var stock = opening_shelf(item)
  for week, cases in orders {
    if cases > 0 and week_missed(item, orders, weeks, stock, week) == orders.size { return week }

    _ = run_week(item, edit stock, week, cases)
  }

  none
}

// Returns a week in which the item is over its limit, with a case that a later truck could bring.
pub fn overbought_week(supplier: Supplier, item: Item, orders: [Size]) -> Size? {
  require orders.size == item.demand.size
  claim (result is none) == rules.is_over_only_by_need(supplier, item, orders)

  if item.max_cases is none { return none }
  early = early_weeks(supplier, item, orders)
  for at, week in project(item, orders) {
    if early[at] and costs.cases_over(item, week) > 0 { return at }
  }

  none
}

// Says of each week whether it holds a newly ordered case that a later truck could bring.
pub fn early_weeks(supplier: Supplier, item: Item, orders: [Size]) -> List<Bool> {
  require orders.size == item.demand.size
  claim result.size == orders.size
  claim every week, is_early in result {
    is_early == rules.holds_early_case(supplier, item, orders, week)
  }

  weeks = project(item, orders)
  var stock = opening_shelf(item), early = List<Bool>()
  var needed_by = 0  // the longest that any case so far could wait
  for week, cases in orders {
    // One number stands for all the earlier orders, since a week is early if any one case can wait.
    invariant every end in 1..=orders.size {
      (end <= needed_by) == has_unmissed_case(item, orders, week, end)
    }

    if cases > 0 {
      needed_by = max(needed_by, week_missed(item, orders, weeks, stock, week))
    }

    later = supplier.next_opening(week + 1, orders.size)
    prove every end in 1..=orders.size {
      (end <= needed_by) == has_unmissed_case(item, orders, week + 1, end)
    }

    prove if later < orders.size and has_unmissed_case(item, orders, week + 1, later) {
      rules.holds_early_case(supplier, item, orders, week)
    }

    early.push(later < orders.size and later <= needed_by)
    _ = run_week(item, edit stock, week, cases)
  }

  early
}

// Some case of the first `count` weeks' orders wouldn't be missed before the week `end`.
spec fn has_unmissed_case(item: Item, orders: [Size], count: Int, end: Int) -> Bool {
  any arrival, cases in orders {
    arrival < count
      and cases > 0
      and not rules.provides_less(item, orders, orders.with_item_at(arrival, cases - 1), end)
  }
}

// Returns the first week that would miss one of the cases that come in the week `start`, or else
// the end of the plan. `stock` is what's left as that week begins. A missing case is nearly always
// felt before the next order comes, so this is much quicker than projecting the whole plan again.
fn week_missed(item: Item, orders: [Size], weeks: [Week], stock: Shelf, start: Size) -> Size {
  proved require orders.size == item.demand.size and weeks.size == orders.size
  proved require start < orders.size and orders[start] > 0
  proved require every at, week in weeks {
    week.used + week.closing == units_on_hand(item, orders, at)
  }

  proved require every later: Int {
    in_date(stock.lots, later) == left_in_date(item, orders, start, later)
  }

  claim result <= orders.size and every end in 0..=orders.size {
    (result < end)
      == rules.provides_less(item, orders, orders.with_item_at(start, orders[start] - 1), end)
  }

  spec fewer = orders.with_item_at(start, orders[start] - 1)
  var left = copy stock
  for at in start..orders.size {
    invariant every later: Int {
      in_date(left.lots, later) == left_in_date(item, fewer, at, later)
    }

    invariant every week in 0..at {
      units_on_hand(item, fewer, week)
        >= min(units_on_hand(item, orders, week), item.demand[week] + item.safety_stock)
    }

    cases = if at == start { orders[at] - 1 } else { orders[at] }
    on_hand = run_week(item, edit left, at, cases).on_hand()
    if on_hand < weeks[at].on_hand() and on_hand < item.demand[at] + item.safety_stock { return at }
  }

  orders.size
}
