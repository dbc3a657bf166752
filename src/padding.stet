// Finds cases that are ordered but not needed, or not needed yet when there's no space for them.
import ./costs
import ./item { Item }
import ./projection { Week, left_in_date, opening_shelf, project, run_week, units_on_hand }
import ./rules
import ./shelf { Shelf, in_date }
import ./warehouse { Supplier }

// Returns a week whose order could lose a case at no cost in demand or safety stock.
pub fn padded_week(item: Item, orders: [Size]) -> Size? {
  require orders.size == item.demand.size
  claim (result is none) == rules.needs_every_case(item, orders)

  weeks = project(item, orders)
  var stock = opening_shelf(item)
  for week, cases in orders {
    if cases > 0 and not would_miss_a_case(item, orders, weeks, stock, week, orders.size) {
      return week
    }

    _ = run_week(item, edit stock, week, cases)
  }

  none
}

// Returns a week in which the item is over its limit, with a case that a later truck could bring.
pub fn overbought_week(supplier: Supplier, item: Item, orders: [Size]) -> Size? {
  require orders.size == item.demand.size
  claim (result is none) == rules.is_over_only_by_need(supplier, item, orders)

  if item.max_cases is none { return none }
  weeks = project(item, orders)
  is_over = weeks.map(week => costs.cases_over(item, week) > 0)
  prove every at, over in is_over {
    over == (costs.excess_cases(item, units_on_hand(item, orders, at)) > 0)
  }

  var stock = opening_shelf(item)
  for arrival, cases in orders {
    invariant every past in 0..arrival {
      if orders[past] > 0 {
        fewer = orders.with_item_at(past, orders[past] - 1)
        rules.is_missed_when_over(supplier, item, orders, fewer, past)
      }
    }

    // The first week that's over is enough to try, since a later one leaves more time to miss a
    // case.
    if cases > 0 and is_over[arrival..].find(true) is some(gap) {
      later = supplier.next_opening(arrival + gap + 1, orders.size)
      if later < orders.size and not would_miss_a_case(item, orders, weeks, stock, arrival, later) {
        return arrival + gap
      }
    }

    _ = run_week(item, edit stock, arrival, cases)
  }

  none
}

// `stock` is what's left as the week `start` begins. A missing case is nearly always felt before
// the next order comes, so this is much quicker than projecting the whole plan again.
fn would_miss_a_case(
  item: Item,
  orders: [Size],
  weeks: [Week],
  stock: Shelf,
  start: Size,
  end: Size,
) -> Bool {
  proved require orders.size == item.demand.size and weeks.size == orders.size
  proved require start < end <= orders.size and orders[start] > 0
  proved require every at, week in weeks {
    week.used + week.closing == units_on_hand(item, orders, at)
  }

  proved require every later: Int {
    in_date(stock.lots, later) == left_in_date(item, orders, start, later)
  }

  claim result
    == rules.provides_less(item, orders, orders.with_item_at(start, orders[start] - 1), end)

  spec fewer = orders.with_item_at(start, orders[start] - 1)
  var left = copy stock
  for at in start..end {
    invariant every later: Int {
      in_date(left.lots, later) == left_in_date(item, fewer, at, later)
    }

    invariant every week in 0..at {
      units_on_hand(item, fewer, week)
        >= min(units_on_hand(item, orders, week), item.demand[week] + item.safety_stock)
    }

    cases = if at == start { orders[at] - 1 } else { orders[at] }
    on_hand = run_week(item, edit left, at, cases).on_hand()
    if on_hand < weeks[at].on_hand() and on_hand < item.demand[at] + item.safety_stock {
      return true
    }
  }

  false
}
