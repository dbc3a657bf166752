// Finds cases that are ordered but not needed.
import ./item { Item }
import ./projection { Week, left_in_date, opening_shelf, project, run_week, units_on_hand }
import ./rules
import ./shelf { Shelf, in_date }

// Returns a week whose order could lose a case at no cost in demand or safety stock.
pub fn padded_week(item: Item, orders: [Size]) -> Size? {
  require orders.size == item.demand.size
  claim (result is none) == rules.needs_every_case(item, orders)

  weeks = project(item, orders)
  var stock = opening_shelf(item)
  for week, cases in orders {
    if cases > 0 and week_missed(item, orders, weeks, stock, week) == orders.size { return week }

    _ = run_week(item, edit stock, week, cases)
  }

  none
}

// Returns the first week that would miss one of the cases that come in the week `start`, or else
// the end of the plan. `stock` is what's left as that week begins. A missing case is nearly always
// felt before the next order comes, so this is much quicker than projecting the whole plan again.
pub fn week_missed(item: Item, orders: [Size], weeks: [Week], stock: Shelf, start: Size) -> Size {
  proved require orders.size == item.demand.size and weeks.size == orders.size
  proved require start < orders.size and orders[start] > 0
  proved require every at, week in weeks {
    week.used + week.closing == units_on_hand(item, orders, at)
  }

  proved require every later: Int {
    in_date(stock.lots, later) == left_in_date(item, orders, start, later)
  }

  claim result <= orders.size and every end in 0..=orders.size {
    (result < end)
      == rules.provides_less(item, orders, orders.with_item_at(start, orders[start] - 1), end)
  }

  spec fewer = orders.with_item_at(start, orders[start] - 1)
  var left = copy stock
  for at in start..orders.size {
    invariant every later: Int {
      in_date(left.lots, later) == left_in_date(item, fewer, at, later)
    }

    invariant every week in 0..at {
      units_on_hand(item, fewer, week)
        >= min(units_on_hand(item, orders, week), item.demand[week] + item.safety_stock)
    }

    cases = if at == start { orders[at] - 1 } else { orders[at] }
    on_hand = run_week(item, edit left, at, cases).on_hand()
    if on_hand < weeks[at].on_hand() and on_hand < item.demand[at] + item.safety_stock { return at }
  }

  orders.size
}
