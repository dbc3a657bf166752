// Projects an item's stock week by week.
//
// This is the twin of `project` in legacy/reorder.py. The search tries far too many plans to ask
// Python about each, and Python's answers are checked against this one, which is proved.
import ./item { Item, Lot }
import ./shelf { Shelf, in_date, total }

// What happens to an item in one week, in units and in this order.
pub data Week { wasted: Size, received: Size, used: Size, closing: Size }

// Returns the units that were in date once the trucks had come.
pub fn Week.on_hand(self) -> Size { @used + @closing }

pub fn opening_shelf(item: Item) -> Shelf {
  claim total(result.lots) == total(item.opening_stock)
  claim every week: Int {
    in_date(result.lots, week) == in_date(item.opening_stock, week)
  }

  var opening = Shelf.empty()
  for lot in item.opening_stock { opening.add(lot) }
  opening
}

// Runs one week, in which `cases` arrive along with any that were already on order.
pub fn run_week(item: Item, edit stock: Shelf, week: Size, cases: Size) -> Week {
  require week < item.demand.size
  claim result.received == (cases + item.cases_on_order(week)) * item.case_size
  claim result.closing == total(stock.lots)
  claim total(old stock.lots) + result.received == result.used + result.wasted + result.closing

  // Demand is met from all the stock that's in date, and from nothing else.
  claim result.used == min(item.demand[week], in_date(old stock.lots, week) + result.received)
  claim result.used + result.closing == in_date(old stock.lots, week) + result.received

  // The oldest is used first, and no unit's date is ever extended.
  claim every later: Int {
    fresh = if later < week + item.shelf_life { result.received } else { 0 }
    in_date(stock.lots, later) == min(in_date(old stock.lots, later) + fresh, result.closing)
  }

  wasted = stock.discard_expired(week)
  received = (cases + item.cases_on_order(week)) * item.case_size
  stock.add(Lot { last_week: week + item.shelf_life - 1, units: received })
  used = stock.issue(item.demand[week])
  Week { wasted, received, used, closing: stock.units }
}

// Opening stock plus receipts equals use, waste and closing stock.
pub spec fn balances(item: Item, weeks: [Week]) -> Bool {
  total(item.opening_stock) + weeks.sum(week => week.received)
    == weeks.sum(week => week.used) + weeks.sum(week => week.wasted) + closing_units(item, weeks)
}

spec fn closing_units(item: Item, weeks: [Week]) -> Int {
  if weeks.last() is some(last) { last.closing } else { total(item.opening_stock) }
}

// Of the opening stock and the first `count` weeks' receipts, the units that are good for `week`.
spec fn supply_in_date(item: Item, orders: [Size], count: Int, week: Int) -> Int {
  if count <= 0 or count > orders.size { return in_date(item.opening_stock, week) }
  arrival = count - 1
  units = (orders[arrival] + item.cases_on_order(arrival)) * item.case_size
  supply_in_date(item, orders, arrival, week)
    + if week < arrival + item.shelf_life { units } else { 0 }
}

// No week uses or keeps more than has come in with a date that's still good.
pub spec fn uses_only_stock_in_date(item: Item, orders: [Size], weeks: [Week]) -> Bool {
  every at, week in weeks {
    week.used + week.closing <= supply_in_date(item, orders, at + 1, at)
  }
}

// Of the stock that's left after `count` weeks, the units that are good for the week `later`.
pub spec fn left_in_date(item: Item, orders: [Size], count: Int, later: Int) -> Int {
  if count <= 0 or count > min(orders.size, item.demand.size) {
    return in_date(item.opening_stock, later)
  }

  week = count - 1
  received = (orders[week] + item.cases_on_order(week)) * item.case_size
  fresh = if later < week + item.shelf_life { received } else { 0 }
  left_over = max(left_in_date(item, orders, week, week) + received - item.demand[week], 0)

  // The oldest is used first, so what's left over is the freshest that there was.
  min(left_in_date(item, orders, week, later) + fresh, left_over)
}

// The units that are in date in a week, once its trucks have come.
pub spec fn units_on_hand(item: Item, orders: [Size], week: Int) -> Int {
  if week < 0 or week >= orders.size { return 0 }
  left_in_date(item, orders, week, week)
    + (orders[week] + item.cases_on_order(week)) * item.case_size
}

// Each week meets its demand from all the stock that's in date, keeps the rest of that, and throws
// out just what has expired.
pub spec fn uses_all_stock_in_date(item: Item, orders: [Size], weeks: [Week]) -> Bool {
  weeks.size == item.demand.size and every at, week in weeks {
    good = left_in_date(item, orders, at, at)
    carried = if at == 0 { total(item.opening_stock) } else { weeks[at - 1].closing }
    week.used == min(item.demand[at], good + week.received)
      and week.closing == good + week.received - week.used
      and week.wasted == carried - good
  }
}

// Of all that came in before `week`, the units whose date passes as that week begins.
spec fn supply_expiring(item: Item, orders: [Size], week: Int) -> Int {
  before = if week == 0 {
    total(item.opening_stock)
  } else {
    supply_in_date(item, orders, week, week - 1)
  }

  before - supply_in_date(item, orders, week, week)
}

// Whatever order stock is used in, none of it may be thrown out early, or held back from demand.
pub spec fn loses_no_good_stock(item: Item, orders: [Size], weeks: [Week]) -> Bool {
  weeks.size == item.demand.size and every at, week in weeks {
    week.wasted <= supply_expiring(item, orders, at)
      and (week.used == item.demand[at] or week.closing == 0)
  }
}

// `orders` has the cases that arrive in each week.
pub fn project(item: Item, orders: [Size]) -> List<Week> {
  require orders.size == item.demand.size
  claim result.size == orders.size
  claim balances(item, result)
  claim uses_only_stock_in_date(item, orders, result)
  claim uses_all_stock_in_date(item, orders, result)
  claim loses_no_good_stock(item, orders, result)
  claim every at, week in result {
    week.received == (orders[at] + item.cases_on_order(at)) * item.case_size
  }

  var stock = opening_shelf(item), weeks = List<Week>()
  for week, cases in orders {
    invariant total(item.opening_stock) + weeks.sum(past => past.received)
      == weeks.sum(past => past.used) + weeks.sum(past => past.wasted) + total(stock.lots)
    invariant total(stock.lots) == closing_units(item, weeks)
    invariant every later: Int {
      in_date(stock.lots, later) <= supply_in_date(item, orders, week, later)
    }

    invariant every later: Int {
      in_date(stock.lots, later) == left_in_date(item, orders, week, later)
    }

    invariant week == 0 or total(stock.lots) == in_date(stock.lots, week - 1)
    invariant every early: Int, later: Int {
      if early <= later {
        0
          <= in_date(stock.lots, early) - in_date(stock.lots, later)
          <= supply_in_date(item, orders, week, early) - supply_in_date(item, orders, week, later)
      }
    }

    weeks.push(run_week(item, edit stock, week, cases))
  }

  weeks
}
