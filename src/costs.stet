// What an item takes in money and space in one week. Money is in cents, and space in milliliters.
import ./item { Item }
import ./projection { Week }

// The claims are made of these spec functions, which share no code with the sums that they check.

// The fewest cases that hold these units.
spec fn cases_for(item: Item, units: Int) -> Int {
  claim (result - 1) * item.case_size < units <= result * item.case_size

  units.floor_div(item.case_size) + if units.floor_mod(item.case_size) > 0 { 1 } else { 0 }
}

pub spec fn holding_due(item: Item, week: Week) -> Int {
  cases_for(item, week.closing) * item.holding_per_case
}

pub spec fn waste_value(item: Item, week: Week) -> Int {
  // It's within half a cent of the exact value, and half a cent is rounded up.
  claim 0 - item.case_size
    < 2 * (result * item.case_size - week.wasted * item.case_price)
    <= item.case_size

  (2 * week.wasted * item.case_price + item.case_size) / (2 * item.case_size)
}

pub spec fn space_taken(item: Item, week: Week) -> Int {
  cases_for(item, week.used + week.closing) * item.cold_space_per_case
}

// How far an item is over its limit with these units on hand, or 0 if it's within it.
pub spec fn over_limit_by(item: Item, units: Int) -> Int {
  claim (result > 0) == (item.max_cases is some(limit) and units > limit * item.case_size)

  if item.max_cases is some(limit) { max(cases_for(item, units) - limit, 0) } else { 0 }
}

// An opened case takes as much room as a full one.
fn cases_holding(item: Item, units: Size) -> i128 { units.ceil_div(item.case_size) }

pub fn holding(item: Item, week: Week) -> i128 {
  claim result == holding_due(item, week)

  cases_holding(item, week.closing) * item.holding_per_case
}

// Waste is valued at what it cost to buy, to the nearest cent.
pub fn waste(item: Item, week: Week) -> i128 {
  claim result == waste_value(item, week)

  if week.wasted == 0 { return 0 }
  (i128(week.wasted) * item.case_price + item.case_size / 2) / item.case_size
}

// Returns the price of what arrives in a week: these new cases, and those already on order.
pub fn goods(item: Item, week: Size, cases: Size) -> i128 {
  (i128(cases) + item.cases_on_order(week)) * item.case_price
}

// The cold room is fullest when the trucks have come and nothing has been used yet.
pub fn cold_space(item: Item, week: Week) -> i128 {
  claim result == space_taken(item, week)
  claim result * item.case_size >= (week.used + week.closing) * item.cold_space_per_case

  cases_holding(item, week.used + week.closing) * item.cold_space_per_case
}

// An item's own space is measured as the cold room is.
pub fn cases_over(item: Item, week: Week) -> Size {
  claim result == over_limit_by(item, week.used + week.closing)

  limit = item.max_cases else return 0
  max(week.on_hand().ceil_div(item.case_size) - limit, 0)
}

test "a part of a case is held as a whole one, but wasted by the unit" {
  vials = Item {
    case_size: 3,
    case_price: 100,
    holding_per_case: 7,
    cold_space_per_case: 500,
    shelf_life: 1,
    demand: [],
  }

  week = Week { wasted: 2, received: 0, used: 3, closing: 4 }
  expect holding(vials, week) == 14 and cold_space(vials, week) == 1500
  expect waste(vials, week) == 67 and waste(vials, Week { ..week, wasted: 1 }) == 33
}
