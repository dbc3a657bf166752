// What an item takes in money and space in one week. Money is in cents, and space in milliliters.
import ./item { Item }
import ./projection { Week }

// An opened case takes as much room as a full one.
fn cases_holding(item: Item, units: Size) -> i128 { units.ceil_div(item.case_size) }

pub fn holding(item: Item, week: Week) -> i128 {
  cases_holding(item, week.closing) * item.holding_per_case
}

// Waste is valued at what it cost to buy, to the nearest cent.
pub fn waste(item: Item, week: Week) -> i128 {
  if week.wasted == 0 { return 0 }
  (i128(week.wasted) * item.case_price + item.case_size / 2) / item.case_size
}

// The cold room is fullest when the trucks have come and nothing has been used yet.
pub fn cold_space(item: Item, week: Week) -> i128 {
  claim result * item.case_size >= (week.used + week.closing) * item.cold_space_per_case

  cases_holding(item, week.used + week.closing) * item.cold_space_per_case
}

test "a part of a case is held as a whole one, but wasted by the unit" {
  vials = Item {
    case_size: 3,
    case_price: 100,
    holding_per_case: 7,
    cold_space_per_case: 500,
    shelf_life: 1,
    demand: [],
  }

  week = Week { wasted: 2, received: 0, used: 3, closing: 4 }
  expect holding(vials, week) == 14 and cold_space(vials, week) == 1500
  expect waste(vials, week) == 67 and waste(vials, Week { ..week, wasted: 1 }) == 33
}
