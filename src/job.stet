// What the search is asked to do for one supplier, and the bounds that its orders have to keep.
import ./cold_room { Allowance }
import ./costs
import ./early_cases { early_weeks, overbought_week }
import ./item { Item }
import ./padding { padded_week }
import ./projection { Week }
import ./warehouse { Supplier }

// A made-up weekly price for cold space, which steers the search and is never part of a plan's
// cost.
pub data Rent { cents: i128 = 0, per_milliliters: i128 = 1 } where per_milliliters > 0

pub data Job {
  supplier: Supplier,
  weeks: Size,
  items: List<Item>,
  needs: List<List<Size>>,  // for each item and week, the units to have on hand (Ledger.needs)
  allowed_over: List<List<Size>>,  // for each item and week, the cases that may be over its limit
  room: List<Allowance>,  // for each week, what these items may take of the cold room
  rent: Rent = Rent {},
  fine: i128 = 0,  // a made-up price for each week in which an item is over its limit
}

// Returns the first week from `start` on when an order can arrive, or else the end of the plan.
pub fn Job.next_opening(self, start: Size) -> Size { @supplier.next_opening(start, @weeks) }

// Returns the same job for just the items at these indexes.
pub fn Job.only(self, indexes: [Size]) -> Job {
  Job {
    ..self,
    items: indexes.map(index => @items[index]),
    needs: indexes.map(index => @needs[index]),
    allowed_over: indexes.map(index => @allowed_over[index]),
  }
}

// Says whether the item at `index` would be further over its limit than it may be in the week `at`.
pub fn Job.is_too_far_over(self, index: Size, at: Size, week: Week) -> Bool {
  over = costs.cases_over(@items[index], week)
  over > 0 and over > @allowed_over[index][at]
}

// A rule that an item's orders break, with the first week that shows it.
pub type Fault = short(Size) | overfull(Size) | over_limit(Size) | padded(Size)

// Checks the rules that bringing cases forward can break, and that take all of an item's orders to
// judge: no case is needless, and none is early where there's no space for it. For each week,
// `cold_space` gives what all the job's items would take, and `is_other_early` says whether another
// of them has an early case there.
pub fn Job.fault_in_buying_early(
  self,
  index: Size,
  orders: [Size],
  cold_space: fn(Size) -> i128,
  is_other_early: fn(Size) -> Bool,
) -> Fault? {
  item = @items[index]
  if padded_week(item, orders) is some(week) { return :padded(week) }
  if overbought_week(@supplier, item, orders) is some(week) { return :over_limit(week) }

  if item.cold_space_per_case == 0 { return none }
  if every week, room in @room { cold_space(week) <= room.most_if_early } { return none }
  for week, is_early in early_weeks(@supplier, item, orders) {
    if not @room[week].fits(cold_space(week), () => is_early or is_other_early(week)) {
      return :overfull(week)
    }
  }

  none
}
