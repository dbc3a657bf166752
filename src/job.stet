// What the search is asked to do for one supplier, and the bounds that its orders have to keep.
import ./cold_room { Allowance }
import ./costs
import ./item { Item }
import ./projection { Week }
import ./warehouse { Supplier }

// A made-up weekly price for cold space, which steers the search and is never part of a plan's
// cost.
pub data Rent { cents: i128 = 0, per_milliliters: i128 = 1 } where per_milliliters > 0

pub data Job {
  supplier: Supplier,
  weeks: Size,
  items: List<Item>,
  needs: List<List<Size>>,  // for each item and week, the units to have on hand (Ledger.needs)
  allowed_over: List<List<Size>>,  // for each item and week, the cases that may be over its limit
  room: List<Allowance>,  // for each week, what these items may take of the cold room
  rent: Rent = Rent {},
  fine: i128 = 0,  // a made-up price for each week in which an item is over its limit
}

// Returns the first week from `start` on when an order can arrive, or else the end of the plan.
pub fn Job.next_opening(self, start: Size) -> Size { @supplier.next_opening(start, @weeks) }

// Returns the same job for just the items at these indexes.
pub fn Job.only(self, indexes: [Size]) -> Job {
  Job {
    ..self,
    items: indexes.map(index => @items[index]),
    needs: indexes.map(index => @needs[index]),
    allowed_over: indexes.map(index => @allowed_over[index]),
  }
}

// Says whether the item at `index` would be further over its limit than it may be in the week `at`.
pub fn Job.is_too_far_over(self, index: Size, at: Size, week: Week) -> Bool {
  over = costs.cases_over(@items[index], week)
  over > 0 and over > @allowed_over[index][at]
}
