// What a supplier's last truck brings of one item, and the stock that this leaves.
//
// The order grows as the truck has to cover more weeks. While it's in date, each case that's added
// would have been on the shelf in all the weeks so far, so they needn't be projected again.
import ./costs
import ./item { Item, Lot }
import ./projection { Week, run_week }
import ./shelf { Shelf }

pub type Supply {
  pub readonly cases: Size = 0,
  pub readonly shelf: Shelf,
  pub readonly spare_cases: Int = Int.max_value(),  // the least that any week's limit has left
  last_week: Int,  // when the cases expire
  fresher: Shelf,  // the lots that outlast them, as they were before any was used

  // These only remember answers that are slow to find.
  waste_ahead: i128? = none,  // kept from week to week, until the shelf changes course
  usable: Size? = none,       // from `cases_usable`
}

// No cases yet, on a truck that comes in this week.
pub fn Supply.new(item: Item, take shelf: Shelf, week: Size) -> Supply {
  last_week = week + item.shelf_life - 1
  var fresher = Shelf.empty()
  for lot in shelf.lots {
    if lot.last_week > last_week { fresher.add(lot) }
  }

  Supply { shelf, last_week, fresher }
}

pub fn Supply.into_shelf(take self) -> Shelf { @shelf }

pub fn Supply.is_in_date(self, week: Size) -> Bool { week <= @last_week }

// Says whether more cases could help a week that they don't last to, by saving other stock for it.
pub fn Supply.is_outlasted(self) -> Bool { not @fresher.lots.is_empty() }

// Adds cases as if they had come with the rest, which have to be in date still.
pub fn Supply.add(edit self, item: Item, cases: Size) {
  @cases += cases
  @spare_cases -= cases
  @waste_ahead = none

  // They would have been used before any fresher stock, so that goes back on the shelf first.
  var units = cases * item.case_size
  for lot in reverse @fresher.lots {
    left = @shelf.lots.last_where(kept => kept.last_week == lot.last_week)?.units else 0
    returned = min(lot.units - left, units)
    @shelf.add(Lot { ..lot, units: returned })
    units -= returned
    if units == 0 { return }
  }

  @shelf.add(Lot { last_week: @last_week, units })
}

pub fn Supply.run_week(edit self, item: Item, at: Size) -> Week {
  was_expiring = has_expiring_lot(item, @shelf)
  week = run_week(item, edit @shelf, at, 0)
  @waste_ahead = if was_expiring {
    @waste_ahead.map(cost => cost - costs.waste(item, week))
  } else {
    none
  }

  arrived = Lot { last_week: at + item.shelf_life - 1, units: week.received }
  if arrived.units > 0 and arrived.last_week > @last_week { @fresher.add(arrived) }
  if item.max_cases is some(limit) {
    @spare_cases = min(@spare_cases, limit - week.on_hand().ceil_div(item.case_size))
  }

  week
}

// Says whether the week that was just run has the item over its limit.
pub fn Supply.is_over(self, item: Item, week: Week) -> Bool {
  @spare_cases < 0 and costs.cases_over(item, week) > 0
}

// Returns the cases that the truck would bring if it covered their whole shelf life.
pub fn Supply.cases_usable(edit self, item: Item, needs: [Size], next_week: Size) -> Size {
  if @usable is some(known) { return known }
  expiry = min(@last_week + 1, needs.size)
  usable = @cases + cases_needed(item, needs, @shelf, next_week, expiry)
  @usable = usable
  usable
}

// Returns the cost of the waste from `next_week` on, if nothing more is ordered.
pub fn Supply.waste_from(edit self, item: Item, next_week: Size) -> i128 {
  if @waste_ahead is some(known) { return known }
  if not has_expiring_lot(item, @shelf) { return 0 }
  if is_used_in_time(item, expiring_lots(item, @shelf), next_week) {
    @waste_ahead = 0
    return 0
  }

  var left = copy @shelf, waste: i128 = 0
  for at in next_week..item.demand.size {
    if not has_expiring_lot(item, left) { break }
    waste += costs.waste(item, run_week(item, edit left, at, 0))
  }

  @waste_ahead = waste
  waste
}

pub fn Supply.leaves_same_stock(self, other: Supply, item: Item) -> Bool {
  @shelf.units == other.shelf.units
    and expiring_lots(item, @shelf) == expiring_lots(item, other.shelf)
}

// Says whether the two would go on alike, if they're on trucks in the same week.
pub fn Supply.is_like(self, other: Supply, item: Item) -> Bool {
  @cases == other.cases
    and @spare_cases == other.spare_cases
    and @leaves_same_stock(other, item)
    and @fresher.lots == other.fresher.lots
}

// Returns the cases that make up the worst shortfall of the weeks `start..end`.
pub fn cases_needed(item: Item, needs: [Size], stock: Shelf, start: Size, end: Size) -> Size {
  // The search asks this most often of a single week, for which the shelf needn't be copied.
  if end == start + 1 {
    in_date = stock.units - stock.expired_by(start)
    shortfall = needs[start] - in_date - item.cases_on_order(start) * item.case_size
    return if shortfall > 0 { shortfall.ceil_div(item.case_size) } else { 0 }
  }

  var left = copy stock, unmet = 0, shortfall = 0
  for at in start..end {
    week = run_week(item, edit left, at, 0)
    shortfall = max(shortfall, unmet + needs[at] - week.on_hand())
    unmet += max(min(needs[at], item.demand[at]) - week.used, 0)
  }

  shortfall.ceil_div(item.case_size)
}

// Says whether demand takes all of these lots before the first of them expires, or any more come.
fn is_used_in_time(item: Item, lots: [Lot], next_week: Size) -> Bool {
  var left = lots.sum(lot => lot.units), at = next_week
  while left > 0 and at <= lots[0].last_week and item.cases_on_order(at) == 0 {
    left -= item.demand[at]
    at += 1
  }

  left <= 0
}

fn expires_in_plan(item: Item, lot: Lot) -> Bool { lot.last_week < item.demand.size - 1 }

fn has_expiring_lot(item: Item, stock: Shelf) -> Bool {
  stock.lots.first() is some(oldest) and expires_in_plan(item, oldest)
}

// Returns the lots that don't last to the end of the plan.
fn expiring_lots(item: Item, stock: Shelf) -> [Lot] {
  stock.lots[..stock.lots.partition_point(lot => expires_in_plan(item, lot))]
}
