// One supplier's deliveries, built up a truck at a time.
//
// Once the trucks' weeks are chosen, the orders follow: each truck brings the fewest cases that
// last until the next. Anything more would be older by then, and would have to be held, which only
// free delivery can make up for.
import ./costs
import ./item { Item, Lot }
import ./projection { Week, opening_shelf, run_week }
import ./shelf { Shelf }
import ./warehouse { Supplier }

// A made-up weekly price for cold space, which steers the search and is never part of a plan's
// cost.
pub data Rent { cents: i128 = 0, per_milliliters: i128 = 1 } where per_milliliters > 0

// What there is to schedule.
pub data Job {
  supplier: Supplier,
  items: List<Item>,
  needs: List<List<Size>>,  // for each item and week, the units to have on hand (Ledger.needs)
  excess: List<List<Size>>,  // for each item and week, the cases by which it may be over its limit
  room: List<i128>,  // for each week, the milliliters of the cold room that these items may take
  rent: Rent = Rent {},
  fine: i128 = 0,  // a made-up price for each week in which an item is over its limit
}

// Returns the first week from `start` on when an order can arrive, or else the end of the plan.
pub fn Job.next_opening(self, start: Size) -> Size { @supplier.next_opening(start, @room.size) }

// Says whether the item at `index` would be further over its limit than it may be in the week `at`.
pub fn Job.is_crowded(self, index: Size, at: Size, week: Week) -> Bool {
  over = costs.cases_over(@items[index], week)
  over > 0 and over > @excess[index][at]
}

// The new cases of each of the job's items.
data Delivery { week: Size, cases: List<Size> }

// Covers the weeks before `next_week()`.
pub type Schedule {
  pub readonly cost: i128 = 0,               // charges, holding and waste, in cents
  pub readonly waste_ahead: i128 = 0,        // the cost of the leftovers that will expire unused
  pub readonly cold_space: List<i128> = [],  // for each week
  pub readonly weeks_over: Size = 0,         // for how long each item is over its limit, added up
  pub readonly last_truck: Size? = none,
  shelves: List<Shelf>,  // what's left of each item
  deliveries: List<Frozen<Delivery>> = [],
}

pub fn Schedule.next_week(self) -> Size { @cold_space.size }

// What a schedule has cost so far, or is already bound to, along with its rent and fines.
pub fn Schedule.outlook(self, job: Job) -> i128 {
  rent = @cold_space.sum() * job.rent.cents / job.rent.per_milliliters
  @cost + @waste_ahead + rent + job.fine * @weeks_over
}

// Covers the weeks before the supplier can deliver. Returns none if they overfill the room.
pub fn Schedule.lead_time(job: Job) -> Schedule? {
  opening = Schedule { shelves: job.items.map(item => opening_shelf(item)) }
  opening.after(job, List.filled(job.items.size, Size(0)), job.next_opening(0))
}

// Adds a truck in the next week that covers the weeks before `end`, or none if nothing is needed.
// Returns none if its load would expire too soon, or wouldn't fit in the cold room or on a shelf.
pub fn Schedule.extended(self, job: Job, end: Size) -> Schedule? {
  require job.next_opening(end) == end  // Another truck has to be able to follow.

  @after(job, @cases_until(job, end), end)
}

// Adds the same truck as `extended`, but made free by more cases of one item, which later weeks
// need while they last. Returns none if that can't be done, or costs more to hold than it saves.
pub fn Schedule.extended_free(self, job: Job, end: Size) -> Schedule? {
  start = @next_week()
  amount = try job.supplier.free_delivery_from
  var cases = @cases_until(job, end), goods: i128 = 0
  for index, item in job.items { goods += costs.goods(item, start, cases[index]) }
  if goods == 0 or goods >= amount { return none }

  var best: (Size, Size)? = none, least = i128(job.supplier.delivery_charge)
  for index, item in job.items {
    if item.case_price == 0 { continue }
    extra = Int(amount - goods).ceil_div(item.case_price)
    holding = i128(extra) * item.holding_per_case * (end - start)
    if holding >= least or not @has_space(job, index, cases[index] + extra, end) { continue }
    expiry = min(start + item.shelf_life, job.room.size)
    if cases[index] + extra
        <= cases_needed(item, job.needs[index], @shelves[index], start, expiry) {
      best = (index, extra)
      least = holding
    }
  }

  (index, extra) = try best
  cases[index] += extra
  @after(job, cases, end)
}

// Says whether the item at `index` stays within its limit until `end`, if `cases` come next week.
fn Schedule.has_space(self, job: Job, index: Size, cases: Size, end: Size) -> Bool {
  item = job.items[index]
  if item.max_cases is none { return true }
  var left = copy @shelves[index]
  for at in @next_week()..end {
    week = run_week(item, edit left, at, if at == @next_week() { cases } else { 0 })
    if costs.cases_over(item, week) > 0 { return false }
  }

  true
}

// Says whether a truck after the week `at` could bring some of the `cases` that come next week.
fn Schedule.is_early(self, job: Job, index: Size, cases: Size, at: Size) -> Bool {
  later = job.next_opening(at + 1)
  cases > cases_needed(job.items[index], job.needs[index], @shelves[index], @next_week(), later)
}

fn Schedule.cases_until(self, job: Job, end: Size) -> List<Size> {
  List.filled_by(job.items.size, at => {
    cases_needed(job.items[at], job.needs[at], @shelves[at], @next_week(), end)
  })
}

// Says whether the rest of the plan would fit, and meet its needs, if a truck came in every week
// that it can.
pub fn Schedule.can_finish_weekly(self, job: Job) -> Bool {
  ever_closes = job.supplier.closed.has(true)
  var shelves = copy @shelves
  for at in @next_week()..job.room.size {
    end = if job.supplier.can_deliver(at) { job.next_opening(at + 1) } else { at }
    var space: i128 = 0
    for index, item in job.items {
      if item.cold_space_per_case == 0 and item.max_cases is none and not ever_closes { continue }
      cases = cases_needed(item, job.needs[index], shelves[index], at, end)
      week = run_week(item, edit shelves[index], at, cases)
      if week.on_hand() < job.needs[index][at] or job.is_crowded(index, at, week) { return false }
      space += costs.cold_space(item, week)
    }

    if space > job.room[at] { return false }
  }

  true
}

// Returns the cases that make up the worst shortfall of the weeks `start..end`.
fn cases_needed(item: Item, needs: [Size], stock: Shelf, start: Size, end: Size) -> Size {
  var left = copy stock, unmet = 0, shortfall = 0
  for at in start..end {
    week = run_week(item, edit left, at, 0)
    shortfall = max(shortfall, unmet + needs[at] - week.on_hand())
    unmet += max(min(needs[at], item.demand[at]) - week.used, 0)
  }

  shortfall.ceil_div(item.case_size)
}

// Returns the lots that don't last to the end of the plan.
fn expiring_lots(item: Item, stock: Shelf) -> [Lot] {
  stock.lots[..stock.lots.partition_point(lot => lot.last_week < item.demand.size - 1)]
}

// Returns the cost of the waste from `start` on, if nothing more is ordered.
fn waste_from(item: Item, stock: Shelf, start: Size) -> i128 {
  var left = copy stock, waste: i128 = 0
  for at in start..item.demand.size {
    if expiring_lots(item, left).is_empty() { break }
    waste += costs.waste(item, run_week(item, edit left, at, 0))
  }

  waste
}

fn Schedule.after(self, job: Job, take cases: List<Size>, end: Size) -> Schedule? {
  start = @next_week()
  var next = copy self
  var goods = List.filled<i128?>(end - start, none)  // for each week, or none if no truck comes
  next.cold_space.grow_to(end, 0)
  for index, item in job.items {
    for at in start..end {
      ordered = if at == start { cases[index] } else { 0 }
      week = run_week(item, edit next.shelves[index], at, ordered)
      if week.on_hand() < job.needs[index][at] { return none }
      if costs.cases_over(item, week) > 0 {
        if job.is_crowded(index, at, week) or @is_early(job, index, cases[index], at) {
          return none
        }

        next.weeks_over += 1
      }

      if week.received > 0 {
        goods[at - start] = (goods[at - start] else 0) + costs.goods(item, at, ordered)
      }

      next.cost += costs.holding(item, week) + costs.waste(item, week)
      next.cold_space[at] += costs.cold_space(item, week)
    }
  }

  for at in start..end {
    if next.cold_space[at] > job.room[at] { return none }
    if goods[at - start] is some(value) {
      next.cost += job.supplier.charge_for(value)
      next.last_truck = at
    }
  }

  next.waste_ahead = 0
  for index, item in job.items {
    next.waste_ahead += waste_from(item, next.shelves[index], end)
  }

  if cases.any(count => count > 0) {
    next.deliveries.push(Frozen.of(Delivery { week: start, cases }))
  }

  next
}

// If two schedules leave the same stock, whatever follows one can follow the other at the same
// cost.
pub fn Schedule.leaves_same_stock(self, other: Schedule, job: Job) -> Bool {
  for index, item in job.items {
    ours = @shelves[index]
    theirs = other.shelves[index]
    if ours.units() != theirs.units() or expiring_lots(item, ours) != expiring_lots(item, theirs) {
      return false
    }
  }

  true
}

// Returns the new cases that arrive in each week, for the job's item at `index`.
pub fn Schedule.orders(self, index: Size) -> List<Size> {
  var orders = List.filled(@next_week(), Size(0))
  for delivery in @deliveries { orders[delivery.week] = delivery.cases[index] }
  orders
}
