// One supplier's deliveries, built up a truck at a time.
//
// Once the trucks' weeks are chosen, the orders follow: each truck brings the fewest cases that
// last until the next. Anything more would be older by then, and would have to be held, which only
// free delivery can make up for.
import ./costs
import ./item { Item }
import ./job { Job }
import ./projection { Week, opening_shelf, run_week }
import ./shelf { Shelf }
import ./supply { Supply, cases_needed }

// Covers the weeks before `next_week`. Its last truck can be loaded to cover more of them.
pub type Schedule {
  pub readonly next_week: Size,
  pub readonly totals: Totals,
  start: Frozen<Checkpoint>,
  truck: LastTruck,
}

// What all the weeks so far add up to.
pub data Totals {
  cost: i128 = 0,        // charges, holding and waste, in cents
  weeks_over: Size = 0,  // for how long each item is over its limit
  cold_space: i128 = 0,  // what rent is paid on
}

// How things stood just before the last truck came. Loading that truck changes none of it.
type Checkpoint { week: Size, totals: Totals, shelves: List<Shelf>, trucks: Frozen<PastTruck>? }

// The new cases of each of the job's items on a truck that's no longer being loaded.
type PastTruck { week: Size, cases: List<Size>, previous: Frozen<PastTruck>? }

// What the last truck brings, and what has become of it in the weeks since.
type LastTruck {
  week: Size,
  supplies: List<Supply>,      // for each of the job's items
  needed_by: List<Size>,       // the last week in which a truck could bring each one's last case
  goods: i128? = none,         // what's on it, or none if it needn't come
  spare_space: i128? = none,   // the least that any week has left for more cold cases
  has_delivery: Bool = false,  // whether anything has come, even cases that were already on order
}

// Covers the weeks before the supplier can deliver. Returns none if they overfill the room.
pub fn Schedule.lead_time(job: Job) -> Schedule? {
  shelves = job.items.map(item => opening_shelf(item))
  start = Checkpoint { week: 0, totals: Totals {}, shelves, trucks: none }
  var schedule = Schedule.starting_at(Frozen.of(start), job)
  if schedule.run_until(job, job.next_opening(0)) { schedule } else { none }
}

// Adds a truck in the next week, which is empty until it covers some weeks.
pub fn Schedule.with_truck(take self, job: Job) -> Schedule {
  past = PastTruck { week: @truck.week, cases: @truck.cases(), previous: @start.trucks }
  var shelves = List<Shelf>()
  shelves.reserve(job.items.size)
  for supply in take @truck.supplies { shelves.push(supply.into_shelf()) }
  start = Checkpoint { week: @next_week, totals: @totals, shelves, trucks: Frozen.of(past) }
  Schedule.starting_at(Frozen.of(start), job)
}

// Returns the schedule that has an empty truck in the checkpoint's week.
fn Schedule.starting_at(take start: Frozen<Checkpoint>, job: Job) -> Schedule {
  truck = LastTruck {
    week: start.week,
    supplies: List.filled_by(
      job.items.size,
      index => Supply(job.items[index], start.shelves[index], start.week),
    ),
    needed_by: List.filled(job.items.size, start.week),
  }

  Schedule { next_week: start.week, totals: start.totals, start, truck }
}

// Loading the last truck

// Loads the last truck to last until the next week in which another could come. Returns false if
// that would expire too soon, or wouldn't fit in the cold room or within a limit. The schedule is
// then of no more use.
pub fn Schedule.cover_more(edit self, job: Job) -> Bool {
  end = job.next_opening(@next_week + 1)
  var late = List<(Size, Size)>()
  for index, item in job.items {
    cases = cases_needed(item, job.needs[index], @truck.supplies[index].shelf, @next_week, end)
    if cases == 0 { continue }
    @truck.needed_by[index] = @next_week
    if @truck.supplies[index].is_in_date(@next_week) {
      if not @truck.has_space(job, index, cases) { return false }
      @add_cases(job, index, cases)
    } else {
      if not @truck.supplies[index].is_outlasted() { return false }
      late.push((index, cases))
    }
  }

  if not late.is_empty() { @reload(job, late) }
  @run_until(job, end)
}

// Says whether each week since the truck came could also have held these cases, without needing
// them.
fn LastTruck.has_space(self, job: Job, index: Size, cases: Size) -> Bool {
  space = i128(cases) * job.items[index].cold_space_per_case
  cases <= @supplies[index].spare_cases
    and not (space > 0 and @spare_space is some(spare) and space > spare)
}

fn LastTruck.cases(self) -> List<Size> { @supplies.map(supply => supply.cases) }

fn Schedule.add_cases(edit self, job: Job, index: Size, cases: Size) {
  item = job.items[index]
  space = i128(cases) * item.cold_space_per_case
  weeks_held = @next_week - @truck.week
  @totals.cost += i128(cases) * item.holding_per_case * weeks_held
  @totals.cold_space += space * weeks_held
  @truck.spare_space = @truck.spare_space.map(spare => spare - space)
  @truck.supplies[index].add(item, cases)
  @add_goods(job, i128(cases) * item.case_price)
}

fn Schedule.add_goods(edit self, job: Job, value: i128) {
  if @truck.goods is some(goods) { @totals.cost -= job.supplier.charge_for(goods) }
  goods = (@truck.goods else 0) + value
  @totals.cost += job.supplier.charge_for(goods)
  @truck.goods = goods
  @truck.has_delivery = true
}

// Cases that have expired by now change each week differently. So this goes back to the truck's
// week, and loads it with these `late` cases of some items as well as all that it had.
fn Schedule.reload(edit self, job: Job, late: [(Size, Size)]) {
  var cases = @truck.cases()
  for (index, more) in late { cases[index] += more }

  var again = Schedule.starting_at(@start, job)
  again.truck.needed_by = @truck.needed_by
  for index, count in cases {
    if count > 0 { again.add_cases(job, index, count) }
  }

  self = again
}

// Returns this schedule with its last truck made free by more cases of one item, which later weeks
// need while they last. Returns none if that can't be done, or costs more to hold than it saves. It
// edits only what its supplies remember.
pub fn Schedule.made_free(edit self, job: Job) -> Schedule? {
  amount = try job.supplier.free_delivery_from
  goods = try @truck.goods
  if goods == 0 or goods >= amount { return none }

  var best: (Size, Size)? = none, least = i128(job.supplier.delivery_charge)
  for index, item in job.items {
    if item.case_price == 0 { continue }
    extra = Int(amount - goods).ceil_div(item.case_price)
    holding = i128(extra) * item.holding_per_case * (@next_week - @truck.week)
    edit supply = @truck.supplies[index]
    if holding >= least or extra > supply.spare_cases { continue }
    if supply.cases + extra <= supply.cases_usable(item, job.needs[index], @next_week) {
      best = (index, extra)
      least = holding
    }
  }

  (index, extra) = try best
  if not @truck.has_space(job, index, extra) { return none }
  var free = copy self
  free.add_cases(job, index, extra)
  free
}

// Running the weeks

// What the items add up to in one week.
data Tally {
  stock_cost: i128 = 0,
  cold_space: i128 = 0,
  items_over: Size = 0,
  goods_on_order: i128? = none,  // or none if no such cases come
}

// Runs the weeks before `end` with the cases that are loaded. Returns false if they break a rule.
fn Schedule.run_until(edit self, job: Job, end: Size) -> Bool {
  for at in @next_week..end {
    tally = @truck.run_week(job, at) else return false
    @add_week(job, at, tally)
  }

  @next_week = end
  true
}

// Returns none if the week breaks a rule.
fn LastTruck.run_week(edit self, job: Job, at: Size) -> Tally? {
  var tally = Tally {}
  for index, item in job.items {
    week = @supplies[index].run_week(item, at)
    is_over = @supplies[index].is_over(item, week)
    if week.on_hand() < job.needs[index][at] { return none }
    if is_over and not @may_be_over(job, index, at, week) { return none }
    tally.add(item, at, week, is_over)
  }

  if not job.room[at].fits(tally.cold_space, () => @holds_early_cold_case(job, at)) { return none }
  spare = job.room[at].most_if_early - tally.cold_space
  @spare_space = min(@spare_space else spare, spare)
  tally
}

fn LastTruck.may_be_over(self, job: Job, index: Size, at: Size, week: Week) -> Bool {
  not job.is_too_far_over(index, at, week) and not @holds_early_case(index, at)
}

fn LastTruck.holds_early_case(self, index: Size, week: Size) -> Bool { week < @needed_by[index] }

fn LastTruck.holds_early_cold_case(self, job: Job, week: Size) -> Bool {
  any index, item in job.items {
    item.cold_space_per_case > 0 and @holds_early_case(index, week)
  }
}

fn Tally.add(edit self, item: Item, at: Size, week: Week, is_over: Bool) {
  @stock_cost += costs.holding(item, week) + costs.waste(item, week)
  @cold_space += costs.cold_space(item, week)
  if is_over { @items_over += 1 }
  if week.received > 0 {
    @goods_on_order = (@goods_on_order else 0) + costs.goods(item, at, 0)
  }
}

fn Schedule.add_week(edit self, job: Job, at: Size, tally: Tally) {
  @totals.cost += tally.stock_cost
  @totals.cold_space += tally.cold_space
  @totals.weeks_over += tally.items_over

  // Cases on order share the last truck if they come in its week, and otherwise have their own.
  goods = tally.goods_on_order else return
  if at == @truck.week {
    @add_goods(job, goods)
  } else {
    @totals.cost += job.supplier.charge_for(goods)
  }

  @truck.has_delivery = true
}

// What the search asks of a schedule

pub fn Schedule.truck_week(self) -> Size { @truck.week }

// Says whether anything has come since the last truck's week began.
pub fn Schedule.has_delivery(self) -> Bool { @truck.has_delivery }

// Returns what it has cost so far, or is already bound to, along with its rent and fines. It edits
// only what its supplies remember.
pub fn Schedule.outlook(edit self, job: Job) -> i128 {
  rent = @totals.cold_space * job.rent.cents / job.rent.per_milliliters
  var outlook = @totals.cost + rent + job.fine * @totals.weeks_over
  for index, item in job.items {
    outlook += @truck.supplies[index].waste_from(item, @next_week)
  }

  outlook
}

// Says whether the rest of the plan would fit, and meet its needs, if a truck came in every week
// that it can.
pub fn Schedule.can_finish_weekly(self, job: Job) -> Bool {
  ever_closes = job.supplier.closed.has(true)
  var shelves = @truck.supplies.map(supply => supply.shelf)
  for at in @next_week..job.weeks {
    end = if job.supplier.can_deliver(at) { job.next_opening(at + 1) } else { at }
    var space: i128 = 0
    for index, item in job.items {
      if item.cold_space_per_case == 0 and item.max_cases is none and not ever_closes { continue }
      cases = cases_needed(item, job.needs[index], shelves[index], at, end)
      week = run_week(item, edit shelves[index], at, cases)
      if week.on_hand() < job.needs[index][at] or job.is_too_far_over(index, at, week) {
        return false
      }

      space += costs.cold_space(item, week)
    }

    if space > job.room[at].most { return false }
  }

  true
}

// Says whether the two would go on alike, however far their last trucks are loaded.
pub fn Schedule.is_like(self, other: Schedule, job: Job) -> Bool {
  @truck.week == other.truck.week
    and @truck.spare_space == other.truck.spare_space
    and every index, item in job.items {
      @truck.supplies[index].is_like(other.truck.supplies[index], item)
    }
}

// If two schedules leave the same stock, whatever follows one can follow the other at the same
// cost.
pub fn Schedule.leaves_same_stock(self, other: Schedule, job: Job) -> Bool {
  every index, item in job.items {
    @truck.supplies[index].leaves_same_stock(other.truck.supplies[index], item)
  }
}

pub fn Schedule.units_left(self) -> List<Size> { @truck.supplies.map(supply => supply.shelf.units) }

// Returns the new cases that arrive in each week, for the job's item at `index`.
pub fn Schedule.orders(self, index: Size) -> List<Size> {
  var orders = List.filled(@next_week, Size(0)), past = @start.trucks
  orders[@truck.week] = @truck.supplies[index].cases
  while past is some(truck) {
    if truck.cases[index] > 0 { orders[truck.week] = truck.cases[index] }
    past = truck.previous
  }

  orders
}
