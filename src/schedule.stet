// One supplier's deliveries, built up a truck at a time.
//
// Once the trucks' weeks are chosen, the orders follow: each truck brings the fewest cases that
// last until the next. Anything more would be older by then, and would have to be held, which only
// free delivery can make up for.
import ./costs
import ./item { Item }
import ./job { Job }
import ./projection { opening_shelf, run_week }
import ./shelf { Shelf }
import ./supply { Supply }

// The new cases of each of the job's items on one truck.
type PastTruck { week: Size, cases: List<Size>, earlier: Frozen<PastTruck>? }

// Covers the weeks before `next_week`. Its last truck can be loaded to cover more of them.
pub type Schedule {
  pub readonly next_week: Size = 0,
  pub readonly cost: i128 = 0,         // charges, holding and waste, in cents
  pub readonly weeks_over: Size = 0,   // for how long each item is over its limit, added up
  space_rented: i128 = 0,              // the cold space of all the weeks, added up
  earlier: Frozen<PastTruck>? = none,  // the trucks before the last

  // The rest is about the last truck, and the weeks since.
  pub readonly truck_week: Size = 0,
  pub readonly has_delivery: Bool = false,  // counting the cases already on order

  goods: i128? = none,  // what's on it, or none if it needn't come
  spare_space: i128? = none,  // the least that any week has left for more cases
  supplies: List<Supply>,  // for each of the job's items
  needed_by: List<Size>,  // the last week in which a truck could bring each one's last case
  most_cases: List<Size?> = [],  // remembers `cases_usable`
  before: Frozen<Schedule>? = none,  // how things stood as it came
}

// Covers the weeks before the supplier can deliver. Returns none if they overfill the room.
pub fn Schedule.lead_time(job: Job) -> Schedule? {
  var schedule = Schedule {
    supplies: job.items.map(item => Supply(item, opening_shelf(item), 0)),
    needed_by: List.filled(job.items.size, Size(0)),
  }

  if schedule.run_until(job, job.next_opening(0)) { schedule } else { none }
}

// Adds a truck in the next week, which is empty until it covers some weeks.
pub fn Schedule.with_truck(take self, job: Job) -> Schedule {
  var before = self
  before.before = none  // Otherwise each schedule would keep the stock of all its earlier weeks.
  week = before.next_week
  Schedule {
    next_week: week,
    cost: before.cost,
    weeks_over: before.weeks_over,
    space_rented: before.space_rented,
    earlier: Frozen.of(PastTruck {
      week: before.truck_week,
      cases: before.supplies.map(supply => supply.cases),
      earlier: before.earlier,
    }),
    truck_week: week,
    supplies: List.filled_by(job.items.size, index => {
      Supply(job.items[index], before.supplies[index].shelf, week)
    }),
    needed_by: List.filled(job.items.size, week),
    before: Frozen.of(before),
  }
}

// Loads the last truck to last until the next week in which another could come. Returns false if
// that would expire too soon, or wouldn't fit in the cold room or within a limit. The schedule is
// then of no more use.
pub fn Schedule.cover_more(edit self, job: Job) -> Bool {
  end = job.next_opening(@next_week + 1)
  var late = List<(Size, Size)>()
  for index, item in job.items {
    cases = cases_needed(item, job.needs[index], @supplies[index].shelf, @next_week, end)
    if cases == 0 { continue }
    @needed_by[index] = @next_week
    if @supplies[index].is_in_date(@next_week) {
      if not @has_space(job, index, cases) { return false }
      @add_cases(job, index, cases)
    } else {
      if not @supplies[index].is_outlasted() { return false }
      late.push((index, cases))
    }
  }

  if not late.is_empty() { @reload(job, late) }
  @run_until(job, end)
}

// Says whether the two would go on alike, however far their last trucks are loaded.
pub fn Schedule.is_like(self, other: Schedule, job: Job) -> Bool {
  @truck_week == other.truck_week
    and @spare_space == other.spare_space
    and every index, item in job.items { @supplies[index].is_like(other.supplies[index], item) }
}

// Says whether each week since the last truck could also have held these cases, without needing
// them.
fn Schedule.has_space(self, job: Job, index: Size, cases: Size) -> Bool {
  space = i128(cases) * job.items[index].cold_space_per_case
  cases <= @supplies[index].spare_cases
    and not (space > 0 and @spare_space is some(spare) and space > spare)
}

fn Schedule.add_cases(edit self, job: Job, index: Size, cases: Size) {
  item = job.items[index]
  space = i128(cases) * item.cold_space_per_case
  weeks_held = @next_week - @truck_week
  @spare_space = @spare_space.map(spare => spare - space)
  @cost += i128(cases) * item.holding_per_case * weeks_held
  @space_rented += space * weeks_held
  @add_goods(job, i128(cases) * item.case_price)
  @supplies[index].add(item, cases)
}

fn Schedule.add_goods(edit self, job: Job, value: i128) {
  if @goods is some(goods) { @cost -= job.supplier.charge_for(goods) }
  goods = (@goods else 0) + value
  @cost += job.supplier.charge_for(goods)
  @goods = goods
  @has_delivery = true
}

// Cases that have expired by now change each week differently. So this goes back to the truck's
// week, and loads it with these `late` cases of some items as well as all that it had.
fn Schedule.reload(edit self, job: Job, late: [(Size, Size)]) {
  var cases = @supplies.map(supply => supply.cases)
  for (index, more) in late { cases[index] += more }

  before = @before else panic("only a schedule with a truck is loaded")
  var again = before.value.with_truck(job)
  again.needed_by = @needed_by
  for index, count in cases {
    if count > 0 { again.add_cases(job, index, count) }
  }

  self = again
}

// Runs the weeks before `end` with the cases that are loaded. Returns false if they break a rule.
fn Schedule.run_until(edit self, job: Job, end: Size) -> Bool {
  for at in @next_week..end {
    var space: i128 = 0, on_order: i128? = none
    for index, item in job.items {
      week = @supplies[index].run_week(item, at)
      if week.on_hand() < job.needs[index][at] { return false }
      if @supplies[index].spare_cases < 0 and costs.cases_over(item, week) > 0 {
        if job.is_too_far_over(index, at, week) or at < @needed_by[index] { return false }
        @weeks_over += 1
      }

      if week.received > 0 { on_order = (on_order else 0) + costs.goods(item, at, 0) }
      @cost += costs.holding(item, week) + costs.waste(item, week)
      space += costs.cold_space(item, week)
    }

    if not job.room[at].fits(space, () => @is_cold_case_early(job, at)) { return false }
    spare = job.room[at].most_if_early - space
    @spare_space = min(@spare_space else spare, spare)
    @space_rented += space

    some(goods) = on_order else continue
    if at == @truck_week { @add_goods(job, goods) } else { @cost += job.supplier.charge_for(goods) }
    @has_delivery = true
  }

  @next_week = end
  true
}

fn Schedule.is_cold_case_early(self, job: Job, week: Size) -> Bool {
  any index, item in job.items { item.cold_space_per_case > 0 and week < @needed_by[index] }
}

// Returns what it has cost so far, or is already bound to, along with its rent and fines. It edits
// only what its supplies remember.
pub fn Schedule.outlook(edit self, job: Job) -> i128 {
  rent = @space_rented * job.rent.cents / job.rent.per_milliliters
  var outlook = @cost + rent + job.fine * @weeks_over
  for index, item in job.items { outlook += @supplies[index].waste_from(item, @next_week) }
  outlook
}

// Returns this schedule with its last truck made free by more cases of one item, which later weeks
// need while they last. Returns none if that can't be done, or costs more to hold than it saves.
pub fn Schedule.made_free(edit self, job: Job) -> Schedule? {
  amount = try job.supplier.free_delivery_from
  goods = try @goods
  if goods == 0 or goods >= amount { return none }

  var best: (Size, Size)? = none, least = i128(job.supplier.delivery_charge)
  for index, item in job.items {
    if item.case_price == 0 { continue }
    extra = Int(amount - goods).ceil_div(item.case_price)
    holding = i128(extra) * item.holding_per_case * (@next_week - @truck_week)
    if holding >= least or extra > @supplies[index].spare_cases { continue }
    if @supplies[index].cases + extra <= @cases_usable(job, index) {
      best = (index, extra)
      least = holding
    }
  }

  (index, extra) = try best
  if not @has_space(job, index, extra) { return none }
  var free = copy self
  free.add_cases(job, index, extra)
  free
}

// Returns the cases that the last truck would bring if it covered the item's whole shelf life.
fn Schedule.cases_usable(edit self, job: Job, index: Size) -> Size {
  @most_cases.grow_to(job.items.size, none)
  if @most_cases[index] is some(known) { return known }

  item = job.items[index]
  expiry = min(@truck_week + item.shelf_life, job.weeks)
  supply = @supplies[index]
  cases = supply.cases + cases_needed(item, job.needs[index], supply.shelf, @next_week, expiry)
  @most_cases[index] = cases
  cases
}

// Says whether the rest of the plan would fit, and meet its needs, if a truck came in every week
// that it can.
pub fn Schedule.can_finish_weekly(self, job: Job) -> Bool {
  ever_closes = job.supplier.closed.has(true)
  var shelves = @supplies.map(supply => supply.shelf)
  for at in @next_week..job.weeks {
    end = if job.supplier.can_deliver(at) { job.next_opening(at + 1) } else { at }
    var space: i128 = 0
    for index, item in job.items {
      if item.cold_space_per_case == 0 and item.max_cases is none and not ever_closes { continue }
      cases = cases_needed(item, job.needs[index], shelves[index], at, end)
      week = run_week(item, edit shelves[index], at, cases)
      if week.on_hand() < job.needs[index][at] or job.is_too_far_over(index, at, week) {
        return false
      }

      space += costs.cold_space(item, week)
    }

    if space > job.room[at].most { return false }
  }

  true
}

// Returns the cases that make up the worst shortfall of the weeks `start..end`.
fn cases_needed(item: Item, needs: [Size], stock: Shelf, start: Size, end: Size) -> Size {
  // The search asks this most often of a single week, for which the shelf needn't be copied.
  if end == start + 1 {
    in_date = stock.units - stock.expired_by(start)
    shortfall = needs[start] - in_date - item.cases_on_order(start) * item.case_size
    return if shortfall > 0 { shortfall.ceil_div(item.case_size) } else { 0 }
  }

  var left = copy stock, unmet = 0, shortfall = 0
  for at in start..end {
    week = run_week(item, edit left, at, 0)
    shortfall = max(shortfall, unmet + needs[at] - week.on_hand())
    unmet += max(min(needs[at], item.demand[at]) - week.used, 0)
  }

  shortfall.ceil_div(item.case_size)
}

// If two schedules leave the same stock, whatever follows one can follow the other at the same
// cost.
pub fn Schedule.leaves_same_stock(self, other: Schedule, job: Job) -> Bool {
  every index, item in job.items {
    @supplies[index].leaves_same_stock(other.supplies[index], item)
  }
}

pub fn Schedule.units_left(self) -> List<Size> { @supplies.map(supply => supply.shelf.units) }

// Returns the new cases that arrive in each week, for the job's item at `index`.
pub fn Schedule.orders(self, index: Size) -> List<Size> {
  var orders = List.filled(@next_week, Size(0)), earlier = @earlier
  orders[@truck_week] = @supplies[index].cases
  while earlier is some(truck) {
    if truck.cases[index] > 0 { orders[truck.week] = truck.cases[index] }
    earlier = truck.earlier
  }

  orders
}
