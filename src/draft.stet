// One supplier's orders for the whole plan, which can be topped up: cases are brought forward from
// an item's next order, so that a charged truck becomes free.
import ./cold_room { weekly_space }
import ./costs
import ./early_cases { early_weeks }
import ./item { Item }
import ./job { Fault, Job }
import ./projection { Week, project }

// What arrives in one week, counting the cases already on order.
data Load { cases: Int = 0, goods: i128 = 0 }

pub type Draft {
  pub readonly orders: List<List<Size>>,  // for each of the job's items, the new cases by week
  pub readonly cost: i128,                // charges, holding and waste, in cents
  pub readonly cold_space: List<i128>,    // for each week
  weeks: List<List<Week>>,                // each item's projection
  loads: List<Load>,
}

// Brings cases of the job's item at `index` forward, from one week's order to another's.
data Move { index: Size, from: Size, to: Size, cases: Size }

// Why a move isn't made.
type Obstacle = fault(Fault) | saves_nothing

// What a move would do to its item, and to the draft's cost.
data Trial {
  move: Move,
  orders: List<Size>,
  weeks: List<Week>,
  charges_saved: i128,
  saving: i128,
  obstacle: Obstacle?,
}

pub fn Draft.of(job: Job, take orders: List<List<Size>>) -> Draft {
  weeks = List.filled_by(job.items.size, index => project(job.items[index], orders[index]))
  var cost: i128 = 0, loads = List.filled(job.weeks, Load {})
  for index, item in job.items {
    cost += stock_cost(item, weeks[index])
    for at, cases in orders[index] {
      loads[at].cases += cases + item.cases_on_order(at)
      loads[at].goods += costs.goods(item, at, cases)
    }
  }

  cost += loads.sum(load => load.charge(job))
  cold_space = weekly_space(job.items, orders, job.weeks)
  Draft { orders, cost, cold_space, weeks, loads }
}

fn stock_cost(item: Item, weeks: [Week]) -> i128 {
  weeks.sum(week => costs.holding(item, week) + costs.waste(item, week))
}

fn Load.charge(self, job: Job) -> i128 {
  if @cases == 0 { 0 } else { job.supplier.charge_for(@goods) }
}

fn Load.plus(self, item: Item, cases: Int) -> Load {
  Load { cases: @cases + cases, goods: @goods + i128(cases) * item.case_price }
}

// Tops up trucks until no top-up is left that would keep every rule and lower the cost.
pub fn Draft.top_up(edit self, job: Job) {
  // One top-up can open the way for another, even in an earlier week.
  loop {
    cost_before = @cost
    for week in 0..job.weeks {
      if @best_top_up(job, week) is some(trial) { @apply(job, trial) }
    }

    if @cost == cost_before { return }
  }
}

fn Draft.best_top_up(self, job: Job, week: Size) -> Trial? {
  amount = try job.supplier.free_delivery_from
  if @loads[week].charge(job) == 0 or not job.supplier.can_deliver(week) { return none }

  var best: Trial? = none
  for index, item in job.items {
    gap = @orders[index][week + 1..].find_where(cases => cases > 0) else continue
    if item.case_price == 0 { continue }
    all = Move { index, from: week + 1 + gap, to: week, cases: @orders[index][week + 1 + gap] }
    needed = Int(amount - @loads[week].goods).ceil_div(item.case_price)
    if needed > all.cases { continue }

    fewest = @trial(job, Move { ..all, cases: needed })
    most = @trial(job, all)
    keep_better(edit best, fewest)
    @try_between(job, fewest, most, edit best)
    keep_better(edit best, most)
  }

  best
}

fn keep_better(edit best: Trial?, trial: Trial) {
  if trial.obstacle is none and trial.saving > (best?.saving else 0) { best = trial }
}

// The best move is nearly always the fewest cases or all of them, but expiry can put it in between.
// An order may have a billion cases, so this passes over any stretch in which every case has the
// same effect, and nothing can do better than the two ends.
fn Draft.try_between(self, job: Job, low: Trial, high: Trial, edit best: Trial?) {
  if high.move.cases - low.move.cases < 2 { return }
  middle = @trial(job, Move { ..low.move, cases: (low.move.cases + high.move.cases) / 2 })
  if is_straight(low, middle, high) and not may_beat_both(low, high) { return }

  @try_between(job, low, middle, edit best)
  keep_better(edit best, middle)
  @try_between(job, middle, high, edit best)
}

// Says whether each week's figures are on a straight line through three trials. Three are enough.
// If the earlier weeks are straight, what's on hand can only bend down, as more of it expires. If
// that's straight too, closing stock can only bend up, as it runs out.
fn is_straight(low: Trial, middle: Trial, high: Trial) -> Bool {
  for at, first in low.weeks {
    for (start, between, end) in [
      (first.used, middle.weeks[at].used, high.weeks[at].used),
      (first.closing, middle.weeks[at].closing, high.weeks[at].closing),
    ] {
      if i128(between - start) * (high.move.cases - low.move.cases)
          != i128(end - start) * (middle.move.cases - low.move.cases) {
        return false
      }
    }
  }

  true
}

// Says whether a move on the straight stretch between two trials might do better than both.
fn may_beat_both(low: Trial, high: Trial) -> Bool {
  // A rule that's broken in the same week at both ends is broken all the way between them.
  if low.obstacle is some(obstacle) and obstacle != :saves_nothing {
    return high.obstacle != obstacle
  }

  // Until the later truck is empty, more cases save no more in charges, so the stock has to cost
  // less.
  is_stock_cheaper = high.saving - high.charges_saved > low.saving - low.charges_saved
  is_stock_cheaper and (high.obstacle != low.obstacle or high.charges_saved != low.charges_saved)
}

fn Draft.trial(self, job: Job, move: Move) -> Trial {
  item = job.items[move.index]
  var orders = copy @orders[move.index]
  orders[move.from] -= move.cases
  orders[move.to] += move.cases
  weeks = project(item, orders)

  charges_saved = @loads[move.to].charge(job)
    + @loads[move.from].charge(job)
    - @loads[move.to].plus(item, move.cases).charge(job)
    - @loads[move.from].plus(item, -move.cases).charge(job)
  saving = charges_saved + stock_cost(item, @weeks[move.index]) - stock_cost(item, weeks)
  obstacle = @obstacle(job, move.index, orders, weeks, saving)
  Trial { move, orders, weeks, charges_saved, saving, obstacle }
}

fn Draft.obstacle(
  self,
  job: Job,
  index: Size,
  orders: [Size],
  weeks: [Week],
  saving: i128,
) -> Obstacle? {
  for at, week in weeks {
    if week.on_hand() < job.needs[index][at] { return :fault(:short(at)) }
    if @space_with(job, index, at, week) > job.room[at].most { return :fault(:overfull(at)) }
    if job.is_too_far_over(index, at, week) { return :fault(:over_limit(at)) }
  }

  if saving <= 0 { return :saves_nothing }
  fault = try job.fault_in_buying_early(
    index,
    orders,
    at => @space_with(job, index, at, weeks[at]),
    at => @has_other_early_case(job, index, at),
  )

  :fault(fault)
}

fn Draft.has_other_early_case(self, job: Job, index: Size, week: Size) -> Bool {
  // A week that's overfull already can't have one.
  if @cold_space[week] > job.room[week].most_if_early { return false }

  any other, item in job.items {
    other != index
      and item.cold_space_per_case > 0
      and early_weeks(job.supplier, item, @orders[other])[week]
  }
}

// Returns the cold space that the week `at` would take, if one item's part in it were `week`.
fn Draft.space_with(self, job: Job, index: Size, at: Size, week: Week) -> i128 {
  item = job.items[index]
  @cold_space[at] - costs.cold_space(item, @weeks[index][at]) + costs.cold_space(item, week)
}

fn Draft.apply(edit self, job: Job, take trial: Trial) {
  Move { index, from, to, cases } = trial.move
  for at, week in trial.weeks { @cold_space[at] = @space_with(job, index, at, week) }
  @loads[from] = @loads[from].plus(job.items[index], -cases)
  @loads[to] = @loads[to].plus(job.items[index], cases)
  @cost -= trial.saving
  @orders[index] = trial.orders
  @weeks[index] = trial.weeks
}
