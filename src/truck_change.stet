// Tries every way to add, drop or move one of a supplier's trucks, to keep its items within their
// limits.
//
// There are too many to follow one by one. So they're all built together, a week at a time, and
// those that come to leave the same stock go on as one.
import ./job { Job }
import ./schedule { Schedule }

// Which changes have been made so far. A move is one of each.
data Changes { has_added: Bool = false, has_dropped: Bool = false }

data Attempt {
  schedule: Schedule,
  changes: Changes = Changes {},
  weeks_changed: Set<Size> = Set(),  // counting those of the attempts that have joined it
}

// Returns schedules with fewer than `weeks_over`, each one change away from the weeks in
// `has_truck`. Any that it leaves out is no better than one of them. `over_now` is the job for just
// the items that are over now.
pub fn with_one_change(
  job: Job,
  over_now: Job,
  has_truck: [Bool],
  weeks_over: Size,
) -> List<Schedule> {
  // Few items are over, as a rule, so it's much quicker to ask first which changes would help them.
  helpful = attempts(over_now, has_truck, weeks_over, _ => true)
  if helpful.is_empty() { return [] }

  weeks = Set.of(helpful.flat_map(attempt => attempt.weeks_changed.keys()))
  attempts(job, has_truck, weeks_over, week => weeks.has(week)).map(attempt => attempt.schedule)
}

fn attempts(
  job: Job,
  has_truck: [Bool],
  weeks_over: Size,
  may_change: fn(Size) -> Bool,
) -> List<Attempt> {
  start = Schedule.lead_time(job) else return []
  if start.next_week == job.weeks { return [] }

  // A truck that isn't needed brings nothing, so there can always be one in the first open week.
  var open: List<Attempt> = [Attempt { schedule: start.with_truck(job) }]
  var week = start.next_week
  loop {
    open = still_helpful(job, open, weeks_over)
    week = job.next_opening(week + 1)
    if week == job.weeks { return open }

    changed = if may_change(week) {
      open.filter_map(attempt => attempt.changed(week, has_truck[week]))
    } else {
      []
    }

    open = if has_truck[week] {
      with_next_trucks(job, open) + changed
    } else {
      with_next_trucks(job, changed) + open
    }
  }
}

// Returns the attempt with this week's truck dropped, or one added, unless it has done that before.
fn Attempt.changed(self, week: Size, has_truck: Bool) -> Attempt? {
  is_used_up = if has_truck { @changes.has_dropped } else { @changes.has_added }
  if is_used_up { return none }

  var other = copy self
  if has_truck { other.changes.has_dropped = true } else { other.changes.has_added = true }
  other.weeks_changed.add(week)
  other
}

// Has each attempt cover more, and returns those that can, with fewer than `weeks_over` so far.
fn still_helpful(job: Job, take open: List<Attempt>, weeks_over: Size) -> List<Attempt> {
  var kept = List<Attempt>()
  for attempt in take open {
    var longer = attempt
    if longer.schedule.cover_more(job) and longer.schedule.totals.weeks_over < weeks_over {
      kept.push(longer)
    }
  }

  kept
}

// Sends a truck next week in each attempt. Of those that would go on alike, only the cheapest does.
fn with_next_trucks(job: Job, take open: List<Attempt>) -> List<Attempt> {
  var sent = List<Attempt>(), lookalikes = Map<(Changes, Size, List<Size>), List<Size>>()
  open.sort_by(attempt => attempt.schedule.totals.cost)
  for attempt in take open {
    Attempt { schedule, changes, weeks_changed } = take attempt
    edit rivals =
      lookalikes.get_or_insert((changes, schedule.totals.weeks_over, schedule.units_left()), [])
    if rivals.first_where(at => sent[at].schedule.leaves_same_stock(schedule, job)) is some(at) {
      sent[at].weeks_changed.add_all(weeks_changed)
    } else {
      rivals.push(sent.size)
      sent.push(Attempt { schedule: schedule.with_truck(job), changes, weeks_changed })
    }
  }

  sent
}
