// Tries every way to add, drop or move one of a supplier's trucks, to keep its items within their
// limits.
//
// There are too many to follow one by one. So they're all built together, a week at a time, and
// those that come to leave the same stock go on as one.
import ./schedule { Job, Schedule }

// Which changes have been made so far. A move is one of each.
data Changes { has_added: Bool = false, has_dropped: Bool = false }

data Attempt { schedule: Schedule, changes: Changes = Changes {} }

// Returns the schedules with fewer than `weeks_over` that one change to the weeks in `has_truck`
// can give, leaving out some that are no better than another.
pub fn with_one_change(job: Job, has_truck: [Bool], weeks_over: Size) -> List<Schedule> {
  start = Schedule.lead_time(job) else return []
  var attempts: List<Attempt> = [Attempt { schedule: start }]
  for week in start.next_week..job.room.size {
    if not job.supplier.can_deliver(week) { continue }

    // A truck that isn't needed brings nothing, so there can always be one in the first open week.
    is_first = week == start.next_week
    is_planned = has_truck[week] or is_first
    var next = with_trucks(job, attempts, is_planned)
    for attempt in take attempts {
      if is_first or (is_planned and attempt.changes.has_dropped) { continue }
      changes = Changes {
        ..attempt.changes,
        has_dropped: attempt.changes.has_dropped or is_planned,
      }

      next.push(Attempt { schedule: take attempt.schedule, changes })
    }

    attempts = []
    for attempt in take next {
      var longer = attempt
      if longer.schedule.cover_more(job) and longer.schedule.weeks_over < weeks_over {
        attempts.push(longer)
      }
    }
  }

  attempts.map(attempt => attempt.schedule).filter(schedule => schedule.weeks_over < weeks_over)
}

// Sends a truck next week in each attempt that may have one, unless another would do as well.
fn with_trucks(job: Job, attempts: [Attempt], is_planned: Bool) -> List<Attempt> {
  ranks = List.filled_by(attempts.size, at => {
    (attempts[at].schedule.weeks_over, attempts[at].schedule.cost, at)
  })

  var sent = List<Attempt>(), lookalikes = Map<(Changes, List<Size>), List<Size>>()
  for (_, cost, at) in ranks.sorted() {
    Attempt { schedule, changes } = attempts[at]
    if changes.has_added and not is_planned { continue }

    edit rivals = lookalikes.get_or_insert((changes, schedule.units_left()), [])
    is_matched = rivals.any(rival => {
      attempts[rival].schedule.cost <= cost
        and attempts[rival].schedule.leaves_same_stock(schedule, job)
    })

    if is_matched { continue }
    rivals.push(at)
    has_added = changes.has_added or not is_planned
    sent.push(Attempt {
      schedule: schedule.with_truck(job),
      changes: Changes { ..changes, has_added },
    })
  }

  sent
}
