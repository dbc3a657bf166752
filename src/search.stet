// Chooses the weeks in which one supplier's truck comes.
//
// This is Wagner and Whitin's method: the cheapest way to cover the first n weeks is the cheapest
// way to cover fewer, and then one more truck. That's exact when nothing expires. When stock does
// expire, a dearer start may leave fresher stock, so a few runners-up are kept too.
import ./job { Job }
import ./schedule { Schedule }

const schedules_per_week = 4

// Always finds a schedule if a truck in every open week would fit in the cold room and within the
// limits.
pub fn cheapest_schedule(job: Job) -> Schedule? {
  // Stock that's bought early expires early, and replacing it can take extra room many weeks later.
  // If that stops every schedule that was kept, start again and keep only those with a way to the
  // end. That comes second because it's slower, and passes over some schedules that would fit.
  search(job, _ => true) else search(job, schedule => schedule.can_finish_weekly(job))
}

// Also tries topping up each truck. A later truck may make those cases needless, so the orders may
// be padded, or hold them in a later week that has no space for them.
pub fn schedule_with_top_ups(job: Job) -> Schedule? { search(job, _ => true, tops_up: true) }

fn search(job: Job, may_keep: fn(Schedule) -> Bool, tops_up: Bool = false) -> Schedule? {
  var best: List<Schedule> = [try Schedule.lead_time(job)]

  // The schedules whose last truck might still be the best way to go on.
  var open = List<Schedule>()
  while best[0].next_week < job.weeks {
    for schedule in take best { open.push(schedule.with_truck(job)) }
    advance_schedules(job, edit open)

    // A topped-up truck is only a way to reach this week, and isn't loaded any further.
    count = open.size
    if tops_up {
      for at in 0..count {
        if open[at].made_free(job) is some(free) { open.push(free) }
      }
    }

    best = best_few(job, open, may_keep)
    leader = try best.first()
    open.truncate(count)
    open.retain(schedule => is_worth_loading(job, schedule, leader))
  }

  best[0]
}

// Has each schedule cover more, and drops those that can't, or that can't beat the one before them.
fn advance_schedules(job: Job, edit schedules: List<Schedule>) {
  var kept = 0
  for at in 0..schedules.size {
    if not schedules[at].cover_more(job) { continue }
    schedules[at].look_ahead(job)
    if kept > 0 and schedules[kept - 1].shadows(schedules[at], job) { continue }
    schedules.swap(kept, at)
    kept += 1
  }

  schedules.truncate(kept)
}

fn is_worth_loading(job: Job, schedule: Schedule, leader: Schedule) -> Bool {
  // If no truck has been needed yet, it might as well come later, unless that risks a fine.
  (schedule.has_delivery or may_avoid_fine(job, schedule.truck_week, schedule.next_week))
    and may_catch_up(job, schedule, leader)
}

// Says whether something that comes in the week `start` could be held until the week `end`, and
// would then expire just as its item may be over its limit.
fn may_avoid_fine(job: Job, start: Size, end: Size) -> Bool {
  job.fine > 0 and any index, item in job.items {
    expiry = start + item.shelf_life
    allowed_over = job.allowed_over[index]
    end < expiry < job.weeks and allowed_over[end - 1] == 0 and allowed_over[expiry] > 0
  }
}

// Of the schedules that leave the same stock, only the cheapest is of any use.
fn best_few(job: Job, reached: [Schedule], may_keep: fn(Schedule) -> Bool) -> List<Schedule> {
  var best = List<Schedule>()
  for (_, at) in List.filled_by(reached.size, at => (reached[at].outlook, at)).sorted() {
    schedule = reached[at]
    if best.size == schedules_per_week { break }
    if best.any(kept => kept.leaves_same_stock(schedule, job)) { continue }
    if may_keep(schedule) { best.push(schedule) }
  }

  best
}

// Loading more on a schedule's last truck saves one charge at most over the leader, which can send
// a new truck. But different stock may save it more, and a second charge allows for nearly all of
// that. A larger load may also make the last truck free, which saves another.
fn may_catch_up(job: Job, schedule: Schedule, leader: Schedule) -> Bool {
  var charges = if schedule.leaves_same_stock(leader, job) { 1 } else { 2 }
  if job.supplier.free_delivery_from is not none { charges += 1 }
  schedule.outlook < leader.outlook + charges * job.supplier.delivery_charge
}
