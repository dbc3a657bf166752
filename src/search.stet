// Chooses the weeks in which one supplier's truck comes.
//
// This is Wagner and Whitin's method: the cheapest way to cover the first n weeks is the cheapest
// way to cover fewer, and then one more truck. That's exact when nothing expires. When stock does
// expire, a dearer start may leave fresher stock, so a few runners-up are kept too.
import ./job { Job }
import ./schedule { Schedule }

const schedules_per_week = 4

// Always finds a schedule if a truck in every open week would fit in the cold room and within the
// limits.
pub fn cheapest_schedule(job: Job) -> Schedule? {
  // Stock that's bought early expires early, and replacing it can take extra room many weeks later.
  // If that stops every schedule that was kept, start again and keep only those with a way to the
  // end. That comes second because it's slower, and passes over some schedules that would fit.
  search(job, _ => true) else search(job, schedule => schedule.can_finish_weekly(job))
}

// Also tries topping up each truck. A later truck may make those cases needless, so the orders may
// be padded, or hold them in a later week that has no space for them.
pub fn schedule_with_top_ups(job: Job) -> Schedule? { search(job, _ => true, tops_up: true) }

// A schedule that has reached the search's week, with its outlook there, by which it's ranked.
type Candidate { schedule: Schedule, outlook: i128 }

fn Candidate.new(take schedule: Schedule, job: Job) -> Candidate {
  outlook = schedule.outlook(job)
  Candidate { schedule, outlook }
}

fn search(job: Job, may_keep: fn(Schedule) -> Bool, tops_up: Bool = false) -> Schedule? {
  var best: List<Candidate> = [Candidate(try Schedule.lead_time(job), job)]

  // The schedules whose last truck might still be the best way to go on.
  var open = List<Schedule>()
  while best[0].schedule.next_week < job.weeks {
    for candidate in take best { open.push((take candidate.schedule).with_truck(job)) }
    var reached = next_candidates(job, open)

    // A topped-up truck is only a way to reach this week, and isn't loaded any further.
    count = reached.size
    if tops_up {
      for at in 0..count {
        free = reached[at].schedule.made_free(job) else continue
        reached.push(Candidate(free, job))
      }
    }

    best = best_few(job, reached, may_keep)
    leader = try best.first()
    reached.truncate(count)
    open = []
    for candidate in take reached {
      if is_worth_loading(job, candidate, leader) { open.push(take candidate.schedule) }
    }
  }

  best[0].schedule
}

// Has each schedule cover more, and drops those that can't, or that can't beat the one before them.
fn next_candidates(job: Job, take open: List<Schedule>) -> List<Candidate> {
  var reached = List<Candidate>()
  for schedule in take open {
    var longer = schedule
    if not longer.cover_more(job) { continue }
    next = Candidate(longer, job)
    if reached.last() is some(last) and last.shadows(next, job) { continue }
    reached.push(next)
  }

  reached
}

// Says whether this one will stay at least as cheap as the other, however far both are loaded.
fn Candidate.shadows(self, other: Candidate, job: Job) -> Bool {
  @outlook <= other.outlook and @schedule.is_like(other.schedule, job)
}

fn is_worth_loading(job: Job, candidate: Candidate, leader: Candidate) -> Bool {
  // If no truck has been needed yet, it might as well come later, unless that risks a fine.
  schedule = candidate.schedule
  (schedule.has_delivery or may_avoid_fine(job, schedule.truck_week, schedule.next_week))
    and may_catch_up(job, candidate, leader)
}

// Says whether something that comes in the week `start` could be held until the week `end`, and
// would then expire just as its item may be over its limit.
fn may_avoid_fine(job: Job, start: Size, end: Size) -> Bool {
  job.fine > 0 and any index, item in job.items {
    expiry = start + item.shelf_life
    allowed_over = job.allowed_over[index]
    end < expiry < job.weeks and allowed_over[end - 1] == 0 and allowed_over[expiry] > 0
  }
}

// Of the schedules that leave the same stock, only the cheapest is of any use.
fn best_few(job: Job, reached: [Candidate], may_keep: fn(Schedule) -> Bool) -> List<Candidate> {
  var best = List<Candidate>()
  for (_, at) in List.filled_by(reached.size, at => (reached[at].outlook, at)).sorted() {
    schedule = reached[at].schedule
    if best.size == schedules_per_week { break }
    if best.any(kept => kept.schedule.leaves_same_stock(schedule, job)) { continue }
    if may_keep(schedule) { best.push(reached[at]) }
  }

  best
}

// Loading more on a schedule's last truck saves one charge at most over the leader, which can send
// a new truck. But different stock may save it more, and a second charge allows for nearly all of
// that. A larger load may also make the last truck free, which saves another.
fn may_catch_up(job: Job, candidate: Candidate, leader: Candidate) -> Bool {
  var charges = if candidate.schedule.leaves_same_stock(leader.schedule, job) { 1 } else { 2 }
  if job.supplier.free_delivery_from is not none { charges += 1 }
  candidate.outlook < leader.outlook + charges * job.supplier.delivery_charge
}
