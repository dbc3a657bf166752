// Chooses the weeks in which one supplier's truck comes.
//
// This is Wagner and Whitin's method: the cheapest way to cover the first n weeks is the cheapest
// way to cover fewer, and then one more truck. That's exact when nothing expires. When stock does
// expire, a dearer start may leave fresher stock, so a few runners-up are kept too.
import ./job { Job }
import ./schedule { Schedule }

const schedules_per_week = 4

// Always finds a schedule if a truck in every open week would fit in the cold room and within the
// limits.
pub fn cheapest_schedule(job: Job) -> Schedule? {
  // Stock that's bought early expires early, and replacing it can take extra room many weeks later.
  // If that stops every schedule that was kept, start again and keep only those with a way to the
  // end. That comes second because it's slower, and passes over some schedules that would fit.
  search(job, _ => true) else search(job, schedule => schedule.can_finish_weekly(job))
}

// Also tries topping up each truck. A later truck may make those cases needless, so the orders may
// be padded, or hold them in a later week that has no space for them.
pub fn schedule_with_top_ups(job: Job) -> Schedule? { search(job, _ => true, tops_up: true) }

// A schedule with its outlook, by which it's ranked. These methods keep the two in step.
type Candidate { schedule: Schedule, outlook: i128 }

fn Candidate.new(take schedule: Schedule, job: Job) -> Candidate {
  outlook = schedule.outlook(job)
  Candidate { schedule, outlook }
}

// An empty truck doesn't change the outlook.
fn Candidate.with_truck(take self, job: Job) -> Candidate {
  Candidate { schedule: (take @schedule).with_truck(job), outlook: @outlook }
}

// Has the schedule cover more. Returns false if it can't.
fn Candidate.advance(edit self, job: Job) -> Bool {
  if not @schedule.cover_more(job) { return false }
  @outlook = @schedule.outlook(job)
  true
}

// Says whether this one will stay at least as cheap as the other, however far both are loaded.
fn Candidate.shadows(self, other: Candidate, job: Job) -> Bool {
  @outlook <= other.outlook and @schedule.is_like(other.schedule, job)
}

fn search(job: Job, may_keep: fn(Schedule) -> Bool, tops_up: Bool = false) -> Schedule? {
  var best: List<Candidate> = [Candidate(try Schedule.lead_time(job), job)]

  // The schedules whose last truck might still be the best way to go on.
  var open = List<Candidate>()
  while best[0].schedule.next_week < job.weeks {
    for candidate in take best { open.push(candidate.with_truck(job)) }
    advance_all(job, edit open)

    // A topped-up truck is only a way to reach this week, and isn't loaded any further.
    count = open.size
    if tops_up {
      for at in 0..count {
        if open[at].schedule.made_free(job) is some(free) { open.push(Candidate(free, job)) }
      }
    }

    best = best_few(job, open, may_keep)
    leader = try best.first()
    open.truncate(count)
    open.retain(candidate => is_worth_loading(job, candidate, leader))
  }

  best[0].schedule
}

// Drops the candidates that can't advance, or that can't beat the one before them. There may be
// thousands, so it's quicker to leave the rest where they are than to make a new list.
fn advance_all(job: Job, edit open: List<Candidate>) {
  var kept = 0
  for at in 0..open.size {
    if not open[at].advance(job) { continue }
    if kept > 0 and open[kept - 1].shadows(open[at], job) { continue }
    open.swap(kept, at)
    kept += 1
  }

  open.truncate(kept)
}

fn is_worth_loading(job: Job, candidate: Candidate, leader: Candidate) -> Bool {
  // If no truck has been needed yet, it might as well come later, unless that risks a fine.
  schedule = candidate.schedule
  (schedule.has_delivery() or may_avoid_fine(job, schedule.truck_week(), schedule.next_week))
    and may_catch_up(job, candidate, leader)
}

// Says whether something that comes in the week `start` could be held until the week `end`, and
// would then expire just as its item may be over its limit.
fn may_avoid_fine(job: Job, start: Size, end: Size) -> Bool {
  job.fine > 0 and any index, item in job.items {
    expiry = start + item.shelf_life
    allowed_over = job.allowed_over[index]
    end < expiry < job.weeks and allowed_over[end - 1] == 0 and allowed_over[expiry] > 0
  }
}

// Of the schedules that leave the same stock, only the cheapest is of any use.
fn best_few(job: Job, reached: [Candidate], may_keep: fn(Schedule) -> Bool) -> List<Candidate> {
  var best = List<Candidate>()
  for (_, at) in List.filled_by(reached.size, at => (reached[at].outlook, at)).sorted() {
    schedule = reached[at].schedule
    if best.size == schedules_per_week { break }
    if best.any(kept => kept.schedule.leaves_same_stock(schedule, job)) { continue }
    if may_keep(schedule) { best.push(reached[at]) }
  }

  best
}

// Loading more on a schedule's last truck saves one charge at most over the leader, which can send
// a new truck. But different stock may save it more, and a second charge allows for nearly all of
// that. A larger load may also make the last truck free, which saves another.
fn may_catch_up(job: Job, candidate: Candidate, leader: Candidate) -> Bool {
  var charges = if candidate.schedule.leaves_same_stock(leader.schedule, job) { 1 } else { 2 }
  if job.supplier.free_delivery_from is not none { charges += 1 }
  candidate.outlook < leader.outlook + charges * job.supplier.delivery_charge
}
