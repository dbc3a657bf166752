// The passes that bring items within their limits.
//
// An item may be over its limit only because of leftovers, which would have expired if its trucks
// had come in other weeks. These look for those weeks, and pay for them out of the plan's saving.
import ./job { Job }
import ./search
import ./share { Share }
import ./truck_change { with_one_change }
import ./working_plan { WorkingPlan }

// Searches afresh for each supplier's weeks. Whatever it finds, no item may then go further over.
pub fn reschedule_for_limits(edit plan: WorkingPlan) {
  for at in 0..plan.shares.size {
    next = with_fewer_weeks_over(plan, at) else plan.shares[at]
    plan.replace(at, next.no_further_over())
  }
}

fn with_fewer_weeks_over(plan: WorkingPlan, supplier: Size) -> Share? {
  share = plan.shares[supplier]
  weeks_over = share.weeks_over()
  if weeks_over == 0 { return none }

  // The search may still be as far over as the old plan, so that it has a way to the end.
  budget = share.cost + plan.saving
  schedule = try search.cheapest_schedule(Job { ..plan.job_for(supplier), fine: budget + 1 })
  if schedule.totals.weeks_over >= weeks_over or schedule.totals.cost > budget { return none }
  share.following(schedule)
}

// Has each supplier in turn change one truck at a time, while that clears a week that's over a
// limit. Returns whether any did.
pub fn change_trucks(edit plan: WorkingPlan) -> Bool {
  var has_changed = false
  for at in 0..plan.shares.size {
    while with_truck_changed(plan, at) is some(next) {
      plan.replace(at, next.no_further_over())
      has_changed = true
    }
  }

  has_changed
}

// Of the changes of one truck that the saving can pay for, makes the one that clears most weeks.
fn with_truck_changed(plan: WorkingPlan, supplier: Size) -> Share? {
  share = plan.shares[supplier]
  weeks_over = share.weeks_over()
  if weeks_over == 0 { return none }

  // To clear some weeks, it may put others back as far over as the old plan had them.
  job = Job { ..plan.job_for(supplier), allowed_over: share.baseline.cases_over }
  over_now = job.only(share.items_over())
  var schedules =
    share.truck_weeks().flat_map(has_truck => with_one_change(job, over_now, has_truck, weeks_over))
  schedules.retain(schedule => schedule.totals.cost <= share.cost + plan.saving)
  share.following(
    try schedules.min_by(schedule => (schedule.totals.weeks_over, schedule.totals.cost))
  )
}
