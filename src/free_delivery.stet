// The passes that make trucks free, by bringing cases forward.
import ./draft { Draft }
import ./job { Job }
import ./positions { positions_where }
import ./search
import ./share { Share }
import ./working_plan { WorkingPlan }

// Has the suppliers that offer free delivery try for it, in the room that's still left.
pub fn earn_free_delivery(edit plan: WorkingPlan) {
  for at in offering_free_delivery(plan) {
    if rescheduled(plan.shares[at], plan.job_for(at)) is some(next) { plan.replace(at, next) }
  }

  top_up_trucks(edit plan)
}

fn offering_free_delivery(plan: WorkingPlan) -> List<Size> {
  positions_where(plan.shares, share => share.baseline.supplier.free_delivery_from is not none)
}

// Other weeks may be best when trucks can be topped up. Returns a cheaper share, if it finds one.
fn rescheduled(share: Share, job: Job) -> Share? {
  schedule = try search.schedule_with_top_ups(job)
  if schedule.totals.cost >= share.cost { return none }

  next = share.following(schedule)
  for index, orders in next.orders {
    fault = job.fault_in_buying_early(
      index,
      orders,
      week => next.cold.space[week],
      _ => false,  // Each of the other items has its own turn.
    )

    if fault is not none { return none }
  }

  next
}

// Makes every top-up that's left.
pub fn top_up_trucks(edit plan: WorkingPlan) {
  // Stock that comes sooner may expire sooner, and so leave room for another supplier's top-up.
  var has_left_room = true
  while has_left_room {
    has_left_room = false
    for at in offering_free_delivery(plan) {
      next = topped_up(plan.shares[at], plan.job_for(at)) else continue
      if plan.shares[at].cold.gives_way(next.cold) { has_left_room = true }
      plan.replace(at, next)
    }
  }
}

// Returns none if there's no top-up to make.
fn topped_up(share: Share, job: Job) -> Share? {
  var draft = Draft.of(job, share.orders)
  draft.top_up(job)
  if draft.orders == share.orders.value {
    none
  } else {
    share.with_orders(draft.orders, draft.cost)
  }
}
