// Makes the new plan. Suppliers have only the cold room in common, so each is scheduled by itself,
// in the room that the others leave.
import ./cold_room { ColdRoom }
import ./draft { Draft }
import ./job { Job, Rent }
import ./plan { Plan }
import ./positions { positions_where }
import ./search
import ./share { Share }
import ./truck_change { with_one_change }
import ./warehouse { Supplier, Warehouse }
import ./working_plan { WorkingPlan }

// Starts from the old plan, and changes a supplier's orders only to make them cheaper, or to
// bring an item within its limit.
pub fn consolidate(site: Warehouse, old_plan: Plan) -> Plan {
  var plan = WorkingPlan.of(site, old_plan)
  divide_room(edit plan)
  reschedule_for_limits(edit plan)
  earn_free_delivery(edit plan)

  // This comes last, since any other change to the trucks, the saving or the room could allow one
  // more change of a truck.
  while change_trucks(edit plan) { top_up_trucks(edit plan) }

  plan.finished()
}

// Gives each supplier the cheapest weeks that it can find in its part of the cold room.
fn divide_room(edit plan: WorkingPlan) {
  old_shares = copy plan.shares
  old_room = copy plan.room

  // If there's room for what each supplier would choose by itself, there's nothing to divide. Which
  // weeks are still overfull is only known once they've all chosen.
  hoped_for = old_room.ignoring_early_cases()
  for at, share in old_shares {
    if improved(share, share.job(hoped_for)) is some(next) { plan.replace(at, next) }
  }

  if plan.room.keeps_rule() { return }

  // Otherwise whoever went first would take it all. So the suppliers that use it start again, with
  // a rent that falls in each round, and the room goes first to those that save most by the liter.
  rivals = positions_where(plan.shares, share => share.cold.space.any(space => space > 0))
  for at in rivals { plan.replace(at, old_shares[at]) }
  for rent in falling_rents(rivals.map(at => old_shares[at].baseline.supplier), old_room) {
    for at in rivals {
      job = Job { ..plan.job_for(at), rent }
      if improved(plan.shares[at], job) is some(next) { plan.replace(at, next) }
    }
  }
}

// A week's spare room can't save more than a truck from each supplier, so the rent starts there.
fn falling_rents(rivals: [Supplier], room: ColdRoom) -> List<Rent> {
  charges = rivals.sum(supplier => i128(supplier.delivery_charge))
  usual_room = room.average_spare() + 1
  var rents =
    [1, 2, 4, 8, 16].map(part => Rent { cents: charges, per_milliliters: usual_room * part })
  rents.push(Rent {})
  rents
}

// Returns a cheaper share that does the job, if the search finds one.
fn improved(share: Share, job: Job) -> Share? {
  schedule = try search.cheapest_schedule(job)
  if schedule.cost < share.cost { share.following(schedule) } else { none }
}

// Searches afresh for each supplier's weeks. Whatever it finds, no item may then go further over.
fn reschedule_for_limits(edit plan: WorkingPlan) {
  for at in 0..plan.shares.size {
    next = with_fewer_weeks_over(plan, at) else plan.shares[at]
    plan.replace(at, next.no_further_over())
  }
}

fn with_fewer_weeks_over(plan: WorkingPlan, supplier: Size) -> Share? {
  share = plan.shares[supplier]
  weeks_over = share.weeks_over()
  if weeks_over == 0 { return none }

  // The search may still be as far over as the old plan, so that it has a way to the end.
  budget = share.cost + plan.saving
  schedule = try search.cheapest_schedule(Job { ..plan.job_for(supplier), fine: budget + 1 })
  if schedule.weeks_over >= weeks_over or schedule.cost > budget { return none }
  share.following(schedule)
}

// Has each supplier in turn change one truck at a time, while that clears a week that's over a
// limit. Returns whether any did.
fn change_trucks(edit plan: WorkingPlan) -> Bool {
  var has_changed = false
  for at in 0..plan.shares.size {
    while with_truck_changed(plan, at) is some(next) {
      plan.replace(at, next.no_further_over())
      has_changed = true
    }
  }

  has_changed
}

// Of the changes of one truck that the saving can pay for, makes the one that clears most weeks.
fn with_truck_changed(plan: WorkingPlan, supplier: Size) -> Share? {
  share = plan.shares[supplier]
  weeks_over = share.weeks_over()
  if weeks_over == 0 { return none }

  // To clear some weeks, it may put others back as far over as the old plan had them.
  job = Job { ..plan.job_for(supplier), allowed_over: share.baseline.cases_over }
  over_now = job.only(share.items_over())
  var schedules =
    share.truck_weeks().flat_map(has_truck => with_one_change(job, over_now, has_truck, weeks_over))
  schedules.retain(schedule => schedule.cost <= share.cost + plan.saving)
  share.following(try schedules.min_by(schedule => (schedule.weeks_over, schedule.cost)))
}

// Has the suppliers that offer free delivery try for it, in the room that's still left.
fn earn_free_delivery(edit plan: WorkingPlan) {
  for at in offering_free_delivery(plan) {
    if rescheduled(plan.shares[at], plan.job_for(at)) is some(next) { plan.replace(at, next) }
  }

  top_up_trucks(edit plan)
}

fn offering_free_delivery(plan: WorkingPlan) -> List<Size> {
  positions_where(plan.shares, share => share.baseline.supplier.free_delivery_from is not none)
}

// Other weeks may be best when trucks can be topped up. Returns a cheaper share, if it finds one.
fn rescheduled(share: Share, job: Job) -> Share? {
  schedule = try search.schedule_with_top_ups(job)
  if schedule.cost >= share.cost { return none }

  next = share.following(schedule)
  for index, orders in next.orders {
    fault = job.fault_in_buying_early(
      index,
      orders,
      week => next.cold.space[week],
      _ => false,  // Each of the other items has its own turn.
    )

    if fault is not none { return none }
  }

  next
}

// Makes every top-up that's left.
fn top_up_trucks(edit plan: WorkingPlan) {
  // Stock that comes sooner may expire sooner, and so leave room for another supplier's top-up.
  var has_left_room = true
  while has_left_room {
    has_left_room = false
    for at in offering_free_delivery(plan) {
      next = topped_up(plan.shares[at], plan.job_for(at)) else continue
      if plan.shares[at].cold.gives_way(next.cold) { has_left_room = true }
      plan.replace(at, next)
    }
  }
}

// Returns none if there's no top-up to make.
fn topped_up(share: Share, job: Job) -> Share? {
  var draft = Draft.of(job, share.orders)
  draft.top_up(job)
  if draft.orders == share.orders.value {
    none
  } else {
    share.with_orders(draft.orders, draft.cost)
  }
}
