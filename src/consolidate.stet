// Makes the new plan. Suppliers have only the cold room in common, so each is scheduled by itself,
// in the room that the others leave.
import ./cold_room { ColdRoom, ColdUse }
import ./costs
import ./draft { Draft }
import ./job { Job, Rent }
import ./ledger { Ledger }
import ./plan { Plan }
import ./projection { project }
import ./schedule { Schedule }
import ./search
import ./truck_change { with_one_change }
import ./warehouse { Supplier, Warehouse }

// A supplier's part of the plan so far.
data Share {
  supplier: Size,
  positions: List<Size>,                   // where its items are in the warehouse's list
  needs: Frozen<List<List<Size>>>,         // what the old plan provides of each, by week
  allowed_over: Frozen<List<List<Size>>>,  // how far each may be over its limit, by week
  orders: Frozen<List<List<Size>>>,        // the new cases of each, by week
  cost: i128,
  cold: ColdUse,
}

// Starts from the old plan, and changes a supplier's orders only to make them cheaper, or to
// bring an item within its limit.
pub fn consolidate(site: Warehouse, old_plan: Plan) -> Plan {
  // The old module has no reason to pad an order, but if it does, that mustn't reach the calendar.
  var plan = Plan { ledgers: old_plan.ledgers.map(ledger => ledger.trimmed()) }
  old_shares = List.filled_by(site.suppliers.size, supplier => old_share(site, plan, supplier))
  free = ColdRoom.of(site, old_plan, old_shares.map(share => share.cold))
  var shares = divide_room(site, old_shares, free)
  reschedule_for_limits(site, edit shares, old_shares, free)
  earn_free_delivery(site, edit shares, old_shares, free)
  change_trucks(site, edit shares, old_shares, free)

  for share in shares {
    for index, position in share.positions {
      if share.orders[index] == plan.ledgers[position].orders { continue }
      plan.ledgers[position] = Ledger.of(site.items[position], share.orders[index])
    }
  }

  plan
}

fn old_share(site: Warehouse, old_plan: Plan, supplier: Size) -> Share {
  positions = positions_where(site.items, item => item.supplier == supplier)
  part = Plan { ledgers: positions.map(position => old_plan.ledgers[position]) }
  needs = Frozen.of(part.ledgers.map(ledger => ledger.needs()))
  allowed_over = Frozen.of(part.ledgers.map(ledger => ledger.cases_over()))
  orders = Frozen.of(part.ledgers.map(ledger => ledger.orders))
  cost = part.costs(site).total()
  items = part.ledgers.map(ledger => ledger.item)
  cold = ColdUse.of(site.suppliers[supplier], items, orders, site.weeks)
  Share { supplier, positions, needs, allowed_over, orders, cost, cold }
}

// `free` has the room that the old plan leaves in each week.
fn divide_room(site: Warehouse, old_shares: [Share], free: ColdRoom) -> List<Share> {
  // If there's room for what each supplier would choose by itself, there's nothing to divide. Which
  // weeks are still overfull is only known once they've all chosen.
  hoped_for = free.ignoring_early_cases()
  var shares = old_shares.map(share => improved(site, share, hoped_for, Rent {}))
  var left = room_left(shares, old_shares, free)
  if left.keeps_rule() { return shares }

  // Otherwise whoever went first would take it all. So the suppliers that use it start again, with
  // a rent that falls in each round, and the room goes first to those that save most by the liter.
  rivals = positions_where(shares, share => share.cold.space.any(space => space > 0))
  for at in rivals { shares[at] = old_shares[at] }
  left = copy free
  for rent in falling_rents(rivals.map(at => site.suppliers[at]), free) {
    for at in rivals {
      next = improved(site, shares[at], left, rent)
      left.trade(shares[at].cold, next.cold)
      shares[at] = next
    }
  }

  shares
}

// A week's free room can't save more than a truck from each supplier, so the rent starts there.
fn falling_rents(rivals: [Supplier], free: ColdRoom) -> List<Rent> {
  charges = rivals.sum(supplier => i128(supplier.delivery_charge))
  usual_room = free.average_spare() + 1
  var rents =
    [1, 2, 4, 8, 16].map(part => Rent { cents: charges, per_milliliters: usual_room * part })
  rents.push(Rent {})
  rents
}

// Returns what the shares leave of the `free` room.
fn room_left(shares: [Share], old_shares: [Share], free: ColdRoom) -> ColdRoom {
  var left = copy free
  for at, share in shares { left.trade(old_shares[at].cold, share.cold) }
  left
}

// An item may be over its limit only because of leftovers, which would have expired if its trucks
// had come in other weeks. This looks for those weeks, and pays for them out of the plan's saving.
fn reschedule_for_limits(
  site: Warehouse,
  edit shares: [Share],
  old_shares: [Share],
  free: ColdRoom,
) {
  var left = room_left(shares, old_shares, free)
  var saving = old_shares.sum(share => share.cost) - shares.sum(share => share.cost)
  for edit share in shares {
    if share.weeks_over() == 0 { continue }

    // The search may still be as far over as the old plan, so that it has a way to the end.
    budget = share.cost + saving
    job = Job { ..job_for(site, share, left), fine: budget + 1 }
    share.allow_no_further_over(job)
    schedule = search.cheapest_schedule(job) else continue
    if schedule.weeks_over >= share.weeks_over() or schedule.cost > budget { continue }

    next = share.following(job, schedule)
    left.trade(share.cold, next.cold)
    saving = budget - next.cost
    share = next
    share.allow_no_further_over(job)
  }
}

fn Share.weeks_over(self) -> Size { @allowed_over.sum(weeks => weeks.count(cases => cases > 0)) }

// From now on, each item may be only as far over its limit as these orders leave it.
fn Share.allow_no_further_over(edit self, job: Job) {
  @allowed_over = Frozen.of(List.filled_by(job.items.size, index => {
    project(job.items[index], @orders[index]).map(week => costs.cases_over(job.items[index], week))
  }))
}

// Has the suppliers that offer free delivery try for it, in the room that's still left.
fn earn_free_delivery(site: Warehouse, edit shares: [Share], old_shares: [Share], free: ColdRoom) {
  var left = room_left(shares, old_shares, free)
  for at in offering_free_delivery(site) {
    next = rescheduled(site, shares[at], left)
    left.trade(shares[at].cold, next.cold)
    shares[at] = next
  }

  top_up_trucks(site, edit shares, edit left)
}

fn offering_free_delivery(site: Warehouse) -> List<Size> {
  positions_where(site.suppliers, supplier => supplier.free_delivery_from is not none)
}

// Makes every top-up that's left.
fn top_up_trucks(site: Warehouse, edit shares: [Share], edit left: ColdRoom) {
  // Stock that comes sooner may expire sooner, and so leave room for another supplier's top-up.
  var has_freed_room = true
  while has_freed_room {
    has_freed_room = false
    for at in offering_free_delivery(site) {
      next = topped_up(site, shares[at], left)
      if shares[at].cold.gives_way(next.cold) { has_freed_room = true }
      left.trade(shares[at].cold, next.cold)
      shares[at] = next
    }
  }
}

// Other weeks may be best when trucks can be topped up. Returns a cheaper share, or else this one.
fn rescheduled(site: Warehouse, share: Share, free: ColdRoom) -> Share {
  job = job_for(site, share, free)
  schedule = search.schedule_with_top_ups(job) else return share
  if schedule.cost >= share.cost { return share }
  next = share.following(job, schedule)
  for index, orders in next.orders {
    fault = job.fault_in_buying_early(
      index,
      orders,
      week => next.cold.space[week],
      _ => false,  // Each of the other items has its own turn.
    )

    if fault is not none { return share }
  }

  next
}

fn topped_up(site: Warehouse, share: Share, free: ColdRoom) -> Share {
  job = job_for(site, share, free)
  var draft = Draft.of(job, share.orders)
  draft.top_up(job)
  share.with_orders(job, draft.orders, draft.cost)
}

// Changes one truck at a time, until no such change would clear a week that's over a limit. This
// comes last, since any other change to the trucks, the saving or the room could allow one more.
fn change_trucks(site: Warehouse, edit shares: [Share], old_shares: [Share], free: ColdRoom) {
  var left = room_left(shares, old_shares, free)
  loop {
    var has_changed = false
    for at, old_share in old_shares {
      loop {
        saving = old_shares.sum(share => share.cost) - shares.sum(share => share.cost)
        next = with_truck_changed(site, shares[at], old_share, left, saving) else break
        left.trade(shares[at].cold, next.cold)
        shares[at] = next
        has_changed = true
      }
    }

    if not has_changed { return }
    top_up_trucks(site, edit shares, edit left)
  }
}

// Returns the share with the one change of a truck that clears most weeks, for at most `saving`
// more.
fn with_truck_changed(
  site: Warehouse,
  share: Share,
  old_share: Share,
  free: ColdRoom,
  saving: i128,
) -> Share? {
  if share.weeks_over() == 0 { return none }
  job = Job { ..job_for(site, share, free), allowed_over: old_share.allowed_over }
  var now = copy share
  now.allow_no_further_over(job)
  over_now = job.only(positions_where(now.allowed_over, weeks => weeks.any(cases => cases > 0)))
  var schedules = share.truck_weeks(job)
    .flat_map(has_truck => with_one_change(job, over_now, has_truck, now.weeks_over()))
  schedules.retain(schedule => schedule.cost <= share.cost + saving)
  var next =
    share.following(job, try schedules.min_by(schedule => (schedule.weeks_over, schedule.cost)))
  next.allow_no_further_over(job)
  next
}

// Says which weeks have a truck. One that only brings cases on order may or may not be counted, so
// this can give two answers.
fn Share.truck_weeks(self, job: Job) -> List<List<Bool>> {
  ordered = List.filled_by(job.weeks, week => @orders.any(cases => cases[week] > 0))
  arriving = List.filled_by(job.weeks, week => {
    ordered[week]
      or (job.supplier.can_deliver(week) and job.items.any(item => item.cases_on_order(week) > 0))
  })

  if arriving == ordered { [ordered] } else { [ordered, arriving] }
}

// The share may take the `free` room on top of its own.
fn job_for(site: Warehouse, share: Share, free: ColdRoom, rent: Rent = Rent {}) -> Job {
  Job {
    supplier: site.suppliers[share.supplier],
    weeks: site.weeks,
    items: share.positions.map(position => site.items[position]),
    needs: share.needs,
    allowed_over: share.allowed_over,
    room: free.left_for(share.cold),
    rent,
  }
}

// Returns a cheaper share that fits, or else this one.
fn improved(site: Warehouse, share: Share, free: ColdRoom, rent: Rent) -> Share {
  job = job_for(site, share, free, rent)
  schedule = search.cheapest_schedule(job) else return share
  if schedule.cost >= share.cost { return share }
  share.following(job, schedule)
}

fn Share.following(self, job: Job, schedule: Schedule) -> Share {
  orders = List.filled_by(@positions.size, index => schedule.orders(index))
  @with_orders(job, orders, schedule.cost)
}

fn Share.with_orders(self, job: Job, take orders: List<List<Size>>, cost: i128) -> Share {
  cold = ColdUse.of(job.supplier, job.items, orders, job.weeks)
  Share { ..self, orders: Frozen.of(orders), cost, cold }
}

fn positions_where<T>(values: [T], matches: fn(T) -> Bool) -> List<Size> {
  var positions = List<Size>()
  for position, value in values {
    if matches(value) { positions.push(position) }
  }

  positions
}
