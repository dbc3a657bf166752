// The new plan while it's being made. A share can only be changed by `replace`, which keeps the
// cold room and the saving in step with it.
import ./cold_room { ColdRoom }
import ./job { Job }
import ./ledger { Ledger }
import ./plan { Plan }
import ./share { Share }
import ./warehouse { Warehouse }

pub type WorkingPlan {
  pub readonly shares: List<Share>,  // for each of the warehouse's suppliers
  pub readonly room: ColdRoom,
  pub readonly saving: i128 = 0,  // how much less it costs than it did at the start
  start: Plan,
}

// Starts with the old plan's orders.
pub fn WorkingPlan.of(site: Warehouse, old_plan: Plan) -> WorkingPlan {
  // The old module has no reason to pad an order, but if it does, that mustn't reach the calendar.
  start = Plan { ledgers: old_plan.ledgers.map(ledger => ledger.trimmed()) }
  shares = List.filled_by(site.suppliers.size, supplier => Share.of(site, start, supplier))
  room = ColdRoom.of(site, old_plan, shares.map(share => share.cold))
  WorkingPlan { shares, room, start }
}

pub fn WorkingPlan.job_for(self, supplier: Size) -> Job { @shares[supplier].job(@room) }

pub fn WorkingPlan.replace(edit self, supplier: Size, take next: Share) {
  @room.trade(@shares[supplier].cold, next.cold)
  @saving += @shares[supplier].cost - next.cost
  @shares[supplier] = next
}

// Has the old module project the orders that have changed.
pub fn WorkingPlan.finished(take self) -> Plan {
  var plan = take @start
  for share in @shares {
    for index, position in share.baseline.positions {
      if share.orders[index] == plan.ledgers[position].orders { continue }
      plan.ledgers[position] = Ledger.of(share.baseline.items[index], share.orders[index])
    }
  }

  plan
}
