// The first pass, which chooses each supplier's weeks and divides the cold room among them.
import ./cold_room { ColdRoom }
import ./job { Job, Rent }
import ./positions { positions_where }
import ./search
import ./share { Share }
import ./warehouse { Supplier }
import ./working_plan { WorkingPlan }

// Gives each supplier the cheapest weeks that it can find in its part of the cold room.
pub fn divide_room(edit plan: WorkingPlan) {
  old_shares = copy plan.shares
  old_room = copy plan.room

  // If there's room for what each supplier would choose by itself, there's nothing to divide. Which
  // weeks are still overfull is only known once they've all chosen.
  hoped_for = old_room.ignoring_early_cases()
  for at, share in old_shares {
    if improved(share, share.job(hoped_for)) is some(next) { plan.replace(at, next) }
  }

  if plan.room.keeps_rule() { return }

  // Otherwise whoever went first would take it all. So the suppliers that use it start again, with
  // a rent that falls in each round, and the room goes first to those that save most by the liter.
  rivals = positions_where(plan.shares, share => share.cold.space.any(space => space > 0))
  for at in rivals { plan.replace(at, old_shares[at]) }
  for rent in falling_rents(rivals.map(at => old_shares[at].baseline.supplier), old_room) {
    for at in rivals {
      job = Job { ..plan.job_for(at), rent }
      if improved(plan.shares[at], job) is some(next) { plan.replace(at, next) }
    }
  }
}

// A week's spare room can't save more than a truck from each supplier, so the rent starts there.
fn falling_rents(rivals: [Supplier], room: ColdRoom) -> List<Rent> {
  charges = rivals.sum(supplier => i128(supplier.delivery_charge))
  usual_room = room.average_spare() + 1
  var rents =
    [1, 2, 4, 8, 16].map(part => Rent { cents: charges, per_milliliters: usual_room * part })
  rents.push(Rent {})
  rents
}

// Returns a cheaper share that does the job, if the search finds one.
fn improved(share: Share, job: Job) -> Share? {
  schedule = try search.cheapest_schedule(job)
  if schedule.totals.cost < share.cost { share.following(schedule) } else { none }
}
