// One supplier's part of the new plan.
import ./cold_room { ColdRoom, ColdUse }
import ./costs
import ./item { Item }
import ./job { Job }
import ./plan { Plan }
import ./positions { positions_where }
import ./projection { project }
import ./schedule { Schedule }
import ./warehouse { Supplier, Warehouse }

// A supplier's items, and what the old plan does for them.
pub data Baseline {
  supplier: Supplier,
  weeks: Size,
  positions: List<Size>,  // where the items are in the warehouse's list
  items: List<Item>,
  needs: List<List<Size>>,       // what it provides of each, by week
  cases_over: List<List<Size>>,  // how far it has each over its limit, by week
}

pub type Share {
  pub readonly baseline: Frozen<Baseline>,
  pub readonly orders: Frozen<List<List<Size>>>,  // the new cases of each item, by week
  pub readonly cost: i128,
  pub readonly cold: ColdUse,
  allowed_over: Frozen<List<List<Size>>>,  // how far over its limit other orders may take each
}

// Returns the supplier's share of the old plan.
pub fn Share.of(site: Warehouse, old_plan: Plan, supplier: Size) -> Share {
  positions = positions_where(site.items, item => item.supplier == supplier)
  part = Plan { ledgers: positions.map(position => old_plan.ledgers[position]) }
  baseline = Frozen.of(Baseline {
    supplier: site.suppliers[supplier],
    weeks: site.weeks,
    positions,
    items: part.ledgers.map(ledger => ledger.item),
    needs: part.ledgers.map(ledger => ledger.needs()),
    cases_over: part.ledgers.map(ledger => ledger.cases_over()),
  })

  orders = Frozen.of(part.ledgers.map(ledger => ledger.orders))
  cold = ColdUse.of(baseline.supplier, baseline.items, orders, site.weeks)
  allowed_over = Frozen.of(baseline.cases_over)
  Share { baseline, orders, cost: part.costs(site).total(), cold, allowed_over }
}

// Returns the job of finding other orders for it, in the space that the other suppliers leave.
pub fn Share.job(self, room: ColdRoom) -> Job {
  Job {
    supplier: @baseline.supplier,
    weeks: @baseline.weeks,
    items: @baseline.items,
    needs: @baseline.needs,
    allowed_over: @allowed_over,
    room: room.left_for(@cold),
  }
}

pub fn Share.with_orders(self, take orders: List<List<Size>>, cost: i128) -> Share {
  cold = ColdUse.of(@baseline.supplier, @baseline.items, orders, @baseline.weeks)
  Share { ..self, orders: Frozen.of(orders), cost, cold }
}

pub fn Share.following(self, schedule: Schedule) -> Share {
  @with_orders(List.filled_by(@orders.size, index => schedule.orders(index)), schedule.totals.cost)
}

// Returns how far its orders leave each item over its limit, by week.
fn Share.cases_over(self) -> List<List<Size>> {
  List.filled_by(@orders.size, index => {
    // No orders are ever further over than the old plan's, so most items needn't be projected.
    was_over = @baseline.cases_over[index]
    if was_over.all(cases => cases == 0) { return was_over }

    item = @baseline.items[index]
    project(item, @orders[index]).map(week => costs.cases_over(item, week))
  })
}

// Returns for how many weeks each item is over its limit, added up.
pub fn Share.weeks_over(self) -> Size {
  @cases_over().sum(weeks => weeks.count(cases => cases > 0))
}

// Returns the indexes of the items that are over their limits in any week.
pub fn Share.items_over(self) -> List<Size> {
  positions_where(@cases_over(), weeks => weeks.any(cases => cases > 0))
}

// Returns the same orders, as a share whose items may never be further over than they are now.
pub fn Share.no_further_over(self) -> Share {
  Share { ..self, allowed_over: Frozen.of(@cases_over()) }
}

// Says which weeks have a truck. One that only brings cases on order may or may not be counted, so
// this can give two answers.
pub fn Share.truck_weeks(self) -> List<List<Bool>> {
  ordered = List.filled_by(@baseline.weeks, week => @orders.any(cases => cases[week] > 0))
  arriving = List.filled_by(@baseline.weeks, week => {
    ordered[week]
      or (@baseline.supplier.can_deliver(week)
        and @baseline.items.any(item => item.cases_on_order(week) > 0))
  })

  if arriving == ordered { [ordered] } else { [ordered, arriving] }
}
