// Orders for a whole warehouse, and what they cost.
import ./costs { holding_due, space_taken, waste_value }
import ./ledger { Ledger }
import ./warehouse { Warehouse }

// There's a ledger for each of the warehouse's items, in the same order.
pub data Plan { ledgers: List<Ledger> }

// A supplier's visit, which is charged once however much it brings.
pub data Truck { supplier: Size, week: Size }

// Money is in cents.
pub data Costs { trucks: Size, charges: i128, holding: i128, waste: i128 }

pub fn Costs.total(self) -> i128 { @charges + @holding + @waste }

pub spec fn all_holding(plan: Plan) -> Int {
  plan.ledgers.sum(ledger => ledger.weeks.sum(week => holding_due(ledger.item, week)))
}

pub spec fn all_waste(plan: Plan) -> Int {
  plan.ledgers.sum(ledger => ledger.weeks.sum(week => waste_value(ledger.item, week)))
}

pub spec fn space_in_use(plan: Plan, week: Int) -> Int {
  plan.ledgers.sum(ledger => {
    if ledger.weeks.get(week) is some(flow) { space_taken(ledger.item, flow) } else { 0 }
  })
}

// Returns the old module's plan, in which each item is ordered as it runs low.
pub fn Plan.item_by_item(site: Warehouse) -> Plan {
  var ledgers = List<Ledger>()
  for item in site.items {
    ledgers.push(Ledger.reordered(item, site.suppliers[item.supplier].lead_weeks))
  }

  Plan { ledgers }
}

// This includes the trucks that only bring what was already on order.
pub fn Plan.trucks(self) -> List<Truck> {
  var trucks = Set<Truck>()
  for ledger in @ledgers {
    for at, week in ledger.weeks {
      if week.received > 0 {
        trucks.add(Truck { supplier: ledger.item.supplier, week: at })
      }
    }
  }

  trucks.keys()
}

pub fn Plan.costs(self, site: Warehouse) -> Costs {
  claim result.holding == all_holding(self)
  claim result.waste == all_waste(self)

  trucks = @trucks()
  Costs {
    trucks: trucks.size,
    charges: trucks.sum(truck => i128(site.suppliers[truck.supplier].delivery_charge)),
    holding: @ledgers.sum(ledger => ledger.weeks.sum(week => costs.holding(ledger.item, week))),
    waste: @ledgers.sum(ledger => ledger.weeks.sum(week => costs.waste(ledger.item, week))),
  }
}

// Returns the milliliters of the cold room that are in use at a week's fullest.
pub fn Plan.cold_space(self, week: Size) -> i128 {
  claim result == space_in_use(self, week)

  @ledgers.sum(ledger => costs.cold_space(ledger.item, ledger.weeks[week]))
}
