// Orders for a whole warehouse, and what they cost.
import ./costs { holding_due, space_taken, waste_value }
import ./ledger { Ledger }
import ./rules
import ./warehouse { Warehouse }

part proofs/plan

// There's a ledger for each of the warehouse's items, in the same order.
pub data Plan { ledgers: List<Ledger> }

// A supplier's visit, which is charged once however much it brings.
pub data Truck { supplier: Size, week: Size }

// What a truck's load is worth at case prices, and what's charged for it. Money is in cents.
pub data Delivery { truck: Truck, goods: i128, charge: i128 }

pub data Costs { trucks: Size, charges: i128, holding: i128, waste: i128, purchases: i128 }

// Purchases are left out, since what isn't wasted has to be bought sooner or later.
pub fn Costs.total(self) -> i128 { @charges + @holding + @waste }

spec fn brings(ledger: Ledger, supplier: Int, week: Int) -> Bool {
  ledger.item.supplier == supplier and ledger.weeks.get(week) is some(flow) and flow.received > 0
}

// The number of weeks in which anything comes from this supplier.
spec fn delivery_weeks(plan: Plan, site: Warehouse, supplier: Int) -> Int {
  range_list(0, site.weeks)
    .count(week => plan.ledgers.any(ledger => brings(ledger, supplier, week)))
}

// What's brought of one item, counting the cases that were already on order.
spec fn goods_brought(ledger: Ledger, supplier: Int, week: Int) -> Int {
  if ledger.item.supplier != supplier or week < 0 or week >= ledger.orders.size { return 0 }
  (ledger.orders[week] + (ledger.item.on_order.get(week) else 0)) * ledger.item.case_price
}

spec fn goods_on(plan: Plan, supplier: Int, week: Int) -> Int {
  plan.ledgers.sum(ledger => goods_brought(ledger, supplier, week))
}

// What a supplier's truck costs in a week when it comes.
spec fn charge_of(plan: Plan, site: Warehouse, supplier: Int, week: Int) -> Int {
  terms = site.suppliers.get(supplier) else return 0
  rules.charge_due(terms, goods_on(plan, supplier, week))
}

spec fn supplier_charges(plan: Plan, site: Warehouse, supplier: Int) -> Int {
  range_list(0, site.weeks).sum(week => {
    if plan.ledgers.any(ledger => brings(ledger, supplier, week)) {
      charge_of(plan, site, supplier, week)
    } else {
      0
    }
  })
}

// Each supplier's charge, once for each week in which it delivers, unless that truck is free.
pub spec fn all_charges(plan: Plan, site: Warehouse) -> Int {
  range_list(0, site.suppliers.size).sum(supplier => supplier_charges(plan, site, supplier))
}

pub spec fn all_holding(plan: Plan) -> Int {
  plan.ledgers.sum(ledger => ledger.weeks.sum(week => holding_due(ledger.item, week)))
}

pub spec fn all_waste(plan: Plan) -> Int {
  plan.ledgers.sum(ledger => ledger.weeks.sum(week => waste_value(ledger.item, week)))
}

pub spec fn space_in_use(plan: Plan, week: Int) -> Int {
  plan.ledgers.sum(ledger => {
    if ledger.weeks.get(week) is some(flow) { space_taken(ledger.item, flow) } else { 0 }
  })
}

// Returns the old module's plan, in which each item is ordered as it runs low.
pub fn Plan.item_by_item(site: Warehouse) -> Plan {
  claim if succeeds { rules.orders_can_arrive(site, result) }
  claim if succeeds { rules.is_short_only_out_of_reach(site, result) }

  var ledgers = List<Ledger>()
  for item in site.items {
    ledgers.push(Ledger.reordered(item, site.suppliers[item.supplier]))
  }

  Plan { ledgers }
}

// This includes the trucks that only bring what was already on order.
pub fn Plan.trucks(self) -> List<Truck> {
  claim result.all_distinct(truck => truck)
  claim every truck: Truck {
    result.has(truck) == @ledgers.any(ledger => brings(ledger, truck.supplier, truck.week))
  }

  var trucks = Set<Truck>()
  for done, ledger in @ledgers {
    invariant every truck: Truck {
      trucks.has(truck) == any i in 0..done { brings(@ledgers[i], truck.supplier, truck.week) }
    }

    spec before = trucks
    for at, week in ledger.weeks {
      invariant every truck: Truck {
        trucks.has(truck)
          == (before.has(truck) or truck.week < at and brings(ledger, truck.supplier, truck.week))
      }

      if week.received > 0 {
        trucks.add(Truck { supplier: ledger.item.supplier, week: at })
      }
    }
  }

  trucks.keys()
}

fn Plan.goods_by_truck(self) -> Map<Truck, i128> {
  claim every truck: Truck {
    (result.get(truck) else 0) == goods_on(self, truck.supplier, truck.week)
  }

  var goods = Map<Truck, i128>()
  for done, ledger in @ledgers {
    invariant every truck: Truck {
      (goods.get(truck) else 0)
        == @ledgers[..done].sum(each => goods_brought(each, truck.supplier, truck.week))
    }

    spec before = goods
    for week, cases in ledger.orders {
      invariant every truck: Truck {
        (goods.get(truck) else 0)
          == (before.get(truck) else 0)
            + if truck.week < week { goods_brought(ledger, truck.supplier, truck.week) } else { 0 }
      }

      if ledger.weeks[week].received == 0 { continue }
      truck = Truck { supplier: ledger.item.supplier, week }
      goods.get_or_insert(truck, 0) += costs.goods(ledger.item, week, cases)
    }
  }

  goods
}

pub fn Plan.deliveries(self, site: Warehouse) -> List<Delivery> {
  require @ledgers.all(ledger => ledger.item.supplier < site.suppliers.size)
  claim result.map(delivery => delivery.truck) == @trucks()
  claim every delivery in result {
    Truck { supplier, week } = delivery.truck
    delivery.goods == goods_on(self, supplier, week)
      and delivery.charge == charge_of(self, site, supplier, week)
  }

  loads = @goods_by_truck()
  @trucks().map(truck => {
    goods = loads[truck]
    Delivery { truck, goods, charge: site.suppliers[truck.supplier].charge_for(goods) }
  })
}

pub fn Plan.costs(self, site: Warehouse) -> Costs {
  require @ledgers.all(ledger => {
    ledger.item.supplier < site.suppliers.size and ledger.weeks.size == site.weeks
  })

  claim result.trucks
    == range_list(0, site.suppliers.size).sum(supplier => delivery_weeks(self, site, supplier))
  claim result.charges == all_charges(self, site)
  claim result.holding == all_holding(self)
  claim result.waste == all_waste(self)
  claim result.purchases == @ledgers.sum(ledger => ledger.orders.sum() * ledger.item.case_price)

  deliveries = @deliveries(site)
  proof trucks_are_delivery_weeks(self, site, @trucks())
  Costs {
    trucks: deliveries.size,
    charges: deliveries.sum(delivery => delivery.charge),
    holding: @ledgers.sum(ledger => ledger.weeks.sum(week => costs.holding(ledger.item, week))),
    waste: @ledgers.sum(ledger => ledger.weeks.sum(week => costs.waste(ledger.item, week))),
    purchases: @ledgers.sum(ledger => i128(ledger.orders.sum()) * ledger.item.case_price),
  }
}

// Returns the milliliters of the cold room that are in use at a week's fullest.
pub fn Plan.cold_space(self, week: Size) -> i128 {
  claim result == space_in_use(self, week)

  @ledgers.sum(ledger => costs.cold_space(ledger.item, ledger.weeks[week]))
}
