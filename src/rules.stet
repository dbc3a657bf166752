// The rules that a printed plan keeps, for claims to use. comparison.stet has the code that checks
// them. Keep the two apart, or one slip would change both.
import ./costs { over_limit_by }
import ./item { Item }
import ./plan { Plan, all_charges, all_holding, all_waste, space_in_use }
import ./projection { units_on_hand }
import ./warehouse { Supplier, Warehouse }

// The plan has every item, in the warehouse's order, for every week.
pub spec fn is_plan_for(site: Warehouse, plan: Plan) -> Bool {
  plan.ledgers.size == site.items.size and every at, item in site.items {
    ledger = plan.ledgers[at]
    ledger.item == item and ledger.orders.size == site.weeks and ledger.weeks.size == site.weeks
  }
}

// A truck is charged in full, unless its goods reach the supplier's amount.
pub spec fn charge_due(supplier: Supplier, goods: Int) -> Int {
  match supplier.free_delivery_from {
    some(amount) => if goods < amount { supplier.delivery_charge } else { 0 }
    none => supplier.delivery_charge
  }
}

// The order needn't have been placed before the plan begins, and the supplier isn't closed.
pub spec fn may_arrive(supplier: Supplier, week: Int) -> Bool {
  week - supplier.lead_weeks >= 0 and supplier.closed.get(week) != true
}

// Some delivery could reach this week in date.
pub spec fn is_within_reach(supplier: Supplier, item: Item, week: Int) -> Bool {
  any arrival in 0..=week {
    may_arrive(supplier, arrival) and week < arrival + item.shelf_life
  }
}

// Every new order arrives in a week when it may.
pub spec fn orders_can_arrive(site: Warehouse, plan: Plan) -> Bool {
  is_plan_for(site, plan) and every at, item in site.items, week in 0..site.weeks {
    if plan.ledgers[at].orders[week] > 0 { may_arrive(site.suppliers[item.supplier], week) }
  }
}

// An item runs short only in a week that no delivery could reach in date.
pub spec fn is_short_only_out_of_reach(site: Warehouse, plan: Plan) -> Bool {
  is_plan_for(site, plan) and every at, item in site.items, week in 0..site.weeks {
    if plan.ledgers[at].weeks[week].used != item.demand[week] {
      not is_within_reach(site.suppliers[item.supplier], item, week)
    }
  }
}

// No demand that the old plan met goes unmet.
pub spec fn loses_no_demand(site: Warehouse, old_plan: Plan, new_plan: Plan) -> Bool {
  is_plan_for(site, old_plan)
    and is_plan_for(site, new_plan)
    and every at, item in site.items, week in 0..site.weeks {
      item.demand[week] - new_plan.ledgers[at].weeks[week].used
        <= item.demand[week] - old_plan.ledgers[at].weeks[week].used
    }
}

// A week ends below safety stock only if it did in the old plan, and no further below.
pub spec fn loses_no_safety_stock(site: Warehouse, old_plan: Plan, new_plan: Plan) -> Bool {
  is_plan_for(site, old_plan)
    and is_plan_for(site, new_plan)
    and every at, item in site.items, week in 0..site.weeks {
      closing = new_plan.ledgers[at].weeks[week].closing
      if closing < item.safety_stock { old_plan.ledgers[at].weeks[week].closing <= closing }
    }
}

// The cold room is overfull only in a week when it was in the old plan, and no more so.
pub spec fn adds_no_overflow(site: Warehouse, old_plan: Plan, new_plan: Plan) -> Bool {
  every week in 0..site.weeks {
    space = space_in_use(new_plan, week)
    if space > site.cold_room { space <= space_in_use(old_plan, week) }
  }
}

// An item is over its limit only in a week when it was in the old plan, and by no more.
pub spec fn is_no_further_over_limits(site: Warehouse, old_plan: Plan, new_plan: Plan) -> Bool {
  is_plan_for(site, old_plan)
    and is_plan_for(site, new_plan)
    and every at, item in site.items, week in 0..site.weeks {
      now = new_plan.ledgers[at].weeks[week]
      was = old_plan.ledgers[at].weeks[week]
      over_limit_by(item, now.used + now.closing) <= over_limit_by(item, was.used + was.closing)
    }
}

pub spec fn costs_no_more(site: Warehouse, old_plan: Plan, new_plan: Plan) -> Bool {
  all_charges(new_plan, site) + all_holding(new_plan) + all_waste(new_plan)
    <= all_charges(old_plan, site) + all_holding(old_plan) + all_waste(old_plan)
}

// With the `fewer` orders, some week before `end` has less on hand, and not enough for demand and
// safety stock.
pub spec fn provides_less(item: Item, orders: [Size], fewer: [Size], end: Int) -> Bool {
  any week in 0..min(end, item.demand.size) {
    left = units_on_hand(item, fewer, week)
    left < units_on_hand(item, orders, week) and left - item.demand[week] < item.safety_stock
  }
}

// Leaving out any one case would cost some week demand or safety stock.
pub spec fn needs_every_case(item: Item, orders: [Size]) -> Bool {
  every week, cases in orders {
    if cases > 0 {
      provides_less(item, orders, orders.with_item_at(week, cases - 1), orders.size)
    }
  }
}

pub spec fn pads_no_order(plan: Plan) -> Bool {
  every ledger in plan.ledgers { needs_every_case(ledger.item, ledger.orders) }
}

// If the item is over its limit in any week from `arrival` on, the `fewer` orders would fall short
// before another truck could come.
pub spec fn is_missed_when_over(
  supplier: Supplier,
  item: Item,
  orders: [Size],
  fewer: [Size],
  arrival: Int,
) -> Bool {
  every week in arrival..orders.size, later in (week + 1)..orders.size {
    if over_limit_by(item, units_on_hand(item, orders, week)) > 0 and may_arrive(supplier, later) {
      provides_less(item, orders, fewer, later)
    }
  }
}

// No week that's over the item's limit holds a case that a later truck could bring.
pub spec fn is_over_only_by_need(supplier: Supplier, item: Item, orders: [Size]) -> Bool {
  every week, cases in orders {
    if cases > 0 {
      is_missed_when_over(supplier, item, orders, orders.with_item_at(week, cases - 1), week)
    }
  }
}

// That's so for each item of which any week brings more than it did in the old plan.
pub spec fn buys_early_within_limits(site: Warehouse, old_plan: Plan, new_plan: Plan) -> Bool {
  is_plan_for(site, old_plan) and is_plan_for(site, new_plan) and every at, item in site.items {
    orders = new_plan.ledgers[at].orders
    is_over_only_by_need(site.suppliers[item.supplier], item, orders)
      or every week, cases in orders { cases <= old_plan.ledgers[at].orders[week] }
  }
}

// One of the cases that have come by this week wouldn't be missed before a later truck could come.
pub spec fn holds_early_case(supplier: Supplier, item: Item, orders: [Size], week: Int) -> Bool {
  any arrival in 0..=week { can_wait(supplier, item, orders, arrival, week) }
}

// A truck after this week could bring one of the cases that come in the week `arrival`.
pub spec fn can_wait(
  supplier: Supplier,
  item: Item,
  orders: [Size],
  arrival: Int,
  week: Int,
) -> Bool {
  0 <= arrival < orders.size and orders[arrival] > 0 and any later in (week + 1)..orders.size {
    may_arrive(supplier, later)
      and not provides_less(item, orders, orders.with_item_at(arrival, orders[arrival] - 1), later)
  }
}

// An overfull cold room holds no newly ordered case that a later truck could bring, of any item of
// which some week brings more than it did in the old plan.
pub spec fn buys_early_within_room(site: Warehouse, old_plan: Plan, new_plan: Plan) -> Bool {
  is_plan_for(site, old_plan) and is_plan_for(site, new_plan) and every at, item in site.items {
    orders = new_plan.ledgers[at].orders
    item.cold_space_per_case == 0
      or (every week, cases in orders { cases <= old_plan.ledgers[at].orders[week] })
      or every week in 0..site.weeks {
        if space_in_use(new_plan, week) > site.cold_room {
          not holds_early_case(site.suppliers[item.supplier], item, orders, week)
        }
      }
  }
}

// No week uses more than its demand, so one that uses as much as the old plan did meets all of it.
pub proof fn no_new_shortage(site: Warehouse, old_plan: Plan, new_plan: Plan) {
  require is_short_only_out_of_reach(site, old_plan), loses_no_demand(site, old_plan, new_plan)
  claim is_short_only_out_of_reach(site, new_plan)
}
