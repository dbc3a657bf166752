// The old plan beside a new one. The search isn't proved, so its plan is checked here, and the
// claims say that every Comparison keeps the rules that the checks are meant to enforce.
import ./consolidate { consolidate }
import ./costs
import ./early_cases { early_weeks, overbought_week }
import ./padding { padded_week }
import ./plan { Plan }
import ./rules
import ./warehouse { Warehouse }

pub type Comparison {
  pub readonly site: Warehouse,
  pub readonly old_plan: Plan,
  pub readonly new_plan: Plan,
}
  claim rules.is_plan_for(@site, @old_plan) and rules.is_plan_for(@site, @new_plan)
  claim rules.orders_can_arrive(@site, @old_plan) and rules.orders_can_arrive(@site, @new_plan)
  claim rules.is_short_only_out_of_reach(@site, @old_plan)
  claim rules.is_short_only_out_of_reach(@site, @new_plan)
  claim rules.loses_no_demand(@site, @old_plan, @new_plan)
  claim rules.loses_no_safety_stock(@site, @old_plan, @new_plan)
  claim rules.adds_no_overflow(@site, @old_plan, @new_plan)
  claim rules.buys_early_within_room(@site, @old_plan, @new_plan)
  claim rules.is_no_further_over_limits(@site, @old_plan, @new_plan)
  claim rules.buys_early_within_limits(@site, @old_plan, @new_plan)
  claim rules.costs_no_more(@site, @old_plan, @new_plan)
  claim rules.pads_no_order(@new_plan)

// A rule that a new plan broke, which only a bug can cause.
pub table Breach | message: Str {
  wrong_items    | "doesn't have the warehouse's items"
  unmet_demand   | "leaves demand unmet"
  safety_stock   | "cuts into safety stock"
  no_delivery    | "needs a delivery too soon, or while its supplier is closed"
  cold_room      | "overfills the cold room"
  over_limit     | "takes an item over its limit"
  dearer         | "costs more than the old one"
  padded         | "orders a case that isn't needed"
}

pub fn Comparison.make(site: Warehouse) -> Comparison {
  claim if succeeds { result.site == site }
  claim if succeeds {
    any Plan.item_by_item(_) returned plan { plan == result.old_plan }
  }

  old_plan = Plan.item_by_item(site)
  Comparison.checked(site, old_plan, consolidate(site, old_plan))
}

fn Comparison.checked(site: Warehouse, old_plan: Plan, new_plan: Plan) -> Comparison {
  proved require rules.orders_can_arrive(site, old_plan)
  proved require rules.is_short_only_out_of_reach(site, old_plan)
  claim if succeeds {
    result.site == site and result.old_plan == old_plan and result.new_plan == new_plan
  }

  // A plan that keeps the rules is never refused.
  claim if fails {
    not (rules.orders_can_arrive(site, new_plan)
      and rules.loses_no_demand(site, old_plan, new_plan)
      and rules.loses_no_safety_stock(site, old_plan, new_plan)
      and rules.adds_no_overflow(site, old_plan, new_plan)
      and rules.buys_early_within_room(site, old_plan, new_plan)
      and rules.is_no_further_over_limits(site, old_plan, new_plan)
      and rules.buys_early_within_limits(site, old_plan, new_plan)
      and rules.costs_no_more(site, old_plan, new_plan)
      and rules.pads_no_order(new_plan))
  }

  if not covers(site, old_plan) or not covers(site, new_plan) { fail Breach.wrong_items }
  if not meets_old_demand(site, old_plan, new_plan) { fail Breach.unmet_demand }
  if not keeps_safety_stock(site, old_plan, new_plan) { fail Breach.safety_stock }
  if not can_be_delivered(site, new_plan) { fail Breach.no_delivery }
  if not fits_cold_room(site, old_plan, new_plan) { fail Breach.cold_room }
  if not fits_limits(site, old_plan, new_plan) { fail Breach.over_limit }
  if new_plan.costs(site).total() > old_plan.costs(site).total() { fail Breach.dearer }
  if not is_unpadded(new_plan) { fail Breach.padded }
  if not overbuys_nothing(site, old_plan, new_plan) { fail Breach.over_limit }
  if not overfills_only_by_need(site, old_plan, new_plan) { fail Breach.cold_room }

  // The new plan's shortages need no check of their own.
  proof rules.no_new_shortage(site, old_plan, new_plan)
  Comparison { site, old_plan, new_plan }
}

fn covers(site: Warehouse, plan: Plan) -> Bool {
  claim result == rules.is_plan_for(site, plan)

  plan.ledgers.size == site.items.size
    and every at, ledger in plan.ledgers { ledger.item == site.items[at] }
}

// No demand that the old plan met goes unmet.
fn meets_old_demand(site: Warehouse, old_plan: Plan, new_plan: Plan) -> Bool {
  proved require rules.is_plan_for(site, old_plan) and rules.is_plan_for(site, new_plan)
  claim result == rules.loses_no_demand(site, old_plan, new_plan)

  every at, before in old_plan.ledgers {
    every week, was in before.weeks { new_plan.ledgers[at].weeks[week].used >= was.used }
  }
}

fn keeps_safety_stock(site: Warehouse, old_plan: Plan, new_plan: Plan) -> Bool {
  proved require rules.is_plan_for(site, old_plan) and rules.is_plan_for(site, new_plan)
  claim result == rules.loses_no_safety_stock(site, old_plan, new_plan)

  every at, before in old_plan.ledgers {
    every week, was in before.weeks {
      new_plan.ledgers[at].weeks[week].closing >= min(was.closing, before.item.safety_stock)
    }
  }
}

fn can_be_delivered(site: Warehouse, plan: Plan) -> Bool {
  proved require rules.is_plan_for(site, plan)
  claim result == rules.orders_can_arrive(site, plan)

  plan.ledgers.all(ledger => {
    every week, cases in ledger.orders {
      cases == 0 or site.suppliers[ledger.item.supplier].can_deliver(week)
    }
  })
}

// A week that the old plan overfilled may stay overfull, but no more so.
fn fits_cold_room(site: Warehouse, old_plan: Plan, new_plan: Plan) -> Bool {
  proved require rules.is_plan_for(site, old_plan) and rules.is_plan_for(site, new_plan)
  claim result == rules.adds_no_overflow(site, old_plan, new_plan)

  every week in 0..site.weeks {
    new_plan.cold_space(week) <= max(site.cold_room, old_plan.cold_space(week))
  }
}

fn fits_limits(site: Warehouse, old_plan: Plan, new_plan: Plan) -> Bool {
  proved require rules.is_plan_for(site, old_plan) and rules.is_plan_for(site, new_plan)
  claim result == rules.is_no_further_over_limits(site, old_plan, new_plan)

  every at, before in old_plan.ledgers {
    every week, was in before.weeks {
      costs.cases_over(before.item, new_plan.ledgers[at].weeks[week])
        <= costs.cases_over(before.item, was)
    }
  }
}

// If the old module is changed to order large lots, its orders may be kept as they are.
fn overbuys_nothing(site: Warehouse, old_plan: Plan, new_plan: Plan) -> Bool {
  proved require rules.is_plan_for(site, old_plan) and rules.is_plan_for(site, new_plan)
  claim result == rules.buys_early_within_limits(site, old_plan, new_plan)

  every at, item in site.items {
    orders = new_plan.ledgers[at].orders
    overbought_week(site.suppliers[item.supplier], item, orders) is none
      or every week, cases in orders { cases <= old_plan.ledgers[at].orders[week] }
  }
}

fn overfills_only_by_need(site: Warehouse, old_plan: Plan, new_plan: Plan) -> Bool {
  proved require rules.is_plan_for(site, old_plan) and rules.is_plan_for(site, new_plan)
  claim result == rules.buys_early_within_room(site, old_plan, new_plan)

  is_overfull = List.filled_by(site.weeks, week => new_plan.cold_space(week) > site.cold_room)
  every at, item in site.items {
    orders = new_plan.ledgers[at].orders
    item.cold_space_per_case == 0
      or (every week, cases in orders { cases <= old_plan.ledgers[at].orders[week] })
      or every week, is_early in early_weeks(site.suppliers[item.supplier], item, orders) {
        not (is_early and is_overfull[week])
      }
  }
}

fn is_unpadded(plan: Plan) -> Bool {
  claim result == rules.pads_no_order(plan)

  plan.ledgers.all(ledger => padded_week(ledger.item, ledger.orders) is none)
}
