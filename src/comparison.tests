import ./item { Item, Lot }
import ./ledger { Ledger }
import ./legacy { Legacy }
import ./projection
import ./samples {
  Few, SampleWarehouse, changed_trucks, cramped_warehouse, plain_orders, plates_with_leftovers,
  sample_weeks, warehouse_of,
}
import ./warehouse { Supplier }

// The old plan for this orders [0, 2, 2, 2].
fn pharmacy() -> Warehouse {
  vials = Item {
    holding_per_case: 10,
    cold_space_per_case: 1,
    shelf_life: 9,
    safety_stock: 1,
    opening_stock: [Lot { last_week: 9, units: 3 }],
    demand: [2, 2, 2, 2],
  }

  warehouse_of([Supplier { name: "A", delivery_charge: 25, lead_weeks: 1 }], [vials], cold_room: 6)
}

fn check_orders(orders: [Size]) -> Comparison {
  site = pharmacy()
  proposed = Plan { ledgers: [Ledger.of(site.items[0], orders)] }
  Comparison.checked(site, Plan.item_by_item(site), proposed)
}

test "the check accepts the old plan, and a cheaper one" {
  orders: List<Size> = each([0, 2, 2, 2], [0, 4, 0, 2])
  expect check_orders(orders).new_plan.ledgers[0].orders == orders
}

test "the check refuses a plan that breaks any rule" {
  expect check_orders([0, 4, 0, 0]) fails :unmet_demand
  expect check_orders([0, 4, 0, 1]) fails :safety_stock
  expect check_orders([2, 0, 2, 2]) fails :no_delivery
  expect check_orders([0, 6, 0, 0]) fails :cold_room
  expect check_orders([0, 3, 1, 2]) fails :dearer

  site = pharmacy()
  expect Comparison.checked(site, Plan.item_by_item(site), Plan { ledgers: [] }) fails :wrong_items
}

// Each item lasts a week, so a change to one week's order leaves the other weeks as they were. The
// old plan orders 3 cases a week from the lead time on, which just fills the room in the last two.
fn blood_bank() -> Warehouse {
  platelets = Item {
    holding_per_case: 1,
    cold_space_per_case: 1,
    shelf_life: 1,
    safety_stock: 1,
    demand: [2, 2, 2, 2],
  }

  suppliers = [
    Supplier { name: "Near", delivery_charge: 0, lead_weeks: 1 },
    Supplier { name: "Far", delivery_charge: 0, lead_weeks: 2 },
  ]

  items = [platelets, Item { ..platelets, supplier: 1 }, platelets]
  warehouse_of(suppliers, items, cold_room: 9)
}

fn check_one_change(site: Warehouse, position: Size, week: Size, cases: Size) -> Comparison {
  old_plan = Plan.item_by_item(site)
  var orders = copy old_plan.ledgers[position].orders, proposed = copy old_plan
  orders[week] = cases
  proposed.ledgers[position] = Ledger.of(site.items[position], orders)
  Comparison.checked(site, old_plan, proposed)
}

test "a breach is found in whichever item and week it's in" {
  site = blood_bank()
  position = each(0..3)
  week = each(0..4)
  if week < site.suppliers[site.items[position].supplier].lead_weeks {
    expect check_one_change(site, position, week, 1) fails :no_delivery
  } else {
    expect check_one_change(site, position, week, 1) fails :unmet_demand
    expect check_one_change(site, position, week, 2) fails :safety_stock
    expect check_one_change(site, position, week, 3) succeeds
    expect check_one_change(site, position, week, if week == 1 { 7 } else { 4 }) fails :cold_room
    expect check_one_change(Warehouse { ..site, cold_room: 10 }, position, week, 4) fails :dearer
  }
}

test "a padded order is refused, even if it earns free delivery" {
  var site = Warehouse { ..blood_bank(), cold_room: 10 }
  position = each(0..3)
  site.items[position].case_price = 1
  site.suppliers[site.items[position].supplier].delivery_charge = 50
  site.suppliers[site.items[position].supplier].free_delivery_from = 4
  expect check_one_change(site, position, each(2, 3), 4) fails :padded
}

test "nothing may join a truck on a closed day" {
  var site = pharmacy()
  site.suppliers[0].closed = [false, false, true]
  site.items[0].on_order = [0, 0, 1]
  expect check_one_change(site, 0, 2, 0) succeeds
  expect check_one_change(site, 0, 2, 1) fails :no_delivery
}

test "an overfull week may stay as it was, but get no worse" {
  site = Warehouse { ..blood_bank(), cold_room: 5 }
  position = each(0..3)
  expect check_one_change(site, position, 3, 3) succeeds
  expect check_one_change(site, position, 3, 4) fails :cold_room
}

test "an item may be over its limit only as far as it was in the old plan" {
  var site = Warehouse { ..blood_bank(), cold_room: 99 }
  position = each(0..3)
  week = each(2, 3)
  site.items[position].max_cases = each(1, 3)
  expect check_one_change(site, position, week, 3) succeeds
  expect check_one_change(site, position, week, 4) fails :over_limit
}

test "an early case is refused in a week that's over, even if the old plan was as far over" {
  plates = plates_with_leftovers([20, 8], max_cases: 2)
  site = warehouse_of([Supplier { name: "A", delivery_charge: 20 }], [plates])
  old_plan = Plan.item_by_item(site)
  expect old_plan.ledgers[0].cases_over() == [0, 0, 1, 0]

  proposed = Plan { ledgers: [Ledger.of(plates, [2, 0, 3, 0])] }
  expect Comparison.checked(site, old_plan, proposed) fails :over_limit
  expect Comparison.make(site).new_plan.ledgers[0].orders == [2, 0, 2, 1]
}

test "an early case is refused in an overfull cold room, whichever supplier overfills it" {
  plates = plates_with_leftovers([50, 0], cold_space: 1)
  vials = Item { supplier: 1, cold_space_per_case: 1, shelf_life: 9, demand: [0, 1, 0, 1] }
  supplier = Supplier { name: "A", delivery_charge: 20 }
  site = warehouse_of([supplier, supplier], [plates, vials], cold_room: 5)
  old_plan = Plan.item_by_item(site)
  expect old_plan.cold_space(2) == 6

  proposed = Plan { ledgers: [Ledger.of(plates, [2, 0, 5, 0]), Ledger.of(vials, [0, 2, 0, 0])] }
  expect Comparison.checked(site, old_plan, proposed) fails :cold_room
  expect Comparison.checked(Warehouse { ..site, cold_room: 6 }, old_plan, proposed) succeeds
}

test "a plan with its items in the wrong places is refused" {
  site = blood_bank()
  var proposed = Plan.item_by_item(site)
  proposed.ledgers.swap(1, each(0, 2))
  expect Comparison.checked(site, Plan.item_by_item(site), proposed) fails :wrong_items
}

test "the search's plan always passes the check" (sample: SampleWarehouse) {
  expect Comparison.make(sample.warehouse()).site == sample.warehouse()
}

// A changed module might order larger lots, or let safety stock run down. Free delivery is left
// out, since a padded old plan that earned it could be cheaper than any plan that may be printed.
test "the search's plan passes the check whatever else the old module orders" (
  sample: SampleWarehouse,
  extra_cases: [[Few; sample_weeks]; 4],
) {
  var site = sample.warehouse()
  for edit supplier in site.suppliers { supplier.free_delivery_from = none }
  var old_orders = List<List<Size>>()
  for position, item in site.items {
    var orders = List.filled(sample_weeks, Size(0)), last_open: Size? = none
    for week in 0..sample_weeks {
      if site.suppliers[item.supplier].can_deliver(week) { last_open = week }
      some(arrival) = last_open else continue
      if week >= arrival + item.shelf_life { continue }
      while projection.project(item, orders)[week].used < item.demand[week] { orders[arrival] += 1 }
      orders[arrival] += extra_cases[position][week]
    }

    Legacy.reorder.answer_next(orders)
    old_orders.push(orders)
  }

  expect Comparison.make(site).old_plan.ledgers.map(ledger => ledger.orders) == old_orders
}

fn limit_warnings(item: Item, orders: [Size]) -> Int {
  projection.project(item, orders).count(week => costs.cases_over(item, week) > 0)
}

// Says whether one supplier's trucks in these weeks would keep every rule, with fewer warnings.
fn avoids_a_warning(plans: Comparison, supplier: Size, trucks: [Size]) -> Bool {
  var changed = List<(Size, List<Size>)>(), avoided = 0
  for at, item in plans.site.items {
    if item.supplier != supplier { continue }
    orders = plain_orders(item, plans.old_plan.ledgers[at].needs(), trucks) else return false
    avoided += limit_warnings(item, plans.new_plan.ledgers[at].orders)
      - limit_warnings(item, orders)
    changed.push((at, orders))
  }

  if avoided <= 0 { return false }
  var plan = copy plans.new_plan
  for (at, orders) in changed { plan.ledgers[at] = Ledger.of(plans.site.items[at], orders) }
  _ = Comparison.checked(plans.site, plans.old_plan, plan) catch _ { return false }
  true
}

test "no limit warning remains that changing one truck would avoid" {
  set_time_limit(120s)
  for seed in 0..2000 {
    plans = Comparison.make(cramped_warehouse(seed))
    for at, supplier in plans.site.suppliers {
      ledgers = plans.new_plan.ledgers.filter(ledger => ledger.item.supplier == at)
      if ledgers.all(ledger => limit_warnings(ledger.item, ledger.orders) == 0) { continue }

      // A truck that only brings cases on order may be counted, or not.
      var ordered = List<Size>(), arriving = List<Size>()
      for week in 0..plans.site.weeks {
        if not supplier.can_deliver(week) { continue }
        if ledgers.any(ledger => ledger.orders[week] > 0) { ordered.push(week) }
        if ledgers.any(ledger => ledger.weeks[week].received > 0) { arriving.push(week) }
      }

      for planned in [ordered, arriving] {
        for trucks in changed_trucks(supplier, planned, plans.site.weeks) {
          expect not avoids_a_warning(plans, at, trucks)
        }
      }
    }
  }
}
