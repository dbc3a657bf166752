// Small warehouses for tests. In the generated items, cases, dates and safety stock often get in
// each other's way.
import random
import time
import ./cold_room { Allowance, weekly_space }
import ./consolidate { consolidate }
import ./item { CaseMilliliters, Cents, Item, Lot, MaxCases, Milliliters, Units }
import ./job { Job }
import ./ledger { Ledger }
import ./plan { Plan }
import ./projection { project }
import ./schedule { Schedule }
import ./warehouse { LeadWeeks, Supplier, Warehouse }

pub const sample_weeks = 7

pub type Few = Int where 0 <= it <= 3
pub type Several = Int where 0 <= it <= 12

pub data SampleItem {
  case_size: Several,
  price: Several,
  holding: Few,
  cold_space: Few,
  max_cases: Several?,
  shelf_life: Several,
  safety_stock: Few,
  lots: [(Several, Several); 2],
  on_order: (Several, Few),
  demand: [Several; sample_weeks],
}

pub fn SampleItem.item(self, supplier: Size = 0) -> Item {
  (arrival, cases) = @on_order
  Item {
    name: "sample",
    supplier,
    case_size: @case_size + 1,
    case_price: @price * 10,
    holding_per_case: @holding,
    cold_space_per_case: @cold_space,
    max_cases: @max_cases.map(limit => limit + 1),
    shelf_life: @shelf_life + 1,
    safety_stock: @safety_stock,
    opening_stock: @lots.map(((expiry, units)) => Lot { last_week: expiry - 1, units }),
    on_order: List.filled_by(sample_weeks, week => if week == arrival { cases } else { 0 }),
    demand: List.filled_by(sample_weeks, week => @demand[week]),
  }
}

pub fn warehouse_of(suppliers: [Supplier], items: [Item], cold_room: Milliliters = 0) -> Warehouse {
  first_day = time.Date { year: 2027, month: 1, day: 11 }
  Warehouse { first_day, weeks: items[0].demand.size, cold_room, suppliers, items }
}

pub fn charging(charges: [Cents]) -> List<Supplier> {
  charges.map(delivery_charge => Supplier { name: "", delivery_charge })
}

pub fn offering(delivery_charge: Cents, amount: Cents) -> Supplier {
  Supplier { name: "", delivery_charge, free_delivery_from: amount }
}

// Returns each item's orders in the new plan.
pub fn new_orders(
  suppliers: [Supplier],
  items: [Item],
  cold_room: Milliliters = 0,
) -> List<List<Size>> {
  site = warehouse_of(suppliers, items, cold_room)
  consolidate(site, Plan.item_by_item(site)).ledgers.map(ledger => ledger.orders)
}

pub fn vaccine(supplier: Size) -> Item {
  Item { supplier, holding_per_case: 1, cold_space_per_case: 10, shelf_life: 9, demand: [1, 1] }
}

// The old plan opens a case in week 1, and its leftovers take space in week 2. If both of the first
// two cases come in week 0, the leftovers have expired by then, and an early case could take their
// place.
pub fn plates_with_leftovers(
  later_demand: [Units],
  max_cases: MaxCases? = none,
  cold_space: CaseMilliliters = 0,
) -> Item {
  Item {
    case_size: 10,
    cold_space_per_case: cold_space,
    max_cases,
    shelf_life: 2,
    demand: [8, 7] + later_demand,
  }
}

// One supplier's items, with the same room in every week.
pub fn job_of(
  items: [Item],
  delivery_charge: Cents,
  lead_weeks: LeadWeeks = 0,
  room: Int = 1_000_000,
  closed: [Bool] = [],
  free_delivery_from: Cents? = none,
) -> Job {
  supplier = Supplier { name: "sample", delivery_charge, free_delivery_from, lead_weeks, closed }
  ledgers = items.map(item => Ledger.reordered(item, supplier))
  weeks = items[0].demand.size
  Job {
    supplier,
    weeks,
    items,
    needs: ledgers.map(ledger => ledger.needs()),
    allowed_over: ledgers.map(ledger => ledger.cases_over()),
    room: List.filled(weeks, Allowance.flat(room)),
  }
}

// Adds a truck in the next week that covers the weeks before `end`, if that keeps the rules.
pub fn extended(schedule: Schedule, job: Job, end: Size) -> Schedule? {
  var next = schedule.with_truck(job)
  while next.next_week < end {
    if not next.cover_more(job) { return none }
  }

  next
}

// Sends a truck in the first open week, and each truck covers the weeks before the next of `ends`.
pub fn with_trucks(job: Job, ends: [Size]) -> Schedule? {
  var schedule = try Schedule.lead_time(job)
  for end in ends { schedule = try extended(schedule, job, end) }
  schedule
}

pub fn all_orders(schedule: Schedule, job: Job) -> List<List<Size>> {
  List.filled_by(job.items.size, index => schedule.orders(index))
}

pub fn cold_space_of(schedule: Schedule, job: Job) -> List<i128> {
  weekly_space(job.items, all_orders(schedule, job), job.weeks)
}

// Has each truck bring the fewest cases that last until the next, by adding one at a time.
pub fn plain_orders(item: Item, needs: [Size], trucks: [Size]) -> List<Size>? {
  var orders = List.filled(needs.size, Size(0))
  for at, start in trucks {
    end = trucks.get(at + 1) else needs.size
    while any week in start..end { project(item, orders)[week].on_hand() < needs[week] } {
      if orders[start] * item.case_size > needs.sum() { return none }
      orders[start] += 1
    }
  }

  orders
}

// Returns every way to add, drop or move one of the weeks in `trucks`.
pub fn changed_trucks(supplier: Supplier, trucks: [Size], weeks: Size) -> List<List<Size>> {
  var changes = List<List<Size>>()
  for kept in [copy trucks] + trucks.map(dropped => trucks.filter(week => week != dropped)) {
    changes.push(kept)
    for added in 0..weeks {
      if supplier.can_deliver(added) and not kept.has(added) {
        changes.push((kept + [added]).sorted())
      }
    }
  }

  changes
}

pub data SampleSupplier {
  charge: Several,
  free_from: Several?,
  lead_weeks: Few,
  closed: [Bool; sample_weeks]?,
}

pub fn SampleSupplier.supplier(self) -> Supplier {
  Supplier {
    name: "sample",
    delivery_charge: @charge * 20,
    free_delivery_from: @free_from.map(amount => amount * 50),
    lead_weeks: @lead_weeks,
    closed: List.filled_by(sample_weeks, week => @closed is some(closed) and closed[week]),
  }
}

pub data SampleWarehouse {
  suppliers: [SampleSupplier; 2],
  items: [SampleItem; 4],
  cold_room: Several,
}

pub fn SampleWarehouse.warehouse(self) -> Warehouse {
  suppliers = @suppliers.map(sample => sample.supplier())
  warehouse_of(suppliers, List.filled_by(4, at => @items[at].item(at % 2)), @cold_room * 5)
}

// Its stock soon expires, and the old plan's leftovers often exceed a limit or the cold room.
pub fn cramped_warehouse(seed: Int) -> Warehouse {
  var rng = random.new(u64(seed))
  weeks = 4 + rng.below(9)
  suppliers = List.filled_by(2, _ => Supplier {
    name: "sample",
    delivery_charge: 10 + rng.below(200),
    free_delivery_from: if rng.below(3) == 0 { rng.below(80) } else { none },
    closed: List.filled_by(weeks, _ => rng.below(12) == 0),
  })

  items = List.filled_by(1 + rng.below(3), _ => Item {
    supplier: rng.below(2),
    case_size: 3 + rng.below(8),
    case_price: rng.below(10),
    holding_per_case: rng.below(3),
    cold_space_per_case: rng.below(3),
    shelf_life: 2 + rng.below(3),
    safety_stock: if rng.below(3) == 0 { rng.below(12) } else { 0 },
    on_order: List.filled_by(weeks, _ => if rng.below(10) == 0 { rng.below(5) } else { 0 }),
    demand: List.filled_by(weeks, _ => rng.below(21)),
  })

  var site = warehouse_of(suppliers, items)
  old_plan = Plan.item_by_item(site)
  peak = List.filled_by(weeks, week => old_plan.cold_space(week)).max() else 0
  site.cold_room = max(Int(peak) + 1 - rng.below(5), 0)
  for at, edit item in site.items {
    most = old_plan.ledgers[at].weeks.map(week => week.on_hand()).max() else 0
    if rng.below(2) == 0 { item.max_cases = max(most.ceil_div(item.case_size) - 1, 1) }
  }

  site
}
