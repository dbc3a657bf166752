import random
import ./early_cases { overbought_week }
import ./item { Lot }
import ./job { Rent }
import ./ledger { Ledger }
import ./plan { Plan }
import ./samples {
  Few, SampleItem, cold_space_of, job_of, plain_orders, sample_weeks, warehouse_of, with_trucks,
}

fn plates() -> Item {
  Item {
    case_size: 10,
    holding_per_case: 1,
    cold_space_per_case: 5,
    shelf_life: 3,
    demand: [8, 8, 8, 8],
  }
}

test "a truck brings the fewest cases that last until the next" {
  job = job_of([plates()], 100)
  schedule = with_trucks(job, [3, 4]) else panic("the plates last three weeks")
  expect schedule.orders(0) == [3, 0, 0, 1]
  expect schedule.totals.cost == 2 * 100 + (3 + 2 + 1 + 1)
    and cold_space_of(schedule, job) == [15, 15, 10, 5]
}

test "a truck can't cover more than the shelf life" {
  expect with_trucks(job_of([plates()], 100), [4]) is none
}

test "a load has to fit in the cold room" {
  expect with_trucks(job_of([plates()], 100, room: 15), [3]) is not none
  expect with_trucks(job_of([plates()], 100, room: 14), [3]) is none
}

test "a truck is made free only with cases that will be needed while they last" {
  amount = each(1..=4)
  job = job_of([Item { ..plates(), case_price: 1 }], 100, free_delivery_from: amount)
  var first_week = with_trucks(job, [1]) else panic("one case fits")
  cases = first_week.made_free(job).map(schedule => schedule.orders(0)[0])
  if amount is 2 | 3 { expect cases == amount } else { expect cases is none }
}

test "a truck is made free with another item, if the cheapest to hold has no space" {
  saline = Item { case_price: 1, max_cases: each(1, 2), shelf_life: 9, demand: [1, 1] }
  gloves = Item { ..saline, holding_per_case: 1, max_cases: none }
  job = job_of([saline, gloves], 100, free_delivery_from: 3)
  var first_week = with_trucks(job, [1]) else panic("one case of each fits")
  free = first_week.made_free(job) else panic("there's space for gloves")
  expect (free.orders(0)[0], free.orders(1)[0])
    == if saline.max_cases == 1 { (1, 2) } else { (2, 1) }
}

test "a truck in every week gives the old module's plan" (
  samples: [SampleItem; 2],
  lead_weeks: Few,
) {
  job = job_of(List.filled_by(2, at => samples[at].item()), 25, lead_weeks)
  ends: List<Size> = List.filled_by(sample_weeks - lead_weeks, at => lead_weeks + at + 1)
  schedule = with_trucks(job, ends) else panic("a delivery lasts for its own week")

  site = warehouse_of([job.supplier], job.items)
  old_plan = Plan.item_by_item(site)
  for index, ledger in old_plan.ledgers { expect schedule.orders(index) == ledger.orders }
  expect schedule.totals.cost == old_plan.costs(site).total()
}

test "a schedule's cost and space are those of Python's projection" (
  samples: [SampleItem; 2],
  first_end: Few,
  free_from: u8?,
) {
  items = List.filled_by(2, at => samples[at].item())
  job = job_of(items, 25, free_delivery_from: free_from.map(amount => Int(amount) * 4))
  schedule = with_trucks(job, [first_end + 1, 5, sample_weeks]) else return
  orders = Plan { ledgers: List.filled_by(2, at => Ledger.of(job.items[at], schedule.orders(at))) }
  expect schedule.totals.cost == orders.costs(warehouse_of([job.supplier], job.items)).total()
  expect cold_space_of(schedule, job)
    == List.filled_by(sample_weeks, week => orders.cold_space(week))
}

// Stock on hand or on order often outlasts a truck's load, and is used once that runs out.
fn mixed_job(edit rng: random.Rng) -> Job {
  items = List.filled_by(2, _ => Item {
    case_size: 1 + rng.below(6),
    case_price: rng.below(20),
    holding_per_case: rng.below(3),
    cold_space_per_case: rng.below(2),
    max_cases: if rng.below(2) == 0 { 3 + rng.below(12) } else { none },
    shelf_life: 2 + rng.below(6),
    safety_stock: rng.below(5),
    opening_stock: List.filled_by(2, _ => Lot { last_week: rng.below(11), units: rng.below(12) }),
    on_order: List.filled_by(9, _ => if rng.below(4) == 0 { rng.below(4) } else { 0 }),
    demand: List.filled_by(9, _ => rng.below(7)),
  })

  closed = List.filled_by(9, _ => rng.below(8) == 0)
  job_of(items, 25, rng.below(2), 10 + rng.below(30), closed, rng.below(200))
}

fn plain_plan(job: Job, trucks: [Size]) -> Plan? {
  var plan = Plan { ledgers: [] }
  for index, item in job.items {
    ledger = Ledger.of(item, try plain_orders(item, job.needs[index], trucks))
    if any at, week in ledger.weeks { job.is_too_far_over(index, at, week) } { return none }
    if overbought_week(job.supplier, item, ledger.orders) is not none { return none }
    plan.ledgers.push(ledger)
  }

  if every week, room in job.room { plan.cold_space(week) <= room.most } { plan } else { none }
}

test "loading trucks week by week matches projecting each plan from the start" {
  var rng = random.new(0), fitting = 0
  for _ in 0..4000 {
    job = Job { ..mixed_job(edit rng), rent: Rent { cents: 3 }, fine: 1000 }
    first = job.next_opening(0)
    var trucks = List<Size>()
    for week in first..9 {
      if week == first or (job.supplier.can_deliver(week) and rng.below(3) == 0) {
        trucks.push(week)
      }
    }

    found = with_trucks(job, trucks[1..] + [9])
    some(plan) = plain_plan(job, trucks) else {
      expect found is none
      continue
    }

    var schedule = found else panic("these trucks keep the rules")
    for index, ledger in plan.ledgers { expect schedule.orders(index) == ledger.orders }
    cost = plan.costs(warehouse_of([job.supplier], job.items)).total()
    rent = 3 * List.filled_by(9, week => plan.cold_space(week)).sum()
    fines = 1000 * plan.ledgers.sum(ledger => ledger.cases_over().count(cases => cases > 0))
    expect schedule.totals.cost == cost and schedule.outlook(job) == cost + rent + fines
    fitting += 1
  }

  expect fitting > 1000
}
