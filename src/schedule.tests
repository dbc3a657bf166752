import ./ledger { Ledger }
import ./plan { Plan }
import ./samples { Few, SampleItem, job_of, sample_weeks, warehouse_of }

// Each truck covers the weeks up to one of `ends`.
fn with_trucks(job: Job, ends: [Size]) -> Schedule? {
  var schedule = try Schedule.lead_time(job)
  for end in ends { schedule = try schedule.extended(job, end) }
  schedule
}

fn plates() -> Item {
  Item {
    case_size: 10,
    holding_per_case: 1,
    cold_space_per_case: 5,
    shelf_life: 3,
    demand: [8, 8, 8, 8],
  }
}

test "a truck brings the fewest cases that last until the next" {
  schedule = with_trucks(job_of([plates()], 100), [3, 4]) else panic("the plates last three weeks")
  expect schedule.orders(0) == [3, 0, 0, 1]
  expect schedule.cost == 2 * 100 + (3 + 2 + 1 + 1) and schedule.cold_space == [15, 15, 10, 5]
}

test "a truck can't cover more than the shelf life" {
  expect with_trucks(job_of([plates()], 100), [4]) is none
}

test "a load has to fit in the cold room" {
  expect with_trucks(job_of([plates()], 100, room: 15), [3]) is not none
  expect with_trucks(job_of([plates()], 100, room: 14), [3]) is none
}

test "a truck is made free only with cases that will be needed while they last" {
  amount = each(1..=4)
  job = job_of([Item { ..plates(), case_price: 1 }], 100, free_delivery_from: amount)
  start = Schedule.lead_time(job) else panic("there's no lead time")
  cases = start.extended_free(job, 1).map(schedule => schedule.orders(0)[0])
  if amount is 2 | 3 { expect cases == amount } else { expect cases is none }
}

test "a truck is made free with another item, if the cheapest to hold has no space" {
  saline = Item { case_price: 1, max_cases: each(1, 2), shelf_life: 9, demand: [1, 1] }
  gloves = Item { ..saline, holding_per_case: 1, max_cases: none }
  job = job_of([saline, gloves], 100, free_delivery_from: 3)
  start = Schedule.lead_time(job) else panic("there's no lead time")
  free = start.extended_free(job, 1) else panic("there's space for gloves")
  expect (free.orders(0)[0], free.orders(1)[0])
    == if saline.max_cases == 1 { (1, 2) } else { (2, 1) }
}

test "a truck in every week gives the old module's plan" (
  samples: [SampleItem; 2],
  lead_weeks: Few,
) {
  job = job_of(List.filled_by(2, at => samples[at].item()), 25, lead_weeks)
  ends: List<Size> = List.filled_by(sample_weeks - lead_weeks, at => lead_weeks + at + 1)
  schedule = with_trucks(job, ends) else panic("a delivery lasts for its own week")

  site = warehouse_of([job.supplier], job.items)
  old_plan = Plan.item_by_item(site)
  for index, ledger in old_plan.ledgers { expect schedule.orders(index) == ledger.orders }
  expect schedule.cost == old_plan.costs(site).total()
}

test "a schedule's cost and space are those of Python's projection" (
  samples: [SampleItem; 2],
  first_end: Few,
  free_from: u8?,
) {
  items = List.filled_by(2, at => samples[at].item())
  job = job_of(items, 25, free_delivery_from: free_from.map(amount => Int(amount) * 4))
  schedule = with_trucks(job, [first_end + 1, 5, sample_weeks]) else return
  orders = Plan { ledgers: List.filled_by(2, at => Ledger.of(job.items[at], schedule.orders(at))) }
  expect schedule.cost == orders.costs(warehouse_of([job.supplier], job.items)).total()
  expect schedule.cold_space == List.filled_by(sample_weeks, week => orders.cold_space(week))
}
