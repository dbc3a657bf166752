import random
import ./cold_room { Allowance }
import ./item { Item, Lot }
import ./ledger { Ledger }
import ./samples {
  Few, SampleItem, Several, all_orders, cold_space_of, extended, job_of, plates_with_leftovers,
  with_trucks,
}

// Tries every choice of weeks.
fn least_cost_from(job: Job, start: Schedule) -> i128? {
  if start.next_week == job.weeks { return start.totals.cost }
  var totals = List<i128>()
  for end in (start.next_week + 1)..=job.weeks {
    if job.next_opening(end) != end { continue }
    if extended(start, job, end) is some(next) and least_cost_from(job, next) is some(cost) {
      totals.push(cost)
    }
  }

  totals.min()
}

fn least_cost(job: Job) -> i128? { least_cost_from(job, try Schedule.lead_time(job)) }

fn orders_for(job: Job) -> List<List<Size>> {
  schedule = cheapest_schedule(job) else panic("there's room for a schedule")
  all_orders(schedule, job)
}

test "a purchase is pulled forward to share a truck, only if that's cheaper than holding it" {
  items = [
    Item { holding_per_case: 10, shelf_life: 9, demand: [1, 0, 0] },
    Item { holding_per_case: 10, shelf_life: 9, demand: [0, 0, 2] },
  ]

  expect orders_for(job_of(items, 41)) == [[1, 0, 0], [2, 0, 0]]
  expect orders_for(job_of(items, 39)) == [[1, 0, 0], [0, 0, 2]]
}

test "shelf life and the cold room each limit how far ahead an item is bought" {
  vials = Item { holding_per_case: 1, cold_space_per_case: 10, shelf_life: 9, demand: [1, 1, 1, 1] }
  expect orders_for(job_of([vials], 100)) == [[4, 0, 0, 0]]
  expect orders_for(job_of([Item { ..vials, shelf_life: 2 }], 100)) == [[2, 0, 2, 0]]
  expect orders_for(job_of([vials], 100, room: 20)) == [[2, 0, 2, 0]]
}

test "an item's limit takes more trucks, and the other items share them" {
  saline = Item { holding_per_case: 1, max_cases: 2, shelf_life: 9, demand: [1, 1, 1, 1] }
  gloves = Item { ..saline, max_cases: none }
  expect orders_for(job_of([gloves, saline], 100)) == [[2, 0, 2, 0], [2, 0, 2, 0]]
  expect orders_for(job_of([Item { ..saline, max_cases: 4 }], 100)) == [[4, 0, 0, 0]]
}

test "room is left for cases that are already on order" {
  saline = Item {
    holding_per_case: 1,
    max_cases: 3,
    shelf_life: 9,
    on_order: [0, 3],
    demand: [1, 1, 1, 2],
  }

  expect orders_for(job_of([saline], 100, closed: [false, true])) == [[1, 0, 0, 1]]
}

test "a week whose needs don't fit is no further over, and doesn't cost the others their savings" {
  saline = Item { holding_per_case: 1, max_cases: 2, shelf_life: 9, demand: [1, 1, 5, 1, 1] }
  expect orders_for(job_of([saline], 100)) == [[2, 0, 5, 2, 0]]
  expect orders_for(job_of([saline], 100, closed: [false, false, false, true])) == [[2, 0, 6, 0, 1]]
}

test "an early case doesn't take the place of leftovers in a week that may be over" {
  plates = plates_with_leftovers([20, 8], max_cases: 2)
  expect orders_for(job_of([plates], 20)) == [[2, 0, 2, 1]]
}

test "a purchase rides on a truck that's coming anyway" {
  items = [
    Item { shelf_life: 9, on_order: [0, 1], demand: [0, 1, 0, 0] },
    Item { holding_per_case: 10, shelf_life: 9, demand: [0, 0, 0, 1] },
  ]

  expect orders_for(job_of(items, 100)) == [[0, 0, 0, 0], [0, 1, 0, 0]]
}

test "weeks are chosen so that trucks are free" {
  gloves = Item { case_price: 10, holding_per_case: 10, shelf_life: 9, demand: [1, 1, 1, 1] }
  expect orders_for(job_of([gloves], 19)) == [[2, 0, 2, 0]]
  expect orders_for(job_of([gloves], 40, free_delivery_from: 10)) == [[1, 1, 1, 1]]
  expect orders_for(job_of([gloves], 35, free_delivery_from: 40)) == [[4, 0, 0, 0]]
}

test "a truck that saves nothing yet is still tried, if a larger load would make it free" {
  gloves = Item { case_price: 10, shelf_life: 9, demand: [3, 1, 0] }
  masks = Item { case_price: 10, holding_per_case: 10, shelf_life: 9, demand: [0, 0, 2] }
  expect orders_for(job_of([gloves, masks], 100, free_delivery_from: 30)) == [[3, 1, 0], [0, 2, 0]]
}

test "a shortage in a closure doesn't cost the other weeks their savings" {
  plates = Item { shelf_life: 2, demand: [1, 1, 1, 1, 1, 1] }
  job = job_of([plates], 100, closed: [false, false, false, true, true])
  expect orders_for(job) == [[2, 0, 2, 0, 0, 1]]
}

// Two cases in week 0 would save a truck, but then week 3 would open the case that week 5 needs.
test "a closed week gets as much as it did from the old plan, though no new order lasts to it" {
  plates = Item {
    case_size: 10,
    shelf_life: 3,
    on_order: [0, 0, 0, 1],
    demand: [1, 0, 10, 9, 0, 10],
  }

  job = job_of([plates], 100, closed: [false, false, false, true, true, true])
  expect orders_for(job) == [[1, 0, 1, 0, 0, 0]]
}

test "if there's room for the old plan, a schedule is found whatever weeks are closed" (
  samples: [SampleItem; 3],
  closed: List<Bool>,
) {
  var job = job_of(List.filled_by(3, at => samples[at].item()), 100, closed: closed)
  weekly = with_trucks(job, steady_ends(job, 1)) else panic("the old plan meets its own needs")
  for index, item in job.items {
    expect weekly.orders(index) == Ledger.reordered(item, job.supplier).orders
  }

  job.room = cold_space_of(weekly, job).map(space => Allowance.flat(space))
  expect Schedule.lead_time(job) is some(start) and start.can_finish_weekly(job)
  expect search(job, schedule => schedule.can_finish_weekly(job)) is not none
}

test "when nothing expires, no choice of weeks is cheaper" (
  samples: [SampleItem; 3],
  charge: Several,
  lead_weeks: Few,
  room: u8,
  closed: List<Bool>,
  free_from: u8?,
) {
  items = List.filled_by(3, at => {
    item = samples[at].item()
    Item {
      ..item,
      shelf_life: 99,
      opening_stock: item.opening_stock.map(lot => Lot { ..lot, last_week: 99 }),
    }
  })

  job = job_of(
    items,
    charge * 5,
    lead_weeks,
    room,
    closed,
    free_from.map(amount => Int(amount) * 4),
  )
  expect cheapest_schedule(job)?.totals.cost == least_cost(job)
}

fn perishable_job(seed: u64) -> Job {
  var rng = random.new(seed)
  items = List.filled_by(3, _ => Item {
    case_size: 1 + rng.below(20),
    case_price: rng.below(200),
    holding_per_case: rng.below(4),
    cold_space_per_case: rng.below(3),
    shelf_life: 2 + rng.below(6),
    safety_stock: rng.below(6),
    opening_stock: [Lot { last_week: rng.below(6), units: rng.below(30) }],
    on_order: List.filled_by(3, _ => if rng.below(8) == 0 { 1 } else { 0 }),
    demand: List.filled_by(9, _ => if rng.below(4) == 0 { 0 } else { rng.below(20) }),
  })

  job_of(items, rng.below(150), rng.below(2), room: 10 + rng.below(40))
}

// The search isn't exact when stock expires, so this records how close it comes.
test "when stock expires, the search nearly always finds the cheapest weeks" {
  var misses = 0, found_total: i128 = 0, least_total: i128 = 0
  for seed in 0..500 {
    job = perishable_job(u64(seed))
    least = least_cost(job) else continue
    found = cheapest_schedule(job) else panic("seed {seed} has a schedule that fits")
    expect found.totals.cost >= least
    if found.totals.cost != least { misses += 1 }
    found_total += found.totals.cost
    least_total += least
  }

  expect misses <= 10 and found_total * 1000 <= least_total * 1001
}

// Half a year of slow cold items, whose leftovers expire, and of one item that's needed every week.
fn slow_moving_job(seed: u64) -> Job {
  var rng = random.new(seed)
  var items = List.filled_by(4, _ => Item {
    case_size: 5 + rng.below(20),
    case_price: rng.below(30),
    cold_space_per_case: 1,
    shelf_life: 5 + rng.below(8),
    demand: List.filled_by(26, _ => if rng.below(3) == 0 { 1 + rng.below(3) } else { 0 }),
  })

  items.push(Item {
    holding_per_case: 1 + rng.below(20),
    shelf_life: 99,
    demand: List.filled(26, 1),
  })

  job_of(items, 100, rng.below(2))
}

// Returns the `ends` for a truck every `gap` weeks, and in the `extra` weeks, unless they're
// closed.
fn steady_ends(job: Job, gap: Size, extra: [Size] = []) -> List<Size> {
  var ends = List<Size>()
  for end in (job.next_opening(0) + 1)..=job.weeks {
    if job.next_opening(end) != end { continue }
    if end % gap == 0 or extra.has(end) or end == job.weeks { ends.push(end) }
  }

  ends
}

test "if the old plan only just fits in some week, the search still does as well as steady trucks" {
  for seed in 0..400 {
    var job = slow_moving_job(u64(seed))
    weekly = with_trucks(job, steady_ends(job, 1)) else panic("there's room for a schedule")
    full_week = 25 - seed % 16
    job.room[full_week] = Allowance.flat(cold_space_of(weekly, job)[full_week])

    found = cheapest_schedule(job)
    for gap in 1..=8 {
      steady = with_trucks(job, steady_ends(job, gap, [full_week, full_week + 1])) else continue
      expect found is some(schedule) and schedule.totals.cost <= steady.totals.cost
    }
  }
}
