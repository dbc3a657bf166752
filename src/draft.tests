import random
import ./cold_room { Allowance }
import ./early_cases { overbought_week }
import ./item { Lot, MaxCases }
import ./ledger { Ledger }
import ./padding { padded_week }
import ./plan { Plan }
import ./samples { SampleItem, SampleSupplier, job_of, plates_with_leftovers, warehouse_of }

fn old_draft(job: Job) -> Draft {
  Draft.of(job, job.items.map(item => Ledger.reordered(item, job.supplier).orders))
}

fn topped_up(job: Job) -> List<List<Size>> {
  var draft = old_draft(job)
  draft.top_up(job)
  draft.orders
}

fn gloves(demand: [u32]) -> Item {
  Item {
    case_price: 100,
    holding_per_case: 4,
    cold_space_per_case: 1,
    shelf_life: 9,
    demand: demand.map(units => Int(units)),
  }
}

test "a truck is topped up with the fewest cases that make it free, if that lowers the cost" {
  expect topped_up(job_of([gloves([3, 9])], 9, free_delivery_from: 401)) == [[5, 7]]
  expect topped_up(job_of([gloves([3, 9])], 8, free_delivery_from: 401)) == [[3, 9]]
}

test "the whole order is brought forward, if the rest of it would be charged" {
  expect topped_up(job_of([gloves([4, 5])], 50, free_delivery_from: 500)) == [[9, 0]]
}

test "the item that's cheapest to hold is the one that's brought forward" {
  masks = Item { ..gloves([0, 5]), holding_per_case: 3 }
  expect topped_up(job_of([gloves([4, 5]), masks], 50, free_delivery_from: 500)) == [[4, 5], [1, 4]]
}

test "a truck that only brings cases on order is topped up, if an order can arrive then" {
  item = Item { ..gloves([4, 9]), on_order: [4] }
  expect topped_up(job_of([item], 50, free_delivery_from: 500)) == [[1, 8]]
  expect topped_up(job_of([item], 50, lead_weeks: 1, free_delivery_from: 500)) == [[0, 9]]
  expect topped_up(job_of([item], 50, closed: [true], free_delivery_from: 500)) == [[0, 9]]
}

test "a top-up has to last, and to fit in the cold room" {
  fresh = Item { ..gloves([4, 9]), shelf_life: 1 }
  expect topped_up(job_of([fresh], 500, free_delivery_from: 500)) == [[4, 9]]

  var job = job_of([gloves([4, 9])], 50, free_delivery_from: 500)
  job.room[0] = Allowance.flat(4)
  expect topped_up(job) == [[4, 9]]
}

test "a top-up keeps to the item's limit, in the week that it comes and while it's held" {
  saline = Item { ..gloves([4, 0, 9]), max_cases: 5 }
  expect topped_up(job_of([saline], 50, free_delivery_from: 500)) == [[5, 0, 8]]
  expect topped_up(job_of([saline], 50, free_delivery_from: 501)) == [[4, 0, 9]]

  on_order = Item { ..saline, on_order: [0, 5], demand: [4, 5, 9] }
  expect topped_up(job_of([on_order], 50, free_delivery_from: 500)) == [[4, 0, 9]]
}

test "a top-up isn't held in a week that's over, even if the old plan was as far over" {
  plates = Item { ..plates_with_leftovers([20, 40], max_cases: 2), case_price: 1 }
  job = job_of([plates], 50, free_delivery_from: 3)
  var draft = Draft.of(job, [[2, 0, 2, 4]])
  draft.top_up(job)
  expect draft.orders == [[2, 0, 2, 4]]
}

test "a top-up isn't held in an overfull cold room, even if the old plan took as much of it" {
  plates = Item { ..plates_with_leftovers([20, 40], cold_space: 1), case_price: 1 }
  var job = job_of([plates], 50, free_delivery_from: 3)
  job.room[2] = Allowance { most: 3, most_if_early: each(3, 2) }
  var draft = Draft.of(job, [[2, 0, 2, 4]])
  draft.top_up(job)
  expect draft.orders[0][2] == if job.room[2].most_if_early == 3 { 3 } else { 2 }
}

// A case of plates in week 0 saves the long-dated ones for the closed week, so it isn't early
// itself.
test "a top-up doesn't overfill a cold room that holds another item's early case" {
  plates = Item {
    case_size: 10,
    case_price: 1,
    cold_space_per_case: 1,
    shelf_life: 1,
    opening_stock: [Lot { last_week: 9, units: 11 }],
    demand: [10, 2, 5],
  }

  early = each(0, 1)
  vials = Item {
    case_price: 1,
    cold_space_per_case: 1,
    shelf_life: 9,
    demand: [2 - early, 0, early],
  }

  var job = job_of([plates, vials], 50, closed: [false, true], free_delivery_from: 3)
  job.room[0] = Allowance { most: 5, most_if_early: 4 }
  var draft = Draft.of(job, [[0, 0, 1], [2, 0, 0]])
  draft.top_up(job)
  expect draft.orders[0] == if early == 0 { [1, 0, 0] } else { [0, 0, 1] }
}

test "an order of a billion cases is topped up at once" {
  item = Item {
    ..gloves([1, 1_000_000_000]),
    case_price: 1,
    holding_per_case: 1,
    cold_space_per_case: 0,
  }

  expect topped_up(job_of([item], 1_000_000, free_delivery_from: 1000)) == [[1000, 999_999_001]]
}

// Tries every number of cases, and works out each result from the start.
fn has_top_up(job: Job, draft: Draft) -> Bool {
  for to in 0..job.weeks {
    if draft.loads[to].charge(job) == 0 or not job.supplier.can_deliver(to) { continue }
    for index, item in job.items {
      gap = draft.orders[index][to + 1..].find_where(cases => cases > 0) else continue
      var orders = copy draft.orders
      while orders[index][to + 1 + gap] > 0 {
        orders[index][to + 1 + gap] -= 1
        orders[index][to] += 1
        moved = Draft.of(job, orders)
        if moved.loads[to].charge(job) == 0
            and moved.cost < draft.cost
            and keeps_rules(job, moved) {
          return true
        }
      }
    }
  }

  false
}

fn keeps_rules(job: Job, draft: Draft) -> Bool {
  for index, item in job.items {
    if padded_week(item, draft.orders[index]) is not none { return false }
    if overbought_week(job.supplier, item, draft.orders[index]) is not none { return false }
    for at, week in draft.weeks[index] {
      if costs.cases_over(item, week) > job.allowed_over[index][at] { return false }
      if week.on_hand() < job.needs[index][at] or draft.cold_space[at] > job.room[at].most {
        return false
      }
    }
  }

  true
}

fn check_top_ups(take job: Job, spare_room: Int) {
  var draft = old_draft(job), tight = job
  tight.room = draft.cold_space.map(space => Allowance.flat(space + spare_room))
  draft.top_up(tight)
  expect keeps_rules(tight, draft) and not has_top_up(tight, draft)

  orders = Plan {
    ledgers: List.filled_by(tight.items.size, at => Ledger.of(tight.items[at], draft.orders[at])),
  }

  expect draft.cost == orders.costs(warehouse_of([tight.supplier], tight.items)).total()
  expect draft.cold_space == List.filled_by(tight.weeks, week => orders.cold_space(week))
}

test "topping up keeps every rule, and leaves no top-up that pays" (
  samples: [SampleItem; 2],
  terms: SampleSupplier,
  spare_room: u8,
) {
  supplier = terms.supplier()
  job = job_of(
    List.filled_by(2, at => samples[at].item()),
    supplier.delivery_charge,
    supplier.lead_weeks,
    closed: supplier.closed,
    free_delivery_from: supplier.free_delivery_from,
  )

  check_top_ups(job, spare_room)
}

// Large safety stocks that expire, and opening stock that outlasts a delivery, bend a move's
// effect.
fn bending_job(seed: u64, max_cases: MaxCases? = none) -> Job {
  var rng = random.new(seed)
  item = Item {
    case_size: 1 + rng.below(3),
    case_price: 1 + rng.below(20),
    holding_per_case: rng.below(8),
    cold_space_per_case: rng.below(2),
    max_cases,
    shelf_life: 2 + rng.below(4),
    safety_stock: rng.below(40),
    opening_stock: [Lot { last_week: rng.below(12), units: rng.below(60) }],
    on_order: List.filled_by(8, _ => if rng.below(4) == 0 { rng.below(20) } else { 0 }),
    demand: List.filled_by(8, _ => if rng.below(3) == 0 { 0 } else { rng.below(30) }),
  }

  closed = List.filled_by(8, _ => rng.below(6) == 0)
  job_of([item], rng.below(40), closed: closed, free_delivery_from: rng.below(15) * item.case_price)
}

test "no top-up is left even if it takes more than the fewest cases, and fewer than all" {
  for seed in 0..3000 { check_top_ups(bending_job(u64(seed)), seed % 30) }
}

test "no top-up is left when a limit lies between the fewest cases and all of them" {
  for seed in 0..3000 { check_top_ups(bending_job(u64(seed), 10 + seed % 60), 100) }
}
