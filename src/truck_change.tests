import random
import ./costs { cases_over }
import ./projection { project }
import ./samples { changed_trucks, cramped_warehouse, job_of, with_trucks }

// These trucks weren't chosen by the search, so a change helps far more often.
test "the best change is found, whatever weeks the trucks start in" {
  set_time_limit(120s)
  var rng = random.new(0), improved = 0
  for seed in 0..4000 {
    site = cramped_warehouse(seed)
    job = job_of(
      site.items,
      50,
      rng.below(2),
      closed: site.suppliers[0].closed,
      free_delivery_from: 40,
    )
    has_truck =
      List.filled_by(site.weeks, week => job.supplier.can_deliver(week) and rng.below(10) > 0)
    var trucks = List<Size>(), over_now = List<Size>()
    for week, is_planned in has_truck {
      if is_planned { trucks.push(week) }
    }

    now = with_trucks(job, trucks + [site.weeks]) else continue
    for index, item in job.items {
      if project(item, now.orders(index)).any(week => cases_over(item, week) > 0) {
        over_now.push(index)
      }
    }

    best = changed_trucks(job.supplier, trucks, site.weeks)
      .filter_map(weeks => with_trucks(job, weeks + [site.weeks]))
      .filter(schedule => schedule.totals.weeks_over < now.totals.weeks_over)
      .map(schedule => (schedule.totals.weeks_over, schedule.totals.cost))
      .min()
    found = with_one_change(job, job.only(over_now), has_truck, now.totals.weeks_over)
    expect found.map(schedule => (schedule.totals.weeks_over, schedule.totals.cost)).min() == best
    if best is not none { improved += 1 }
  }

  expect improved > 100
}
