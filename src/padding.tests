import ./samples { Few, SampleItem, sample_weeks }

test "a case is needed if any week would miss it, for demand or for safety stock" {
  gauze = Item { case_size: 10, shelf_life: 3, safety_stock: 1, demand: [5, 5, 5, 0] }
  expect padded_week(gauze, [2, 0, 0, 1]) is none
  expect padded_week(gauze, [1, 1, 0, 0]) is none
  expect padded_week(gauze, [3, 0, 0, 1]) == 0
  expect padded_week(gauze, [1, 1, 0, 1]) == 3
}

test "a case that only eases a shortage is needed" {
  expect padded_week(Item { shelf_life: 1, demand: [5] }, [2]) is none
}

test "padding is found just where leaving a case out changes nothing that matters" (
  sample: SampleItem,
  cases: [Few; sample_weeks],
) {
  item = sample.item()
  orders: List<Size> = List.filled_by(sample_weeks, week => cases[week])
  provided = project(item, orders).map(week => (week.used, min(week.closing, item.safety_stock)))
  is_padded = List.filled_by(sample_weeks, at => {
    if orders[at] == 0 { return false }
    var fewer = copy orders
    fewer[at] -= 1
    project(item, fewer).map(week => (week.used, min(week.closing, item.safety_stock))) == provided
  })

  expect padded_week(item, orders) == is_padded.find(true)
}
