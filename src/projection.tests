test "the oldest lot is used first, whatever order the lots are listed in" {
  gauze = Item {
    shelf_life: 9,
    opening_stock: [Lot { last_week: 5, units: 10 }, Lot { last_week: 0, units: 6 }],
    demand: [4, 4],
  }

  expect project(gauze, [0, 0]) == [
    Week { wasted: 0, received: 0, used: 4, closing: 12 },
    Week { wasted: 2, received: 0, used: 4, closing: 6 },
  ]
}

test "a delivery lasts for its shelf life and no longer" {
  reagent = Item { case_size: 10, shelf_life: 2, demand: [3, 3, 3] }
  expect project(reagent, [1, 0, 0]) == [
    Week { wasted: 0, received: 10, used: 3, closing: 7 },
    Week { wasted: 0, received: 0, used: 3, closing: 4 },
    Week { wasted: 4, received: 0, used: 0, closing: 0 },
  ]
}

test "stock that has already expired is waste" {
  saline = Item { shelf_life: 9, opening_stock: [Lot { last_week: -1, units: 5 }], demand: [5] }
  expect project(saline, [0]) == [Week { wasted: 5, received: 0, used: 0, closing: 0 }]
}

test "cases on order arrive along with new ones" {
  gloves = Item { case_size: 100, shelf_life: 9, on_order: [2], demand: [0, 0] }
  expect project(gloves, [1, 1]).map(week => week.received) == [300, 100]
}

test "a short-dated delivery is used before opening stock that outlasts it" {
  plates = Item { shelf_life: 1, opening_stock: [Lot { last_week: 3, units: 2 }], demand: [2, 2] }
  expect project(plates, [2, 0]).map(week => week.used) == [2, 2]
}
