test "a week is overbought if it's over the limit, and a later truck could bring one of its cases" {
  saline = Item { max_cases: 2, shelf_life: 9, on_order: [0, 2], demand: [1, 2, 0, 1] }
  open = Supplier { name: "", delivery_charge: 0 }
  expect overbought_week(open, saline, [1, 0, 1, 0]) is none
  expect overbought_week(open, saline, [2, 0, 0, 0]) == 1
  expect overbought_week(open, saline, [1, 1, 0, 0]) == 1
  expect overbought_week(open, Item { ..saline, max_cases: 3 }, [2, 0, 0, 0]) is none

  closing = Supplier { ..open, closed: [false, false, true, true] }
  expect overbought_week(closing, saline, [1, 1, 0, 0]) is none
}
