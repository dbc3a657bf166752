import glue
import ./item { Lot }
import ./samples { Few, SampleItem, SampleSupplier, sample_weeks }
import ./warehouse { LeadWeeks }

fn gauze() -> Item {
  Item {
    name: "gauze",
    case_size: 10,
    shelf_life: 9,
    safety_stock: 2,
    opening_stock: [Lot { last_week: 8, units: 7 }],
    demand: [5, 5, 5, 25],
  }
}

fn supplier_with(lead_weeks: LeadWeeks, closed: [Bool] = []) -> Supplier {
  Supplier { name: "", delivery_charge: 0, lead_weeks, closed }
}

test "the old module orders the fewest cases as an item runs low" {
  expect Ledger.reordered(gauze(), supplier_with(0)).orders == [0, 1, 0, 3]
  expect Ledger.reordered(Item { ..gauze(), on_order: [0, 2] }, supplier_with(0)).orders
    == [0, 0, 0, 2]
}

test "demand goes unmet until the supplier can deliver" {
  ledger = Ledger.reordered(gauze(), supplier_with(2))
  expect ledger.orders == [0, 0, 1, 3]
  expect ledger.weeks.map(week => week.used) == [5, 2, 5, 25]
}

test "other orders need only match the demand and safety stock that the old plan provides" {
  expect Ledger.reordered(gauze(), supplier_with(2)).needs() == [7, 2, 7, 27]
}

test "Python's projection matches the proved one" (sample: SampleItem, cases: [Few; sample_weeks]) {
  orders: List<Size> = List.filled_by(sample_weeks, week => cases[week])
  expect Legacy.project(sample.item(), orders) == projection.project(sample.item(), orders)
}

test "after the lead time, the old plan meets demand with no case to spare" (
  sample: SampleItem,
  lead_weeks: Few,
) {
  item = sample.item()
  ledger = Ledger.reordered(item, supplier_with(lead_weeks))
  for at in lead_weeks..sample_weeks {
    week = ledger.weeks[at]
    expect week.used == item.demand[at] and week.closing >= item.safety_stock
    if ledger.orders[at] > 0 { expect week.closing - item.case_size < item.safety_stock }
  }
}

test "a projection that balances but uses expired stock is refused" {
  expired = Item { ..gauze(), opening_stock: [Lot { last_week: -1, units: 7 }], demand: [5] }
  Legacy.project.answer_next([Week { wasted: 0, received: 0, used: 5, closing: 2 }])
  expect Ledger.of(expired, [0]) fails WrongAnswer { item: "gauze" }
}

test "an old plan that's too short, or orders inside the lead time, is refused" {
  Legacy.reorder.answer_next(each([0, 1, 0], [1, 0, 0, 3]))
  expect Ledger.reordered(gauze(), supplier_with(1)) fails WrongAnswer { item: "gauze" }
}

test "an old plan that runs short once the supplier can deliver is refused" {
  week = each(1..4)
  var orders: List<Size> = [0, 5, 5, 5]
  orders[week] = 4
  Legacy.reorder.answer_next(orders)
  swabs = Item { name: "swabs", shelf_life: 1, demand: [5, 5, 5, 5] }
  expect Ledger.reordered(swabs, supplier_with(1)) fails AvoidableShortage { item: "swabs", week }
}

test "an old plan may order more than it needs, or dip into safety stock" {
  orders: List<Size> = each([0, 9, 0, 0], [0, 0, 4, 0])
  Legacy.reorder.answer_next(orders)
  expect Ledger.reordered(Item { ..gauze(), demand: [5, 2, 5, 25] }, supplier_with(1)).orders
    == orders
}

test "a quantity that's out of range is the old module's failure, and not a crash" {
  expect Legacy.project(gauze(), [1 << 55, 0, 0, 0]) fails glue.LibraryError { .. }
}

test "the last order before a closure covers it, for as long as the delivery lasts" {
  closing = supplier_with(0, [false, true, true])
  swabs = Item { shelf_life: 3, safety_stock: 1, demand: [5, 5, 5, 5] }
  expect Ledger.reordered(swabs, closing).orders == [16, 0, 0, 6]
  expect Ledger.reordered(Item { ..swabs, on_order: [0, 0, 9] }, closing).orders == [11, 0, 0, 1]

  ledger = Ledger.reordered(Item { ..swabs, shelf_life: 2 }, closing)
  expect ledger.orders == [11, 0, 0, 6]
  expect ledger.weeks.map(week => week.used) == [5, 5, 0, 5]
}

test "with closures, the old plan is what adding a case at a time gives" (
  sample: SampleItem,
  terms: SampleSupplier,
) {
  item = sample.item()
  supplier = terms.supplier()
  var orders = List.filled(sample_weeks, Size(0)), last_open: Size? = none
  for at in supplier.lead_weeks..sample_weeks {
    if not supplier.closed[at] { last_open = at }
    some(arrival) = last_open else continue
    if at >= arrival + item.shelf_life { continue }
    while projection.project(item, orders)[at].on_hand() < item.demand[at] + item.safety_stock {
      orders[arrival] += 1
    }
  }

  expect Ledger.reordered(item, supplier).orders == orders
}

test "an old plan that orders on a closed day, or doesn't cover a closure, is refused" {
  closing = supplier_with(0, [false, true, true])
  swabs = Item { name: "swabs", shelf_life: 2, demand: [5, 5, 5, 5] }
  Legacy.reorder.answer_next([10, 0, 5, 5])
  expect Ledger.reordered(swabs, closing) fails WrongAnswer { item: "swabs" }

  Legacy.reorder.answer_next([9, 0, 0, 5])
  expect Ledger.reordered(swabs, closing) fails AvoidableShortage { item: "swabs", week: 1 }
}
