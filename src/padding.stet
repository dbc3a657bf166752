// Finds cases that are ordered but not needed.
import ./item { Item }
import ./projection { Week, opening_shelf, run_week, uses_all_stock_in_date }
import ./rules
import ./shelf { Shelf }

// Returns a week whose order could lose a case at no cost in demand or safety stock. `weeks` is the
// projection of `orders`.
pub fn padded_week(item: Item, orders: [Size], weeks: [Week]) -> Size? {
  proved require orders.size == item.demand.size and uses_all_stock_in_date(item, orders, weeks)
  claim (result is none) == rules.needs_every_case(item, orders)

  var stock = opening_shelf(item)
  for week, cases in orders {
    if cases > 0 and not would_miss_a_case(item, orders, weeks, stock, week) { return week }
    _ = run_week(item, edit stock, week, cases)
  }

  none
}

// `stock` is what's left as the week `start` begins. A missing case is nearly always felt before
// the next order comes, so this is much quicker than projecting the whole plan again.
fn would_miss_a_case(item: Item, orders: [Size], weeks: [Week], stock: Shelf, start: Size) -> Bool {
  var left = copy stock
  for at in start..orders.size {
    cases = if at == start { orders[at] - 1 } else { orders[at] }
    on_hand = run_week(item, edit left, at, cases).on_hand()
    if on_hand < weeks[at].on_hand() and on_hand < item.demand[at] + item.safety_stock {
      return true
    }
  }

  false
}
