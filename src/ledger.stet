// An item's orders, with the old module's projection of them. Nothing can be proved about Python,
// so a Ledger is made only from an answer that matches the proved projection.
import ./item { Item }
import ./legacy { Legacy }
import ./projection { Week, balances, uses_only_stock_in_date }

pub type Ledger {
  pub readonly item: Item,
  pub readonly orders: List<Size>,  // the new cases that arrive in each week
  pub readonly weeks: List<Week>,
}
  claim @orders.size == @item.demand.size and @weeks.size == @orders.size
  claim @weeks == projection.project(@item, @orders)
  claim balances(@item, @weeks)
  claim uses_only_stock_in_date(@item, @orders, @weeks)

  // Whole cases are all that's ever received.
  claim every at, week in @weeks {
    week.received == (@orders[at] + @item.cases_on_order(at)) * @item.case_size
  }

// The old module gave an answer for this item that can't be right.
pub data WrongAnswer { item: Text }

// Has the old module project these orders.
pub fn Ledger.of(item: Item, orders: [Size]) -> Ledger {
  claim if succeeds { result.item == item and result.orders == orders }

  if orders.size != item.demand.size { fail WrongAnswer { item: item.name } }
  weeks = Legacy.project(item, orders)
  if weeks != projection.project(item, orders) { fail WrongAnswer { item: item.name } }
  Ledger { item, orders, weeks }
}

// Has the old module plan an item by itself.
pub fn Ledger.reordered(item: Item, lead_weeks: Size) -> Ledger {
  claim if succeeds { result.item == item }

  orders = Legacy.reorder(item, lead_weeks)
  if orders.first_items(lead_weeks).any(cases => cases > 0) { fail WrongAnswer { item: item.name } }
  Ledger.of(item, orders)
}
