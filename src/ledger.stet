// An item's orders, with the old module's projection of them. Nothing can be proved about Python,
// so a Ledger is made only from an answer that matches the proved projection.
import ./costs
import ./item { Item }
import ./legacy { Legacy }
import ./padding { padded_week }
import ./projection {
  Week, balances, loses_no_good_stock, uses_all_stock_in_date, uses_only_stock_in_date,
}
import ./rules
import ./warehouse { Supplier }

pub type Ledger {
  pub readonly item: Item,
  pub readonly orders: List<Size>,  // the new cases that arrive in each week
  pub readonly weeks: List<Week>,
}
  claim @orders.size == @item.demand.size and @weeks.size == @orders.size
  claim @weeks == projection.project(@item, @orders)
  claim balances(@item, @weeks)
  claim uses_only_stock_in_date(@item, @orders, @weeks)
  claim uses_all_stock_in_date(@item, @orders, @weeks)
  claim loses_no_good_stock(@item, @orders, @weeks)

  // Whole cases are all that's ever received.
  claim every at, week in @weeks {
    week.received == (@orders[at] + @item.cases_on_order(at)) * @item.case_size
  }

// Returns the units that other orders must have on hand in each week, to meet as much demand and
// keep as much safety stock as these do.
pub fn Ledger.needs(self) -> List<Size> {
  List.filled_by(@weeks.size, at => {
    min(@weeks[at].on_hand(), @item.demand[at] + @item.safety_stock)
  })
}

// Returns the cases by which the item is over its limit in each week.
pub fn Ledger.cases_over(self) -> List<Size> { @weeks.map(week => costs.cases_over(@item, week)) }

// Leaves out any cases that aren't needed.
pub fn Ledger.trimmed(self) -> Ledger {
  var ledger = copy self
  while padded_week(@item, ledger.orders) is some(week) {
    var orders = copy ledger.orders
    orders[week] -= 1
    ledger = Ledger.of(@item, orders)
  }

  ledger
}

// The old module gave an answer for this item that can't be right.
pub data WrongAnswer { item: Text }

// The old module's plan leaves demand unmet in a week that an order could have reached.
pub data AvoidableShortage { item: Text, week: Size }

// Has the old module project these orders.
pub fn Ledger.of(item: Item, orders: [Size]) -> Ledger {
  claim if succeeds { result.item == item and result.orders == orders }

  if orders.size != item.demand.size { fail WrongAnswer { item: item.name } }
  weeks = Legacy.project(item, orders)
  if weeks != projection.project(item, orders) { fail WrongAnswer { item: item.name } }
  Ledger { item, orders, weeks }
}

// Has the old module plan an item by itself.
pub fn Ledger.reordered(item: Item, supplier: Supplier) -> Ledger {
  claim if succeeds { result.item == item }
  claim if succeeds {
    any Legacy.reorder(asked, lead, closed) returned orders {
      asked == item
        and lead == supplier.lead_weeks
        and closed == supplier.closed
        and orders == result.orders
    }
  }

  // Nothing new arrives unless the supplier can deliver, and all the demand within reach is met.
  claim if succeeds {
    every at, cases in result.orders { cases == 0 or rules.may_arrive(supplier, at) }
  }

  claim if succeeds {
    every at, week in result.weeks {
      if rules.is_within_reach(supplier, item, at) { week.used == item.demand[at] }
    }
  }

  orders = Legacy.reorder(item, supplier.lead_weeks, supplier.closed)
  for at, cases in orders {
    if cases > 0 and not supplier.can_deliver(at) { fail WrongAnswer { item: item.name } }
  }

  ledger = Ledger.of(item, orders)
  for at, week in ledger.weeks {
    if week.used != item.demand[at] and supplier.can_reach(item, at) {
      fail AvoidableShortage { item: item.name, week: at }
    }
  }

  ledger
}
