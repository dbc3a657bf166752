// Lays out plans for people to read.
import printf
import unicode
import ./comparison { Comparison }
import ./costs
import ./ledger { Ledger }
import ./plan { Plan, Truck }
import ./warehouse { Supplier, Warehouse }

pub fn full_report(plans: Comparison) -> Text {
  sections = [
    calendar(plans.site, plans.new_plan),
    deliveries(plans.site, plans.new_plan),
    cost_table(plans.site, plans.old_plan, plans.new_plan),
    stock_balance(plans.new_plan),
    warnings(plans.site, plans.new_plan),
  ]

  sections.filter(section => not section.is_empty()).join("\n")
}

// Lists the new orders by the day on which they have to be placed.
fn calendar(site: Warehouse, plan: Plan) -> Text {
  var loads = Map<Truck, List<List<Text>>>()
  for ledger in plan.ledgers {
    for week, cases in ledger.orders {
      if cases == 0 { continue }
      line: List<Text> = [
        ledger.item.name,
        cases.with_commas(),
        cases_early(ledger, week).with_commas(),
      ]
      loads.get_or_insert(Truck { supplier: ledger.item.supplier, week }, []).push(line)
    }
  }

  if loads.is_empty() { return "Order calendar\nNothing has to be ordered.\n" }

  var rows: List<List<Text>> = [["Order on", "Arrives", "Supplier", "Item", "Cases", "Early"]]
  for truck in loads.keys().sorted_by(truck => (order_week(site, truck), truck.supplier)) {
    heading: List<Text> = [
      "{site.start_of(order_week(site, truck))}",
      "{site.start_of(truck.week)}",
      site.suppliers[truck.supplier].name,
    ]

    for at, line in loads[truck] {
      rows.push(if at == 0 { heading + line } else { ["", "", ""] + line })
    }
  }

  "Order calendar\n" + format_table(rows, text_columns: 4)
}

fn order_week(site: Warehouse, truck: Truck) -> Size {
  truck.week - site.suppliers[truck.supplier].lead_weeks
}

// Returns how many of a week's new cases aren't needed until a later week.
fn cases_early(ledger: Ledger, week: Size) -> Size {
  spare_units = max(ledger.weeks[week].closing - ledger.item.safety_stock, 0)
  min(ledger.orders[week], spare_units / ledger.item.case_size)
}

// Lists every truck, and is empty if there are none.
fn deliveries(site: Warehouse, plan: Plan) -> Text {
  arrivals = plan.deliveries(site).sorted_by(each => (each.truck.week, each.truck.supplier))
  if arrivals.is_empty() { return "" }

  var rows: List<List<Text>> = [["Arrives", "Supplier", "Goods", "Charge"]]
  for delivery in arrivals {
    rows.push([
      "{site.start_of(delivery.truck.week)}",
      site.suppliers[delivery.truck.supplier].name,
      decimal(delivery.goods, 2),
      decimal(delivery.charge, 2),
    ])
  }

  "Deliveries\n" + format_table(rows, text_columns: 2)
}

fn cost_table(site: Warehouse, old_plan: Plan, new_plan: Plan) -> Text {
  before = old_plan.costs(site)
  after = new_plan.costs(site)
  rows: List<List<Text>> = [
    ["", "Old plan", "New plan", "Change"],
    compared("Trucks", before.trucks, after.trucks, places: 0),
    compared("Delivery charges", before.charges, after.charges, places: 2),
    compared("Holding", before.holding, after.holding, places: 2),
    compared("Waste", before.waste, after.waste, places: 2),
    compared("Total", before.total(), after.total(), places: 2),
    compared("Purchases", before.purchases, after.purchases, places: 2),
    compared("Units wasted", units_wasted(old_plan), units_wasted(new_plan), places: 0),
    compared(
      "Cold room peak, liters",
      peak_space(site, old_plan),
      peak_space(site, new_plan),
      places: 3,
    ),
  ]

  "Both plans\n" + format_table(rows, text_columns: 1)
}

fn compared(label: Str, before: i128, after: i128, places: Size) -> List<Text> {
  plus = if after > before { "+" } else { "" }
  [label, decimal(before, places), decimal(after, places), plus + decimal(after - before, places)]
}

fn units_wasted(plan: Plan) -> i128 {
  plan.ledgers.sum(ledger => i128(ledger.weeks.sum(week => week.wasted)))
}

fn peak_space(site: Warehouse, plan: Plan) -> i128 {
  var peak: i128 = 0
  for week in 0..site.weeks { peak = max(peak, plan.cold_space(week)) }
  peak
}

// Shows where each item's units came from and where they went.
fn stock_balance(plan: Plan) -> Text {
  var rows: List<List<Text>> = [["Item", "Opening", "Received", "Used", "Wasted", "Closing"]]
  for ledger in plan.ledgers {
    last = ledger.weeks.last() else panic("a plan has at least one week")
    rows.push([
      ledger.item.name,
      ledger.item.opening_units().with_commas(),
      ledger.weeks.sum(week => week.received).with_commas(),
      ledger.weeks.sum(week => week.used).with_commas(),
      ledger.weeks.sum(week => week.wasted).with_commas(),
      last.closing.with_commas(),
    ])
  }

  "Stock under the new plan, in units\n" + format_table(rows, text_columns: 1)
}

// What an item may be warned of, in the order that a week's warnings have.
type Trouble = short | below_safety_stock | over_limit

// Lists each week's trouble with the items and the cold room, and is empty if there's none.
fn warnings(site: Warehouse, plan: Plan) -> Text {
  var lines = ""
  for week in 0..site.weeks {
    when = "Week of {site.start_of(week)}"
    for trouble in Trouble.all {
      for ledger in plan.ledgers {
        state = trouble.describe(site, ledger, week) else continue
        lines.add("{when}: {printf.replace_control_chars(ledger.item.name)} is {state}.\n")
      }
    }

    overflow = plan.cold_space(week) - site.cold_room
    if overflow > 0 {
      lines.add("{when}: the cold room is over by {decimal(overflow, 3)} liters.\n")
    }
  }

  if lines.is_empty() { "" } else { "Warnings\n" + lines }
}

// Returns none if the item doesn't have this trouble in this week.
fn Trouble.describe(self, site: Warehouse, ledger: Ledger, week: Size) -> Text? {
  item = ledger.item
  unmet = item.demand[week] - ledger.weeks[week].used
  match self {
    :short => {
      if unmet == 0 { return none }
      "short by {unmet.with_commas()}, {shortage_cause(site.suppliers[item.supplier], week)}"
    }
    :below_safety_stock => {
      lacking = item.safety_stock - ledger.weeks[week].closing
      if lacking <= 0 or unmet > 0 { return none }
      "below its safety stock by {lacking.with_commas()}"
    }
    :over_limit => {
      cases = costs.cases_over(item, ledger.weeks[week])
      if cases == 0 { return none }
      "over its limit by {cases.with_noun("case", "cases")}"
    }
  }
}

// A Comparison has no shortage in a week when an order could arrive, so there's no other cause.
fn shortage_cause(supplier: Supplier, week: Size) -> Text {
  if week < supplier.lead_weeks { return "before any order can arrive" }
  "while {printf.replace_control_chars(supplier.name)} is closed"
}

// Writes a count of cents or milliliters with a decimal point. A total may not fit in a Decimal.
fn decimal(count: i128, places: Size) -> Text {
  sign = if count < 0 { "-" } else { "" }
  digits = count.abs().text().pad_start(places + 1, '0')
  whole = digits.first_bytes(digits.size - places).with_commas()
  if places == 0 { "{sign}{whole}" } else { "{sign}{whole}.{digits.last_bytes(places)}" }
}

// The first row is the heading, and the columns after the text are numbers.
fn format_table(rows: [List<Text>], text_columns: Size) -> Text {
  alignments = List.filled_by(rows[0].size, column => {
    if column < text_columns { unicode.Align.left } else { unicode.Align.right }
  })

  unicode.format_table(rows, alignments)
}
