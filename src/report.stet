// Lays out plans for people to read.
import unicode
import ./ledger { Ledger }
import ./plan { Plan, Truck }
import ./warehouse { Warehouse }

// Lists the new orders by the day on which they have to be placed.
pub fn calendar(site: Warehouse, plan: Plan) -> Text {
  var loads = Map<Truck, List<List<Text>>>()
  for ledger in plan.ledgers {
    for week, cases in ledger.orders {
      if cases == 0 { continue }
      line: List<Text> = [
        ledger.item.name,
        cases.with_commas(),
        cases_early(ledger, week).with_commas(),
      ]
      loads.get_or_insert(Truck { supplier: ledger.item.supplier, week }, []).push(line)
    }
  }

  if loads.is_empty() { return "Order calendar\nNothing has to be ordered.\n" }

  var rows: List<List<Text>> = [["Order on", "Arrives", "Supplier", "Item", "Cases", "Early"]]
  for truck in loads.keys().sorted_by(truck => (order_week(site, truck), truck.supplier)) {
    heading: List<Text> = [
      "{site.start_of(order_week(site, truck))}",
      "{site.start_of(truck.week)}",
      site.suppliers[truck.supplier].name,
    ]

    for at, line in loads[truck] {
      rows.push(if at == 0 { heading + line } else { ["", "", ""] + line })
    }
  }

  "Order calendar\n" + format_table(rows, text_columns: 4)
}

fn order_week(site: Warehouse, truck: Truck) -> Size {
  truck.week - site.suppliers[truck.supplier].lead_weeks
}

// Returns how many of a week's new cases aren't needed until a later week.
fn cases_early(ledger: Ledger, week: Size) -> Size {
  spare_units = max(ledger.weeks[week].closing - ledger.item.safety_stock, 0)
  min(ledger.orders[week], spare_units / ledger.item.case_size)
}

// Shows where each item's units came from and where they went.
pub fn stock_balance(plan: Plan) -> Text {
  var rows: List<List<Text>> = [["Item", "Opening", "Received", "Used", "Wasted", "Closing"]]
  for ledger in plan.ledgers {
    last = ledger.weeks.last() else panic("a plan has at least one week")
    rows.push([
      ledger.item.name,
      ledger.item.opening_units().with_commas(),
      ledger.weeks.sum(week => week.received).with_commas(),
      ledger.weeks.sum(week => week.used).with_commas(),
      ledger.weeks.sum(week => week.wasted).with_commas(),
      last.closing.with_commas(),
    ])
  }

  "Stock, in units\n" + format_table(rows, text_columns: 1)
}

// The first row is the heading, and the columns after the text are numbers.
fn format_table(rows: [List<Text>], text_columns: Size) -> Text {
  alignments = List.filled_by(rows[0].size, column => {
    if column < text_columns { unicode.Align.left } else { unicode.Align.right }
  })

  unicode.format_table(rows, alignments)
}
