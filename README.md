# restock

Times a hospital warehouse's orders around shared delivery charges and shelf life. The old Python
module, legacy/reorder.py, orders each item as it runs low. restock keeps that module's stock
projection, and chooses the weeks in which each supplier's truck comes, buying some things early
while watching expiry dates, cold room space and each item's own shelf space. Both plans work around
suppliers' closures. The new one also tops up trucks from later orders, where that earns free
delivery and lowers the total.

Building it takes Stet, Python 3.11 or later, and a C compiler. Keep main.foreign, which is built
beside the program, in the same folder.

    stet build
    tmp/main examples/hospital.json

That prints [examples/hospital.txt](examples/hospital.txt): an order calendar, each truck's goods
and charge, both plans' costs, and each item's stock balance. In the calendar, "Early" is how many of
the cases aren't needed until a later week. "Purchases" is the price of a plan's new orders, and
isn't part of its total. Warnings follow if an item runs out before an order can arrive or while its
supplier is closed, if it ends a week below its safety stock or is over its limit, or if the cold room
is overfull.

                             Old plan   New plan     Change
    Trucks                         15          6         -9
    Delivery charges         2,280.00     960.00  -1,320.00
    Holding                    128.40     392.30    +263.90
    Waste                       78.75      78.75       0.00
    Total                    2,487.15   1,431.05  -1,056.10
    Purchases               21,245.50  21,245.50       0.00

A year for 5,000 items takes up to about 10 seconds, and ten years of 100 items up to about 30, unless
they're like the slowest ones here. Those are the worst of some 300 large warehouses that were drawn to
be hard. The old module takes about 4 seconds of each year's time.

| Warehouse | A year of 5,000 items | Ten years of 100 |
|-|-:|-:|
| Ordinary, as in test/replay.py | 6 s | 2 s |
| Free holding and trucks far apart, as in test/rare_trucks.py | 9 s | 6 s |
| The slowest of those, with safety stock for about half a year | 14 s | 17 s |
| The slowest of all, with a case of every item on order for every week | 15 s | 81 s |

That last one, whose unused cases pile up for seven years, also takes 1.3 GB.

The exit code is 0 for a plan, even with warnings, 1 if the old module failed or a check below did,
2 for bad input, and 3 if output was lost, or 141 if a pipe was closed. It's 101 for a crash, as when
the old module calls `sys.exit`.

## The warehouse file
[examples/hospital.json](examples/hospital.json) has every field but `closed`, `free_delivery_from`
and `max_cases`. Quantities are whole units, unless they're called cases. Money has up to two decimal
places, and liters up to three. A `null` in any field is bad input, and the message names the field.

| Field | Meaning | If it's left out |
|-|-|-|
| `first_day` | The day the first week begins. Orders are placed, and trucks come, on this weekday. | |
| `weeks` | How many weeks to plan, up to 520. | |
| `cold_room_liters` | The cold space that all the items share. | |
| **`suppliers`** | Each has a `name`, and: | |
| `delivery_charge` | What one truck costs, unless it's free. | |
| `free_delivery_from` | A truck is free if its goods are worth at least this, at case prices and counting cases already on order. | Every truck is charged. |
| `closed` | Periods in which no new order arrives, such as `[{"from": "2027-12-24", "to": "2028-01-03"}]`. Both days are included. They may overlap, or lie outside the plan. | It never closes. |
| `lead_weeks` | Weeks from an order to its delivery. | 0 |
| **`items`** | Each has a `name`, its `supplier`'s name, and: | |
| `case_size`, `case_price` | The units in a case, and its price. | |
| `holding_per_case_week` | What it costs to keep a case for a week. | |
| `cold_liters_per_case` | The cold space that a case takes. | It isn't kept cold. |
| `max_cases` | The most cases that its space holds, from 1 to a billion. They're counted just after the week's trucks come, and an opened case counts. The old plan takes no notice of it. | It has no limit. |
| `shelf_life_weeks` | How long a delivery lasts, counting the week it comes. | It doesn't expire. |
| `safety_stock` | The least that a week should end with. | 0 |
| `stock` | The lots on hand. Each has `units`, and may have `expires`, its last good day. A lot without one lasts as long as a delivery in the first week. | None |
| `cases_on_order` | Cases that are already ordered, for each week from the first. | None |
| `demand` | The units needed in each of the weeks. | |

## How sure it is
**Proved,** for any warehouse and any orders. The proofs don't rule out a crash.
- *Reading.* Once the JSON is parsed, the warehouse has just the file's suppliers, items, lots,
  quantities, prices, limits and shelf lives. A lot is in date in just the weeks that it's good on all
  seven days, or if it has no date, until its item's shelf life has passed. A supplier is closed in just
  the weeks whose first day is in one of its periods. A parsed file is refused only if it repeats a
  name exactly, names an unknown supplier, has the wrong number of weeks, has a closure that ends
  before it starts, or reaches the end of the year 9999, and then it always is.
- *The stock projection.* For every item, opening stock plus receipts equals use, waste and closing
  stock, and receipts are whole cases. Demand is met oldest first, and never from expired stock. It
  goes unmet only when nothing in date is left. A lot is thrown out as soon as it isn't in date for a
  whole week, which may be up to six days before its last good day.
- *A plan's sums.* A supplier has one truck in each week in which it delivers, and its goods are the
  price of all its cases, new or already on order. It's free exactly when they reach the supplier's
  amount or the charge is zero, and is otherwise charged in full. Purchases are the price of the new
  orders. Holding and cold space are those of the fewest cases that hold each item, and each week's
  waste of an item is valued to the nearest cent. An item is over its limit exactly when it has more
  units than `max_cases` cases hold. It's over by the fewest cases that hold the rest.

**Checked on every run,** since nothing is proved of Python or of the search. A run that finds one of
these rules broken prints no plan, and exits with 1. It's proved that the two plans behind a report
keep the rules, for every item and week, and that the comparison never refuses a new plan that does.
src/rules.stet states all but the first.
- Both plans' stock figures are those of the proved projection.
- In both plans, no new order arrives within the lead time or while its supplier is closed, and an
  item runs short only in a week that no delivery could reach in date.
- No demand that the old plan met goes unmet.
- The new plan keeps the safety stock that the old one kept.
- It overfills the cold room only in weeks when the old plan did, and by no more.
- It has an item over its limit only in weeks when the old plan did, and by no more.
- An item that's over its limit holds no newly ordered case that could have waited for a later week, and
  nor does an overfull cold room, from any supplier. An item is exempt from both if no week brings more
  of it than in the old plan.
- The new plan's charges, holding and waste add up to no more than the old plan's.
- None of its orders is padded: leaving out any one case would cost some week demand or safety stock.
  It may still buy early to earn free delivery, let some of that expire, and buy again.

Several of these only compare the new plan with the old one. They don't show that a week which is over a
limit, or below safety stock, had to be.

**Only tested:**
- Parsing the JSON, with its field names, defaults, allowed ranges and decimal places, and that it
  refuses every `null`.
- That a run stops if Python's projection differs from the proved one.
- That the old module orders the fewest cases and keeps safety stock, through closures too. No run
  checks this, so a module that orders too much would make the saving look larger, and could leave
  items over their limits.
- That the search finds a plan that passes the checks, and saves anything, even when some week has
  no cold space to spare.
- That no top-up is left which would keep every rule and lower the total. Small warehouses are
  checked against every possible one.
- That adding, dropping or moving any one of a supplier's trucks, with each bringing the fewest cases that
  last until the next, wouldn't give fewer limit warnings while keeping every rule and costing no more
  than the old plan. Small warehouses are checked against every such change.
- That every week in which an item ends below its safety stock has a warning, of that or of a shortage.
- The way from a checked plan to the printed report, and the exit codes. A separate model follows
  the printed calendar, and checks every figure, date and warning. test/replay.py,
  test/large_terms.py and test/large_limits.py do that at full size, and test/odd_sites.py for small,
  awkward warehouses.

The search doesn't promise the cheapest plan. On small one-supplier cases, compared with every choice
of weeks, it matched the cheapest whenever nothing expired, and at least 98 times in 100 when stock
did. Scarce cold space is divided among suppliers by a rule of thumb, which misses the cheapest plan
more often, so a larger room can give a dearer plan. A top-up uses one item, so two that would make a
truck free only together may be missed.

As long as the old module orders the fewest cases, an item whose stock doesn't expire is over its limit
only when demand and safety stock, or what's on hand and on order, leave no choice. A perishable item
may be over just because of leftovers, which would have expired in time if they'd come sooner. The
plan leaves no such warning that changing one truck, as above, would avoid. Other ways to avoid one may
be missed, such as changing two trucks. No single item takes an earlier truck just to expire sooner.
