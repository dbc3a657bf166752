# restock

restock tells a hospital warehouse's buyers what to order, and when. The warehouse pays a delivery
charge whenever a supplier's truck comes, so it's often cheaper to buy some things early and have them
share a truck. restock chooses the weeks in which each truck comes, while watching expiry dates,
suppliers' closures, the cold room and the space that each item has.

It prints an order calendar, and compares two plans. The *old plan* is that of the warehouse's old Python
module, legacy/reorder.py, which orders each item as it runs low. The *new plan* is restock's own. It
meets all the demand that the old one meets, and never costs more.

## Running it
You need Stet, Python 3.11 or later, and a C compiler. In this folder, these commands build the program,
describe a small warehouse, and plan four weeks of its orders:

```sh
stet build
cat > tmp/clinic.json <<'EOF'
{"first_day": "2027-01-11", "weeks": 4, "cold_room_liters": 20,
 "suppliers": [{"name": "Polar", "delivery_charge": 180}],
 "items": [
   {"name": "Gloves", "supplier": "Polar", "case_size": 100, "case_price": 62,
    "holding_per_case_week": 1, "demand": [100, 100, 100, 100]},
   {"name": "Insulin", "supplier": "Polar", "case_size": 25, "case_price": 410,
    "holding_per_case_week": 2.5, "cold_liters_per_case": 6, "shelf_life_weeks": 2,
    "demand": [25, 25, 25, 25]}]}
EOF
tmp/main tmp/clinic.json
```

The last command prints this whole report:

```text
Order calendar
Order on    Arrives     Supplier  Item     Cases  Early
2027-01-11  2027-01-11  Polar     Gloves       2      1
                                  Insulin      2      1
2027-01-25  2027-01-25  Polar     Gloves       2      1
                                  Insulin      2      1

Deliveries
Arrives     Supplier   Goods  Charge
2027-01-11  Polar     944.00  180.00
2027-01-25  Polar     944.00  180.00

Both plans
                        Old plan  New plan   Change
Trucks                         4         2       -2
Delivery charges          720.00    360.00  -360.00
Holding                     0.00      7.00    +7.00
Waste                       0.00      0.00     0.00
Total                     720.00    367.00  -353.00
Purchases               1,888.00  1,888.00     0.00
Units wasted                   0         0        0
Cold room peak, liters     6.000    12.000   +6.000

Stock under the new plan, in units
Item     Opening  Received  Used  Wasted  Closing
Gloves         0       400   400       0        0
Insulin        0       100   100       0        0
```

The old plan pays for a truck every week. The new one sends a truck every other week, which is as far
apart as the insulin allows, and saves 353.00.

- **Order calendar** lists the orders to place. "Early" is how many of the cases aren't needed until a
  later week.
- **Deliveries** lists every truck of the new plan, with the price of its goods and its charge.
- **Both plans** compares the costs. "Trucks" counts free ones too. "Total" is the delivery charges,
  holding and waste. "Purchases" is the price of a plan's new orders, and isn't part of its total.
- **Stock under the new plan** shows where each item's units come from and where they go.
- **Warnings** follow if an item runs out before an order can arrive or while its supplier is closed, if
  it ends a week below its safety stock or is over its limit, or if the cold room is overfull.

If a supplier delivers large orders free, the new plan may *top up* a truck. That means bringing forward
some or all of one item's next order, so that the truck is free and the total is lower.

For a larger example, run `tmp/main examples/hospital.json`, which prints
[examples/hospital.txt](examples/hospital.txt). The build also makes a folder, tmp/main.foreign, which
holds Python and the old module. If you move the program, keep that folder beside it.

### Exit codes
| Code | Meaning |
|-:|-|
| 0 | A plan was printed, even if it has warnings. |
| 1 | No plan was printed, because the old module failed or one of the checks on every run did. |
| 2 | The command line or the file is bad, or the file can't be read. A missing main.foreign also exits with 2, like bad input, so read the message. |
| 3 | The report couldn't be written in full. |
| 101 | The program crashed, as it does if the old module calls `sys.exit`. |
| 141 | The report went to a pipe that was closed. |

## The warehouse file
The file is JSON. [examples/hospital.json](examples/hospital.json) has every field but `closed`,
`free_delivery_from` and `max_cases`. Quantities are whole units, unless they're called cases. Money has
up to two decimal places, and liters up to three. A field is required if its last column is empty. A
`null` in any field is bad input, and the message names the field.

| Field | Meaning | If it's left out |
|-|-|-|
| `first_day` | The day the first week begins. Orders are placed, and trucks come, on this weekday. | |
| `weeks` | How many weeks to plan, up to 520. | |
| `cold_room_liters` | The cold space that all the items share. | |
| **`suppliers`** | Each has a `name`, and: | |
| `delivery_charge` | What one truck costs, unless it's free. | |
| `free_delivery_from` | A truck is free if its goods are worth at least this, at case prices and counting cases already on order. | Every truck is charged. |
| `closed` | Periods in which no new order arrives, such as `[{"from": "2027-12-24", "to": "2028-01-03"}]`. Both days are included. They may overlap, or lie outside the plan. | It never closes. |
| `lead_weeks` | Weeks from an order to its delivery. | 0 |
| **`items`** | Each has a `name`, its `supplier`'s name, and: | |
| `case_size`, `case_price` | The units in a case, and its price. | |
| `holding_per_case_week` | What it costs to keep a case for a week. | |
| `cold_liters_per_case` | The cold space that a case takes. | It isn't kept cold. |
| `max_cases` | The most cases that its space holds, from 1 to a billion. They're counted just after the week's trucks come, and an opened case counts. The old plan takes no notice of it. | It has no limit. |
| `shelf_life_weeks` | How long a delivery lasts, counting the week it comes. | It doesn't expire. |
| `safety_stock` | The least that a week should end with. | 0 |
| `stock` | The lots on hand. Each has `units`, and may have `expires`, its last good day. A lot without one lasts as long as a delivery in the first week. | None |
| `cases_on_order` | Cases that are already ordered, for each week from the first. | None |
| `demand` | The units needed in each of the weeks. | |

## How long it takes
A year for 5,000 items takes up to about 10 seconds, and ten years of 100 items up to about 30, unless
they're like the slowest ones here. Those are the worst of some 300 large warehouses that were drawn to
be hard. The old module takes about 4 seconds of each year's time.

| Warehouse | A year of 5,000 items | Ten years of 100 |
|-|-:|-:|
| Ordinary, as in test/large_plain.py | 6 s | 2 s |
| Free holding and trucks far apart, as in test/rare_trucks.py | 9 s | 6 s |
| The slowest of those, with safety stock for about half a year | 14 s | 17 s |
| The slowest of all, with a case of every item on order for every week | 15 s | 81 s |

That last one, whose unused cases pile up for seven years, also takes 1.3 GB.

## What the search may miss
The search doesn't promise the cheapest plan. On small one-supplier cases, compared with every choice
of weeks, it matched the cheapest whenever nothing expired, and at least 98 times in 100 when stock
did. Scarce cold space is divided among suppliers by a rule of thumb, which misses the cheapest plan
more often, so a larger room can give a dearer plan. A top-up uses one item, so two items that would make
a truck free only together may be missed.

Nor does it promise the fewest warnings. As long as the old module orders the fewest cases, an item whose
stock doesn't expire is over its limit only when demand and safety stock, or what's on hand and on order,
leave no choice. But a perishable item may be over just because of leftovers, which would have expired
in time if they'd come sooner. The search tries adding, dropping or moving one truck to avoid that. It
may miss other ways, such as changing two trucks, and it never puts a single item on an earlier truck
just so that it expires sooner.

## How sure it is
### What is proved
These hold for any warehouse and any orders. The proofs don't rule out a crash.
- *Reading.* Once the JSON is parsed, the warehouse has just the file's suppliers, items, lots,
  quantities, prices, limits and shelf lives. A lot is in date in just the weeks that it's good on all
  seven days, or if it has no date, until its item's shelf life has passed. A supplier is closed in just
  the weeks whose first day is in one of its periods. A parsed file is refused only if it repeats a
  name exactly, names an unknown supplier, has the wrong number of weeks, has a closure that ends
  before it starts, or reaches the end of the year 9999, and then it always is.
- *The stock projection.* For every item, opening stock plus receipts equals use, waste and closing
  stock, and receipts are whole cases. Demand is met oldest first, and never from expired stock. It
  goes unmet only when nothing in date is left. A lot is thrown out as soon as it isn't in date for a
  whole week, which may be up to six days before its last good day.
- *A plan's sums.* A supplier has one truck in each week in which it delivers, and its goods are the
  price of all its cases, new or already on order. It's free exactly when they reach the supplier's
  amount or the charge is zero, and is otherwise charged in full. Purchases are the price of the new
  orders. Holding and cold space are those of the fewest cases that hold each item, and each week's
  waste of an item is valued to the nearest cent. An item is over its limit exactly when it has more
  units than `max_cases` cases hold. It's over by the fewest cases that hold the rest.

### What is checked on every run
Nothing is proved of the old module or of the search, so each run checks their plans. If it finds one of
these rules broken, it prints no plan, and exits with 1. The checks themselves are proved: the two plans
behind a report keep these rules, for every item and week, and a new plan that keeps them is never
refused. src/rules.stet states all but the first.
- Both plans' stock figures are those of the proved projection.
- In both plans, no new order arrives within the lead time or while its supplier is closed, and an
  item runs short only in a week that no delivery could reach in date.
- The new plan meets all the demand that the old plan met, and keeps the safety stock that it kept.
- The new plan's charges, holding and waste add up to no more than the old plan's.
- The new plan orders no needless case: leaving out any one would cost some week demand or safety stock.
  It may still buy early to earn free delivery, let some of that expire, and buy again.
- The new plan overfills the cold room, or has an item over its limit, only in weeks when the old plan
  did, and by no more.
- An item that's over its limit holds no newly ordered case that could have waited for a later week. Nor
  does an overfull cold room, from any supplier.

That last check skips an item if the new plan never orders more of it for a week than the old plan does.
This only matters if someone changes the old module to buy ahead, since its orders may then be kept.

Several of these only compare the new plan with the old one. They don't show that a week which is over a
limit, or below safety stock, had to be.

### What is only tested
- The JSON is parsed with the right field names, defaults, ranges and decimal places, and every `null` is
  refused.
- A run stops if Python's projection differs from the proved one.
- The old module orders the fewest cases and keeps safety stock, through closures too. No run checks
  this, so a module that orders too much would make the saving look larger, and could leave items over
  their limits.
- The search finds a plan that passes the checks, and finds savings, even when some week has no cold
  space to spare.
- No top-up is left that would keep every rule and lower the total. Small warehouses are checked
  against every possible one.
- No limit warning is left that could be avoided, within the rules above, by adding, dropping or moving
  one of a supplier's trucks, with each bringing the fewest cases that last until the next. Small
  warehouses are checked against every such change.
- Every week in which an item ends below its safety stock has a warning, of that or of a shortage.
- The printed report matches the checked plan, and the exit codes are right. A separate model follows
  the printed calendar, and checks every figure, date and warning, both for full-size warehouses and
  for small, awkward ones.

## Changing it
[NOTES.md](NOTES.md) has the rules that must always hold. Before you commit, run `stet prove --thorough`
and `stet test --thorough --scripts`.

| For | Start at |
|-|-|
| The search, and the order of its passes | src/consolidate.stet |
| Choosing one supplier's weeks | src/search.stet |
| The checks on every run | src/comparison.stet |
| Tests of the whole command | src/main.tests, and src/reports/ for whole reports |
| Tests of the built program | The scripts in test/, which share the model in test/support/ |
