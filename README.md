# restock

Times a hospital warehouse's orders around shared delivery charges and shelf life. The old Python
module, legacy/reorder.py, orders each item as it runs low. restock keeps that module's stock
projection, and chooses the weeks in which each supplier's truck comes, buying some things early
while watching expiry dates and cold room space.

Building it takes Stet, Python 3.11 or later, and a C compiler. Keep main.foreign, which is built
beside the program, in the same folder.

    stet build
    tmp/main examples/hospital.json

That prints [examples/hospital.txt](examples/hospital.txt): an order calendar, both plans' costs,
and each item's stock balance. In the calendar, "Early" is how many of the cases aren't needed until
a later week. Warnings follow if an item runs out before an order can arrive, or the cold room is
overfull even so.

                            Old plan  New plan     Change
    Trucks                        15         6         -9
    Delivery charges        2,280.00    960.00  -1,320.00
    Holding                   128.40    392.30    +263.90
    Waste                      78.75     78.75       0.00
    Total                   2,487.15  1,431.05  -1,056.10

A year for 5,000 items from 60 suppliers takes about 8 seconds. The exit code is 0 for a plan, even
with warnings, 1 if the old module failed or a check below did, 2 for bad input, and 3 if output was
lost.

## The warehouse file
[examples/hospital.json](examples/hospital.json) has every field. Quantities are whole units, unless
they're called cases. Money has up to two decimal places, and liters up to three.

| Field | Meaning | If it's left out |
|-|-|-|
| `first_day` | The day the first week begins. Orders are placed, and trucks come, on this weekday. | |
| `weeks` | How many weeks to plan, up to 520. | |
| `cold_room_liters` | The cold space that all the items share. | |
| **`suppliers`** | Each has a `name`, and: | |
| `delivery_charge` | What one truck costs, whatever it brings. | |
| `lead_weeks` | Weeks from an order to its delivery. | 0 |
| **`items`** | Each has a `name`, its `supplier`'s name, and: | |
| `case_size`, `case_price` | The units in a case, and its price. | |
| `holding_per_case_week` | What it costs to keep a case for a week. | |
| `cold_liters_per_case` | The cold space that a case takes. | It isn't kept cold. |
| `shelf_life_weeks` | How long a delivery lasts, counting the week it comes. | It doesn't expire. |
| `safety_stock` | The least that a week should end with. | 0 |
| `stock` | The lots on hand. Each has `units`, and may have `expires`, its last good day. | None |
| `cases_on_order` | Cases that are already ordered, for each week from the first. | None |
| `demand` | The units needed in each of the weeks. | |

## How sure it is
**Proved** of the stock projection, for any orders:
- For every item, opening stock plus receipts equals use, waste and closing stock.
- Receipts are whole cases.
- A week's demand is met from all the stock that's in date, oldest first, and never from expired
  stock. A lot in the file is in date for a week only if it's good on all seven days.

**Checked on every run.** Nothing is printed unless these hold, and it's proved that the report's
plans can't skip the checks. The checks themselves, and the sums of money and space, are only tested.
- Python's projection of both plans equals the proved one.
- The old plan respects lead times, and meets all demand once the supplier can deliver.
- No demand that the old plan met goes unmet, for any item in any week.
- The new plan keeps the safety stock that the old one kept, and respects lead times.
- It overfills the cold room only in weeks when the old plan did, and by no more.
- Its charges, holding and waste add up to no more than the old plan's.

**Only tested:** the rest of reading the file, the old module's ordering rule, the printed report,
and the search. test/replay.py follows printed calendars at full size with a separate model.

The search doesn't promise the cheapest plan. On small one-supplier cases, compared with every choice
of weeks, it matched the cheapest whenever nothing expired, and at least 98 times in 100 when stock
did. Scarce cold space is divided among suppliers by a rule of thumb.
