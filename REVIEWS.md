# Reviews

## 2027-01-09, of 24ef7b0
One bug, which gives a needless warning, and no wrong figure, crash or refused plan.

### What was tried
- 30,751 drawn warehouses of up to 24 weeks, with expiry, closures, free delivery, cases on order and
  tight limits and cold rooms together. All passed the checks in test/odd_sites.py.
- 14,273 one-supplier warehouses of up to 8 weeks, against every choice of trucks' weeks. Two were
  dearer, by 10 cents at most, and two had a warning that could be avoided.
- 2,949 one-supplier warehouses of 26 to 52 weeks, against adding, dropping or moving trucks one at a
  time. 16 could be 3 to 10% cheaper, and 24 had a warning that could be avoided.
- 25 large warehouses, with up to 5,000 items, 1,000 suppliers or 520 weeks. They took 1 to 33 s. The
  slowest took as long without its limits.
- Odd values of `max_cases`, nulls, a repeated field, control characters and wide letters in names, a
  file that's cut short or doubled, and a full disk. All were handled.

### Bug: an item is left over its limit, though moving one truck would keep it within

    {"first_day": "2027-01-11", "weeks": 6, "cold_room_liters": 0,
     "suppliers": [{"name": "S", "delivery_charge": 100}],
     "items": [{"name": "A", "supplier": "S", "case_size": 5, "case_price": 5,
                "holding_per_case_week": 1, "shelf_life_weeks": 3, "max_cases": 4,
                "demand": [12, 1, 8, 5, 10, 20]}]}

**The right answer** has no warning. Orders of 3, 3, 0, 0, 2 and 4 cases keep every rule and the limit,
with four trucks and a total of 412.00, against the old plan's 506.00. Entering them as
`cases_on_order` shows that. The ticket says that the item "stays within its limit in every week, even
if that takes more trucks". Nothing is on hand or on order, and every week's demand fits. NOTES.md
says that the plan moves its supplier's trucks in such a case, if it still costs no more than the old
one. README.md admits that the search "may miss it", but neither of those allows that.

**The program** orders 3, 0, 3, 0, 2 and 4 cases for 407.00, and prints "Week of 2027-02-15: A is over
its limit by 1 case."

It also happens when keeping the limit is cheaper. Change the file to 8 weeks, a charge of 300, a price
of 80, `"max_cases": 34`, `"safety_stock": 12`, `"cases_on_order": [0, 0, 0, 0, 13, 13, 13]` and
`"demand": [0, 0, 5, 5, 10, 20, 0, 0]`. The program orders 3, 0 and 4 cases for 2,572.00, and warns of
2027-02-22. Orders of 3 and 4 in the first two weeks cost 2,569.00, with no week over.

### For the owner to decide
These follow from gaps or rules that README.md or NOTES.md names. Each was seen with the file above,
changed as it says, and with no shelf life or limit unless one is given.

1. **Should the plan buy stock that's thrown away, to earn free delivery?** Take demand of 0, 8 and 0,
   safety stock of 10 and a shelf life of 2. It buys 4 cases and wastes 2 units. With free delivery from
   20, it buys 6 cases and wastes 12 units, still on two trucks, and the total falls from 209.00 to
   121.00. No one case could be left out, and NOTES.md lets it buy more for a lower total. But rule 10
   there also says that "nothing is bought just to earn free delivery", and these two cases are.
2. **Should a week below safety stock get a warning?** With a lead time of 2, 10 units on hand, safety
   stock of 10 and demand of 5, 5 and 5, the shelf is empty after the second week. The report doesn't
   mention it. It's as silent when a closure outlasts an item's shelf life and demand is still met.
3. **Should a lot meet demand in the week that it expires?** With a lead time of 1, demand of 10 and 10,
   and 100 units that are good until 2027-01-16, the sixth day, all 100 are waste. The first week is
   reported "short by 10", which could prompt a needless emergency order.
4. **Should one item come on an earlier truck to keep its limit?** This is NOTES.md's open question. A
   has demand of 0, 5, 8 and 10, safety stock of 5, a shelf life of 3 and a limit of 3. B has demand of 5,
   0, 8 and 20. A is over in the last week, at 309.00. Ordering 3, 0, 1 and 2 of it, on the same trucks,
   clears that for 312.00.
5. **How much of the saving may go on clearing a warning?** Today all of it may, and the report doesn't
   say so. A has demand of 0, 2, 2 and 8, a shelf life of 3 and a limit of 2. B has demand of 0, 5, 5 and
   5. A's first case comes a week before it's needed, so that its last unit expires in time. The total
   is 208.00, against 110.00 with a limit of 3.
6. **Should two items top up a truck together?** Limits make that matter more. Delivery is free from 20.
   A and B each have demand of 5 and 10 and a limit of 2. C has demand of 0 and 20 and a shelf life of 1.
   The total is 100.00. Bringing forward one case each of A and B would make it 2.00.

## 2027-01-09, a second review, of e347625
Two bugs: buying early can overfill the cold room, and a long plan can take minutes. There was no wrong
figure, crash or refused plan. The code is the same as in the first review, so its findings still stand.

### What was tried
- 4,024 drawn warehouses of up to 26 weeks and four suppliers, changing one thing at a time: six sizes of
  cold room, adding free delivery, and adding limits that the plan already kept. Every report passed the
  checks in test/replay.py. Free delivery never made a plan dearer, and those limits did twice, by 0.2%
  or so. A larger cold room did in 63 runs (question 1).
- 10,823 small warehouses with a cold room just too small for the old plan. 126 showed the first bug.
  Four runs with 200 or 5,000 items didn't.
- About 45 large warehouses: slow movers, little or no holding cost, up to 500 lots of an item, and 1 to
  5,000 suppliers. A year for 5,000 items with limits took 3 to 57 s, and two years took up to 125 s.
- Starting it through a link, from another folder, with no environment, and with stray Python files and
  settings about. Reading from a pipe or a link, with a byte order mark, CRLF or UTF-16, and with odd
  numbers and dates. All were handled, though without main.foreign it exits with 2, as for bad input.

### Bug: a case that's bought early overfills the cold room

    {"first_day": "2027-01-11", "weeks": 4, "cold_room_liters": 3,
     "suppliers": [{"name": "S", "delivery_charge": 100}],
     "items": [{"name": "A", "supplier": "S", "case_size": 5, "case_price": 5,
                "holding_per_case_week": 1, "cold_liters_per_case": 1, "shelf_life_weeks": 2,
                "demand": [3, 10, 15, 5]}]}

**The right answer** fits the room. Orders of 3, 0, 3 and 1 cases keep every rule, for 306.00 against the
old plan's 404.00. Adding `"max_cases": 3` makes the program print that plan, with no warning. Rule 5 in
NOTES.md says that "buying early never overfills the cold room".

**The program** orders 3, 0, 4 and 0 cases for 207.00, and prints "Week of 2027-01-25: the cold room is
over by 1.000 liters." Its own calendar marks one of that week's four cases as early. The room is empty
before that truck comes, so the early case is the only reason that it's over.

The old plan is over in that week too, and rule 5 goes on to say that such a week "may stay so". But the
old plan is over because of leftovers, which the new plan doesn't have. A buyer who follows the calendar
gets a case with nowhere cold to put it, just to save a truck. Rule 11 forbids that for an item's limit.

### Bug: ten years of 100 items take six and a half minutes
This Python prints the file:

    import json
    print(json.dumps({"first_day": "2027-01-11", "weeks": 520, "cold_room_liters": 30000,
      "suppliers": [{"name": f"S{s}", "delivery_charge": 300, "free_delivery_from": 50000}
                    for s in range(20)],
      "items": [{"name": f"I{i}", "supplier": f"S{i % 20}", "case_size": 3, "case_price": 20,
                 "holding_per_case_week": 0, "cold_liters_per_case": 1, "shelf_life_weeks": 260,
                 "demand": [1 + i % 7] * 520} for i in range(100)]}))

**The right answer** comes in seconds. README.md gives "about 30 seconds" for ten years of 100 slow-moving
items whose trucks are far apart.

**The program** took 390 s on an idle machine, and printed nothing until the end. It took 198 s with a
holding cost of 0.01, and 112 s with no free delivery. Few buyers will plan so far ahead, but the same shape
nears a minute for the ticket's year of 5,000 items. That took 46 s with 52 weeks, 300 suppliers, free
delivery from 20,000, a shelf life of 40, a limit of 100 and a room of 200,000 liters.

### For the owner to decide
1. **Should free delivery have a say in who gets the cold room?** README.md says that scarce space is
   divided by a rule of thumb. It can go to a small saving and block a top-up that's worth ten times as
   much, so a larger room can give a far dearer plan. This file's total is 65.00. With a room of 7 liters
   it's 338.00, though the first plan still fits: A takes the space to save 30, and T's charge of 300 is
   paid.

       {"first_day": "2027-01-11", "weeks": 3, "cold_room_liters": 6,
        "suppliers": [{"name": "S", "delivery_charge": 30},
                      {"name": "T", "delivery_charge": 300, "free_delivery_from": 10}],
        "items": [{"name": "A", "supplier": "S", "case_size": 1, "case_price": 5,
                   "holding_per_case_week": 1, "cold_liters_per_case": 1, "demand": [1, 4, 2]},
                  {"name": "B", "supplier": "T", "case_size": 1, "case_price": 5,
                   "holding_per_case_week": 1, "cold_liters_per_case": 1, "demand": [0, 1, 3]}]}

2. **Should `null` be refused for a shelf life or an expiry date, as it is for `max_cases`?** An export
   may write it for a date that isn't known. It's read as a missing field, with no warning. In
   examples/hospital.json, a null date on the 30 units of saline that expire on 2027-01-13 makes them good
   for 52 weeks, so they count toward demand.
