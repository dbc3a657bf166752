# Reviews

## 2027-01-09, of 24ef7b0
One bug, which gives a needless warning, and no wrong figure, crash or refused plan.

### What was tried
- 30,751 drawn warehouses of up to 24 weeks, with expiry, closures, free delivery, cases on order and
  tight limits and cold rooms together. All passed the checks in test/odd_sites.py.
- 14,273 one-supplier warehouses of up to 8 weeks, against every choice of trucks' weeks. Two were
  dearer, by 10 cents at most, and two had a warning that could be avoided.
- 2,949 one-supplier warehouses of 26 to 52 weeks, against adding, dropping or moving trucks one at a
  time. 16 could be 3 to 10% cheaper, and 24 had a warning that could be avoided.
- 25 large warehouses, with up to 5,000 items, 1,000 suppliers or 520 weeks. They took 1 to 33 s. The
  slowest took as long without its limits.
- Odd values of `max_cases`, nulls, a repeated field, control characters and wide letters in names, a
  file that's cut short or doubled, and a full disk. All were handled.

### Bug: an item is left over its limit, though moving one truck would keep it within

    {"first_day": "2027-01-11", "weeks": 6, "cold_room_liters": 0,
     "suppliers": [{"name": "S", "delivery_charge": 100}],
     "items": [{"name": "A", "supplier": "S", "case_size": 5, "case_price": 5,
                "holding_per_case_week": 1, "shelf_life_weeks": 3, "max_cases": 4,
                "demand": [12, 1, 8, 5, 10, 20]}]}

**The right answer** has no warning. Orders of 3, 3, 0, 0, 2 and 4 cases keep every rule and the limit,
with four trucks and a total of 412.00, against the old plan's 506.00. Entering them as
`cases_on_order` shows that. The ticket says that the item "stays within its limit in every week, even
if that takes more trucks". Nothing is on hand or on order, and every week's demand fits. NOTES.md
says that the plan moves its supplier's trucks in such a case, if it still costs no more than the old
one. README.md admits that the search "may miss it", but neither of those allows that.

**The program** orders 3, 0, 3, 0, 2 and 4 cases for 407.00, and prints "Week of 2027-02-15: A is over
its limit by 1 case."

It also happens when keeping the limit is cheaper. Change the file to 8 weeks, a charge of 300, a price
of 80, `"max_cases": 34`, `"safety_stock": 12`, `"cases_on_order": [0, 0, 0, 0, 13, 13, 13]` and
`"demand": [0, 0, 5, 5, 10, 20, 0, 0]`. The program orders 3, 0 and 4 cases for 2,572.00, and warns of
2027-02-22. Orders of 3 and 4 in the first two weeks cost 2,569.00, with no week over.

### For the owner to decide
These follow from gaps or rules that README.md or NOTES.md names. Each was seen with the file above,
changed as it says, and with no shelf life or limit unless one is given.

1. **Should the plan buy stock that's thrown away, to earn free delivery?** Take demand of 0, 8 and 0,
   safety stock of 10 and a shelf life of 2. It buys 4 cases and wastes 2 units. With free delivery from
   20, it buys 6 cases and wastes 12 units, still on two trucks, and the total falls from 209.00 to
   121.00. No one case could be left out, and NOTES.md lets it buy more for a lower total. But rule 10
   there also says that "nothing is bought just to earn free delivery", and these two cases are.
2. **Should a week below safety stock get a warning?** With a lead time of 2, 10 units on hand, safety
   stock of 10 and demand of 5, 5 and 5, the shelf is empty after the second week. The report doesn't
   mention it. It's as silent when a closure outlasts an item's shelf life and demand is still met.
3. **Should a lot meet demand in the week that it expires?** With a lead time of 1, demand of 10 and 10,
   and 100 units that are good until 2027-01-16, the sixth day, all 100 are waste. The first week is
   reported "short by 10", which could prompt a needless emergency order.
4. **Should one item come on an earlier truck to keep its limit?** This is NOTES.md's open question. A
   has demand of 0, 5, 8 and 10, safety stock of 5, a shelf life of 3 and a limit of 3. B has demand of 5,
   0, 8 and 20. A is over in the last week, at 309.00. Ordering 3, 0, 1 and 2 of it, on the same trucks,
   clears that for 312.00.
5. **How much of the saving may go on clearing a warning?** Today all of it may, and the report doesn't
   say so. A has demand of 0, 2, 2 and 8, a shelf life of 3 and a limit of 2. B has demand of 0, 5, 5 and
   5. A's first case comes a week before it's needed, so that its last unit expires in time. The total
   is 208.00, against 110.00 with a limit of 3.
6. **Should two items top up a truck together?** Limits make that matter more. Delivery is free from 20.
   A and B each have demand of 5 and 10 and a limit of 2. C has demand of 0 and 20 and a shelf life of 1.
   The total is 100.00. Bringing forward one case each of A and B would make it 2.00.
