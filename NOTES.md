# Notes

## Open questions
None.

## What must always hold
1. No demand that the old plan met goes unmet, for any item in any week.
2. Expired stock never counts toward demand.
3. For every item, opening stock plus receipts equals use, waste and closing stock.
4. Orders come in whole cases. In both plans, no new order arrives sooner than its supplier can
   deliver, or while it's closed.
5. Buying early never overfills the cold room. A week that the old plan overfills, as it may to
   cover a closure, may stay so, by no more. It then holds no newly ordered cold case, from any
   supplier, that a later truck could bring.
6. The new plan never costs more than the old one.
7. The saving never comes out of safety stock.
8. In both plans, an item runs short only in a week that no delivery could reach in date. A shortage
   that the old module could have avoided is a fault, and no plan is printed.
9. A truck is free exactly when its goods reach its supplier's amount, or its charge is zero.
10. No order is padded: leaving out any one case in the calendar would cost some week demand or
    safety stock.
11. Buying early to save money never takes an item over its limit. A week in which the old plan has
    it over may stay so, by no more, and then holds no case that a later truck could bring.
12. An item is warned of as over its limit in exactly the weeks when the new plan has it over.
13. Every week that an item ends below its safety stock has a warning, of that or of a shortage.
14. No limit warning remains that changing one truck would avoid. That is, adding, dropping or moving
    any one of a supplier's trucks, with each bringing the fewest cases that last until the next, doesn't
    give fewer such warnings while keeping every other rule.

## Other rules that a user would notice
- Demand and safety stock come before an item's limit. If one week's needs, or a closure's, take more
  cases than its space holds, they're still ordered, and the week gets a warning.
- The new plan may spend its whole saving on trucks' weeks that leave items over their limits less
  often, supplier by supplier in the file's order. It doesn't pay just to make such a week less far
  over, and no single item takes an earlier truck just to expire sooner.
- In rules 5 and 11, a later truck is one in any open week after the week that's over, whether or not
  the plan has one then.
- Rule 14 holds whether or not a truck that only brings cases on order is counted. Of the changes that
  would do, a supplier gets the one that leaves fewest warnings, and then the cheapest.
- Scarce cold space is divided by a rule of thumb, so a larger room can give a dearer plan.
- The old module's way of ordering is right. In each week when an order can arrive, an item gets the
  fewest cases that meet demand and safety stock until the next such week, or for as long as that
  delivery lasts, if that's shorter. It makes no effort to earn free delivery.
- In a closed week that no delivery would last to, the new plan still meets as much demand, and keeps
  as much safety stock, as the old plan did from the stock on hand and on order.
- A supplier is closed for a week's truck only if it's closed on the day that the week begins. Orders
  may still be placed then, and lead times don't change.
- A week's warnings are its shortages, its items below safety stock, its items over their limits, and
  then the cold room. Items are in the file's order. One that's short gets no line for safety stock.
- A shortage within the lead time is reported as "before any order can arrive", even if the supplier
  is closed too. A later one is reported as "while" the supplier "is closed".
- The new plan never leaves a charged truck that could be made free by bringing forward some or all
  of one item's next order, if that would keep every rule above and lower the total.
- A top-up uses one item. One that would leave some other case unneeded breaks rule 10, so it needn't
  be made.
- The new plan may waste more, or buy more, if its total is lower and no order is padded. That includes
  choosing weeks that earn free delivery.
- Oldest means first to expire. A lot with no date counts as fresh on the first day.
- In each week, expired stock is thrown out, then trucks come, and then demand is met.
- A lot meets no demand in a week that it doesn't last through, and is that week's waste.
- Unmet demand is lost, and isn't carried into the next week.
- Cold space and an item's limit are measured just after the trucks come, and holding is charged on a
  week's closing stock. For all three, an item's units are rounded up to whole cases.
- An item's waste is priced by the unit, at its purchase price, and rounded to the nearest cent each
  week.
- Cases already on order are never moved, and aren't in the calendar. They come even on a closed day.
  Their trucks are charged as usual in both plans, and new orders may share them on an open day.
  They count toward a truck's goods, but not toward purchases. Their shelf life starts when they
  arrive.
- A free truck still counts as a truck.
- Purchases aren't in a plan's total, apart from what's wasted.
- Nothing after the last week is counted, so closing stock isn't waste even if it's about to expire,
  and the last trucks bring nothing for later weeks. Plan further ahead than you mean to order.
- A supplier keeps its old orders unless new ones are strictly cheaper, or leave its items over their
  limits in fewer weeks.
- Unknown fields, repeated names and a closure that ends before it starts are refused. So are numbers
  that could overflow: over a billion units, a million units in a case, cases on order in a week or
  weeks of shelf life, 520 weeks of lead time, 10 million in money, 10,000 liters in a case or a
  billion in the room.
