# Notes

## Open questions
None.

## What must always hold
1. For every item and week, the new plan meets all the demand that the old plan met, and keeps as much
   of the safety stock. That includes a closed week that only stock on hand or on order lasts to.
2. Expired stock never counts toward demand.
3. For every item, opening stock plus receipts equals use, waste and closing stock.
4. Orders come in whole cases. In both plans, no new order arrives sooner than its supplier can
   deliver, or while it's closed.
5. In both plans, an item runs short only in a week that no delivery could reach in date. A shortage
   that the old module could have avoided is a fault, and no plan is printed.
6. Buying early never overfills the cold room or takes an item over its limit. A week that's over in
   the old plan may stay so, by no more. The space that's over then holds no newly ordered case, from
   any supplier, that a truck in a later open week could bring, whether or not the plan has one then.
7. The new plan never costs more than the old one.
8. A truck is free exactly when its goods reach its supplier's amount, or its charge is zero.
9. No order is padded: leaving out any one case in the calendar would cost some week demand or safety
   stock.
10. An item is warned of as over its limit in exactly the weeks when the new plan has it over. Every
    week that it ends below its safety stock has a warning, of that or of a shortage.
11. No limit warning remains that changing one truck would avoid. That is, adding, dropping or moving
    any one of a supplier's trucks, with each bringing the fewest cases that last until the next, doesn't
    give fewer such warnings while keeping every other rule. This holds whether or not a truck that only
    brings cases on order is counted.

## Other rules that a user would notice
**Ordering**
- In each week when an order can arrive, the old plan gives an item the fewest cases that meet demand
  and safety stock until the next such week, or for as long as that delivery lasts, if that's shorter.
  It makes no effort to earn free delivery.
- A supplier keeps its old orders unless new ones are strictly cheaper, or leave its items over their
  limits in fewer weeks. Cheaper orders may waste more, or buy more.
- The new plan may spend its whole saving on having items over their limits in fewer weeks, supplier by
  supplier in the file's order. Of the changes of one truck that would do, a supplier gets the one that
  leaves fewest warnings, and then the cheapest. It doesn't pay just to make a week less far over.
- Demand and safety stock come before an item's limit and the cold room. If one week's needs, or a
  closure's, take more space than there is, they're still ordered, and the week gets a warning.
- Orders may be placed while a supplier is closed, and a closure doesn't lengthen a lead time.
- Cases already on order are never moved, and aren't in the calendar. They come even on a closed day,
  and their shelf life starts when they arrive. Their trucks are charged as usual in both plans, and new
  orders may share them on an open day.

**Stock and costs**
- In each week, expired stock is thrown out, then trucks come, and then demand is met from the oldest
  stock, which is the first to expire. Unmet demand is lost, and isn't carried into the next week.
- Cold space is measured just after the trucks come, and holding is charged on a week's closing stock.
- An item's waste is priced by the unit, at its purchase price.
- Nothing after the last week is counted, so closing stock isn't waste even if it's about to expire,
  and the last trucks bring nothing for later weeks. Plan further ahead than you mean to order.

**Warnings and refusals**
- A week's warnings are its shortages, its items below safety stock, its items over their limits, and
  then the cold room. Items are in the file's order. One that's short gets no line for safety stock.
- A shortage within the lead time is reported as "before any order can arrive", even if the supplier
  is closed too. A later one is reported as "while" the supplier "is closed".
- Unknown fields are refused. So are numbers that could overflow: over a billion units, a million units
  in a case, cases on order in a week or weeks of shelf life, 520 weeks of lead time, 10 million in
  money, 10,000 liters in a case or a billion in the room.
