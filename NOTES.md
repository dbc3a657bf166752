# Notes

## Open questions
- **The old Python module wasn't supplied.** legacy/reorder.py is written from SPEC.md's description
  of it. It takes "runs low" to mean that a week would end below the item's safety stock, and then
  orders the fewest cases that prevent that. Does the real one order larger amounts? If so, its plan
  has fewer trucks than the one that's shown as old, and the saving is overstated.
- **Can the real module run short when an order could have arrived?** It's taken that it can't, so
  such a plan is refused as a fault, and nothing is printed. If it can, rules 6 and 8 conflict, since
  meeting more demand may cost more, and one of them has to give. It may dip into safety stock.
- **Does "oldest" mean first to expire, or first received?** It's taken as first to expire. The two
  differ only when opening stock outlasts a fresh delivery.
- **Should a lot with no date be refused, if its item has a shelf life?** It's taken as fresh on the
  first day, which is the most that it could last. If it's older, the plan counts on it for too long.
- **May the new plan waste more than the old?** It may, when the trucks that it saves cost more than
  the extra waste and holding. Waste is valued at the purchase price.
- **Should extra purchases count against the new plan?** Only what's wasted does, and closing stock
  is taken to be of use later. So if buying early lets a case's last unit expire, the plan may buy
  another 5,000.00 case in its last week to save a 100.00 truck, and the total won't show it.
- **What if the old plan already overfills the cold room?** Demand comes first. The new plan may
  overfill it in those weeks, by no more than the old one, and the report says so.

## What must always hold
1. No demand that the old plan met goes unmet, for any item in any week.
2. Expired stock never counts toward demand.
3. For every item, opening stock plus receipts equals use, waste and closing stock.
4. Orders come in whole cases, and none arrives sooner than its supplier can deliver.
5. Buying early never overfills the cold room, or makes an overfull week worse.
6. The new plan never costs more than the old one.
7. The saving never comes out of safety stock.
8. Both plans meet all of an item's demand from the first week in which its supplier can deliver.

## Other rules that a user would notice
- In each week, expired stock is thrown out, then trucks come, and then demand is met.
- A lot that expires partway through a week is that week's waste, and meets none of its demand.
- Unmet demand is lost, and isn't carried into the next week.
- Cold space is measured just after the trucks come, and holding is charged on a week's closing
  stock. For both, an item's units are rounded up to whole cases.
- An item's waste is priced by the unit, and rounded to the nearest cent each week.
- Cases already on order are never moved, and aren't in the calendar. Their trucks are charged in
  both plans, and new orders may share them. Their shelf life starts when they arrive.
- Purchases aren't in a plan's total, apart from what's wasted.
- Nothing after the last week is counted, so closing stock isn't waste even if it's about to expire,
  and the last trucks bring nothing for later weeks. Plan further ahead than you mean to order.
- A supplier keeps its old orders unless new ones are strictly cheaper.
- Unknown fields and repeated names are refused. So are numbers that could overflow: over a billion
  units, a million units in a case, cases on order in a week or weeks of shelf life, 520 weeks of
  lead time, 10 million in money, 10,000 liters in a case or a billion in the room.
