# Notes

## Open questions
- **The old Python module wasn't supplied.** legacy/reorder.py is written from SPEC.md's description
  of it. It takes "runs low" to mean that a week would end below the item's safety stock, and then
  orders the fewest cases that prevent that. Does the real one order larger amounts? If so, its plan
  has fewer trucks than the one that's shown as old, and the saving is overstated.
- **Does "oldest" mean first to expire, or first received?** It's taken as first to expire. The two
  differ only when opening stock outlasts a fresh delivery.
- **May the new plan waste more than the old?** It may, when the trucks that it saves cost more than
  the extra waste and holding. Waste is valued at the purchase price.
- **What if the old plan already overfills the cold room?** Demand comes first. The new plan may
  overfill it in those weeks, by no more than the old one, and the report says so.

## What must always hold
1. No demand that the old plan met goes unmet, for any item in any week.
2. Expired stock never counts toward demand.
3. For every item, opening stock plus receipts equals use, waste and closing stock.
4. Orders come in whole cases, and none arrives sooner than its supplier can deliver.
5. Buying early never overfills the cold room, or makes an overfull week worse.
6. The new plan never costs more than the old one.
7. The saving never comes out of safety stock.
