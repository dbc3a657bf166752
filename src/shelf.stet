// The lots of one item that are in the warehouse, in the order that they'll be used. Units with the
// same date are one lot.
import ./item { Lot }

pub type Shelf { pub readonly lots: List<Lot> = [], pub readonly units: Size = 0 }
  claim @units == total(@lots)

  // The lot that expires first is at the front.
  claim every i in 0..@lots.size, j in i..@lots.size { @lots[i].last_week <= @lots[j].last_week }

pub fn Shelf.empty() -> Shelf { Shelf {} }

pub spec fn total(lots: [Lot]) -> Int { lots.sum(lot => lot.units) }

// The units that may still be used in `week`.
pub spec fn in_date(lots: [Lot], week: Int) -> Int {
  lots.sum(lot => if lot.last_week >= week { lot.units } else { 0 })
}

// Returns the units that don't last through `week`.
pub fn Shelf.expired_by(self, week: Int) -> Size {
  claim result == total(@lots) - in_date(@lots, week)

  if @lots.is_empty() or @lots[0].last_week >= week { return 0 }
  @lots.sum(lot => if lot.last_week < week { lot.units } else { 0 })
}

pub fn Shelf.add(edit self, lot: Lot) {
  claim total(@lots) == total(old @lots) + lot.units
  claim every week: Int {
    in_date(@lots, week) == in_date(old @lots, week) + in_date([lot], week)
  }

  if lot.units == 0 { return }
  @units += lot.units
  place = (@lots.find_last_where(other => other.last_week <= lot.last_week) else -1) + 1
  if place > 0 and @lots[place - 1].last_week == lot.last_week {
    @lots[place - 1].units += lot.units
  } else {
    @lots.insert(place, lot)
  }
}

// Throws away the lots that don't last through `week`, and returns how many units they held.
pub fn Shelf.discard_expired(edit self, week: Int) -> Size {
  claim @lots == (old @lots).filter(lot => lot.last_week >= week)
  claim total(@lots) == in_date(old @lots, week)
  claim total(@lots) + result == total(old @lots)

  if @lots.is_empty() or @lots[0].last_week >= week { return 0 }
  expired = @expired_by(week)
  @lots.retain(lot => lot.last_week >= week)
  @units -= expired
  expired
}

// Takes up to `wanted` units, oldest first, and returns how many it took.
pub fn Shelf.issue(edit self, wanted: Size) -> Size {
  claim result == min(wanted, total(old @lots))
  claim total(@lots) == total(old @lots) - result

  // Oldest first: stock that's good for some week is touched only once all the older stock is gone.
  claim every week: Int {
    in_date(@lots, week) == min(in_date(old @lots, week), total(@lots))
  }

  var missing = wanted
  while missing > 0 and not @lots.is_empty() {
    taken = min(missing, @lots[0].units)
    missing -= taken
    @units -= taken
    if taken == @lots[0].units { _ = @lots.remove(0) } else { @lots[0].units -= taken }
  }

  wanted - missing
}
