// The cold room's rule, as the search keeps it. A week may be as overfull as it was in the old
// plan, but then it can't hold an early case from any supplier. Space is in milliliters.
import ./costs
import ./early_cases { early_weeks }
import ./item { Item }
import ./plan { Plan }
import ./projection { project }
import ./warehouse { Supplier, Warehouse }

// The most space that some items may take in one week. It may be less if they hold an early case.
pub data Allowance { most: i128, most_if_early: i128 }

// Returns an allowance that's the same with or without early cases.
pub fn Allowance.flat(most: i128) -> Allowance { Allowance { most, most_if_early: most } }

// Early cases are slow to find, so this asks about them only if the answer matters.
pub fn Allowance.fits(self, space: i128, holds_early_case: fn() -> Bool) -> Bool {
  space <= @most_if_early or (space <= @most and not holds_early_case())
}

// Returns the space that the items take in each week, if these are their orders.
pub fn weekly_space(items: [Item], orders: [List<Size>], weeks: Size) -> List<i128> {
  var space = List.filled(weeks, i128(0))
  for index, item in items {
    if item.cold_space_per_case == 0 { continue }
    for at, week in project(item, orders[index]) { space[at] += costs.cold_space(item, week) }
  }

  space
}

// What one supplier's items do to the cold room, in each week.
pub data ColdUse {
  space: List<i128>,
  is_early: List<Bool>,  // whether it holds a case that a later truck could bring
}

pub fn ColdUse.of(supplier: Supplier, items: [Item], orders: [List<Size>], weeks: Size) -> ColdUse {
  var is_early = List.filled(weeks, false)
  for index, item in items {
    if item.cold_space_per_case == 0 { continue }
    for week, has_early_case in early_weeks(supplier, item, orders[index]) {
      if has_early_case { is_early[week] = true }
    }
  }

  ColdUse { space: weekly_space(items, orders, weeks), is_early }
}

// Says whether changing from this use to the next would let others take more in some week.
pub fn ColdUse.gives_way(self, next: ColdUse) -> Bool {
  any week, space in @space {
    next.space[week] < space or (@is_early[week] and not next.is_early[week])
  }
}

// What all the suppliers together may take in one week, and what they do take.
data RoomWeek { allowance: Allowance, taken: i128, early_suppliers: Int }

pub type ColdRoom { weeks: List<RoomWeek> }

// The suppliers start with these uses, and may add whatever space the old plan leaves.
pub fn ColdRoom.of(site: Warehouse, old_plan: Plan, uses: [ColdUse]) -> ColdRoom {
  weeks = List.filled_by(site.weeks, week => {
    taken = uses.sum(cold => cold.space[week])
    most = taken + max(site.cold_room - old_plan.cold_space(week), 0)
    RoomWeek {
      allowance: Allowance { most, most_if_early: min(most, site.cold_room) },
      taken,
      early_suppliers: uses.count(cold => cold.is_early[week]),
    }
  })

  ColdRoom { weeks }
}

pub fn ColdRoom.keeps_rule(self) -> Bool {
  @weeks.all(week => week.allowance.fits(week.taken, () => week.early_suppliers > 0))
}

// Returns the space that's still to be had in an average week.
pub fn ColdRoom.average_spare(self) -> i128 {
  @weeks.sum(week => week.allowance.most - week.taken) / @weeks.size
}

// Changes one supplier's use.
pub fn ColdRoom.trade(edit self, before: ColdUse, after: ColdUse) {
  for at, edit week in @weeks {
    week.taken += after.space[at] - before.space[at]
    week.early_suppliers += Int(after.is_early[at]) - Int(before.is_early[at])
  }
}

// Returns what the others leave in each week for the supplier that has this use now.
pub fn ColdRoom.left_for(self, own: ColdUse) -> List<Allowance> {
  List.filled_by(@weeks.size, at => {
    RoomWeek { allowance, taken, early_suppliers } = @weeks[at]
    others = taken - own.space[at]
    most_if_early = allowance.most_if_early - others

    // Another supplier's early case restricts this one just as its own would.
    is_other_early = early_suppliers > Int(own.is_early[at])
    Allowance {
      most: if is_other_early { most_if_early } else { allowance.most - others },
      most_if_early,
    }
  })
}

// Returns the same room, as if early cases could go wherever any other could.
pub fn ColdRoom.ignoring_early_cases(self) -> ColdRoom {
  ColdRoom {
    weeks: @weeks.map(week => RoomWeek { ..week, allowance: Allowance.flat(week.allowance.most) }),
  }
}
