// Everything that a plan is made from.
import time
import ./item { Cents, Item, Milliliters, max_weeks }
import ./rules

pub type WeekCount = Int where 1 <= it <= max_weeks
pub type LeadWeeks = Int where 0 <= it <= max_weeks

pub data Supplier {
  name: Text,
  delivery_charge: Cents,
  free_delivery_from: Cents? = none,
  lead_weeks: LeadWeeks = 0,
  closed: List<Bool> = [],  // on each week's delivery day, and may stop before the plan does
}

// Returns what a truck costs if its goods are worth this much.
pub fn Supplier.charge_for(self, goods: i128) -> Cents {
  claim result == rules.charge_due(self, goods)
  claim (result == 0)
    == (@delivery_charge == 0 or (@free_delivery_from is some(amount) and goods >= amount))

  if @free_delivery_from is some(amount) and goods >= amount { 0 } else { @delivery_charge }
}

// Says whether a new order can arrive in this week.
pub fn Supplier.can_deliver(self, week: Size) -> Bool {
  claim result == rules.may_arrive(self, week)

  week >= @lead_weeks and not (week < @closed.size and @closed[week])
}

// Returns the first of the weeks `start..end` in which an order can arrive, or else `end`.
pub fn Supplier.next_opening(self, start: Size, end: Size) -> Size {
  claim if start <= end {
    start <= result <= end and (result == end or rules.may_arrive(self, result))
  }

  claim every passed in start..result { not rules.may_arrive(self, passed) }

  var week = start
  while week < end and not @can_deliver(week) { week += 1 }
  week
}

// Says whether some new order could arrive by this week, and still be in date in it.
pub fn Supplier.can_reach(self, item: Item, week: Size) -> Bool {
  claim result == rules.is_within_reach(self, item, week)

  for arrival in max(week - item.shelf_life + 1, 0)..(week + 1) {
    if @can_deliver(arrival) { return true }
  }

  false
}

pub data Warehouse {
  first_day: time.Date,
  weeks: WeekCount,
  cold_room: Milliliters,
  suppliers: List<Supplier>,
  items: List<Item>,
} where items.all(item => item.demand.size == weeks and item.supplier < suppliers.size)

// Returns the day on which a week begins and its trucks come.
pub fn Warehouse.start_of(self, week: Size) -> time.Date {
  claim result.day_number() == @first_day.day_number() + 7 * week

  @first_day.plus_days(7 * week) else panic("the plan's dates were checked as it was read")
}
