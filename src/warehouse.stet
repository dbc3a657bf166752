// Everything that a plan is made from.
import time
import ./item { Cents, Item, Milliliters, max_weeks }

pub type WeekCount = Int where 1 <= it <= max_weeks
pub type LeadWeeks = Int where 0 <= it <= max_weeks

pub data Supplier { name: Text, delivery_charge: Cents, lead_weeks: LeadWeeks = 0 }

pub data Warehouse {
  first_day: time.Date,
  weeks: WeekCount,
  cold_room: Milliliters,
  suppliers: List<Supplier>,
  items: List<Item>,
} where items.all(item => item.demand.size == weeks and item.supplier < suppliers.size)

// Returns the day on which a week begins and its trucks come.
pub fn Warehouse.start_of(self, week: Size) -> time.Date {
  claim result.day_number() == @first_day.day_number() + 7 * week

  @first_day.plus_days(7 * week) else panic("the plan's dates were checked as it was read")
}
