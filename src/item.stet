// One thing that the warehouse stocks. Weeks are counted from 0, the first week of the plan.
//
// The limits are far above any hospital's needs. They keep an item's units within an Int, and all
// the sums of money and space within an i128.

pub const max_weeks = 520

pub type Units = Int where 0 <= it <= 1_000_000_000
pub type CaseSize = Int where 1 <= it <= 1_000_000
pub type CasesOnOrder = Int where 0 <= it <= 1_000_000
pub type MaxCases = Int where 1 <= it <= 1_000_000_000
pub type ShelfLife = Int where 1 <= it <= 1_000_000
pub type Cents = Int where 0 <= it <= 1_000_000_000
pub type Milliliters = Int where 0 <= it <= 1_000_000_000_000
pub type CaseMilliliters = Int where 0 <= it <= 10_000_000

// Units that expire together. They may be used up to the end of `last_week`, which is negative if
// they don't last through the first week.
pub data Lot { last_week: Int, units: Size }

pub data Item {
  name: Text = "",
  supplier: Size = 0,  // a position in the warehouse's list of suppliers
  case_size: CaseSize = 1,
  case_price: Cents = 0,
  holding_per_case: Cents = 0,  // for each week
  cold_space_per_case: CaseMilliliters = 0,
  max_cases: MaxCases? = none,  // the most that its own space holds
  shelf_life: ShelfLife,        // in weeks, counting the week of delivery
  safety_stock: Units = 0,
  opening_stock: List<Lot> = [],
  on_order: List<CasesOnOrder> = [],  // by week of delivery, and may stop before the plan does
  demand: List<Units>,                // for each week of the plan
}

pub fn Item.opening_units(self) -> Int { @opening_stock.sum(lot => lot.units) }

// Returns the cases that were ordered before the plan was made, and arrive in this week.
pub fn Item.cases_on_order(self, week: Size) -> CasesOnOrder {
  claim result == (@on_order.get(week) else 0)

  if week < @on_order.size { @on_order[week] } else { 0 }
}
