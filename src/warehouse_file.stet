// Reads the JSON file that describes a warehouse. README.md explains its fields.
import json { Json }
import time
import ./item { CaseSize, CasesOnOrder, Item, Lot, MaxCases, ShelfLife, Units }
import ./warehouse { LeadWeeks, Supplier, Warehouse, WeekCount }

type Name = Text where not it.is_blank(), "can't be blank"
type Money = Decimal(2)
type Price = Money where 0 <= it <= 10_000_000
type Volume = Decimal(3)
type Liters = Volume where 0 <= it <= 1_000_000_000
type CaseLiters = Volume where 0 <= it <= 10_000

data WarehouseFile is Json {
  first_day: time.Date,
  weeks: WeekCount,
  cold_room_liters: Liters,
  suppliers: List<SupplierEntry>,
  items: List<ItemEntry>,
}

data SupplierEntry {
  name: Name,
  delivery_charge: Price,
  free_delivery_from: Price?,
  lead_weeks: LeadWeeks = 0,
  closed: List<Closure> = [],
}

// Both days are included.
data Closure is Json { from: time.Date, to: time.Date }

data ItemEntry {
  name: Name,
  supplier: Name,
  case_size: CaseSize,
  case_price: Price,
  holding_per_case_week: Price,
  cold_liters_per_case: CaseLiters = 0,
  max_cases: MaxCases?,
  shelf_life_weeks: ShelfLife?,
  safety_stock: Units = 0,
  stock: List<LotEntry> = [],
  cases_on_order: List<CasesOnOrder> = [],
  demand: List<Units>,
}

data LotEntry { units: Units, expires: time.Date? }

// A null may stand for something that isn't known, so it mustn't pass for a missing field.
SupplierEntry is Json { null_is_none = false }
ItemEntry is Json { null_is_none = false }
LotEntry is Json { null_is_none = false }

// A file that's well formed, but contradicts itself.
pub type Mistake =
  | repeated_supplier(name: Text)
  | repeated_item(name: Text)
  | backward_closure(supplier: Text, from: time.Date, to: time.Date)
  | unknown_supplier(item: Text, supplier: Text)
  | wrong_demand_count(item: Text, found: Size, weeks: Size)
  | on_order_past_end(item: Text)
  | past_last_date

pub fn Mistake.message(self) -> Text {
  match self {
    :repeated_supplier(name) => "the supplier \"{name}\" is listed twice"
    :repeated_item(name) => "the item \"{name}\" is listed twice"
    :backward_closure(supplier, from, to) =>
      "\"{supplier}\": the closure from {from} to {to} ends before it starts"
    :unknown_supplier(item, supplier) => "\"{item}\": there's no supplier named \"{supplier}\""
    :wrong_demand_count(item, found, weeks) =>
      "\"{item}\": demand has {found.with_noun("week", "weeks")}, but the plan has {weeks}"
    :on_order_past_end(item) => "\"{item}\": cases_on_order has more weeks than the plan"
    :past_last_date => "the plan runs past the last date that can be written"
  }
}

// These spec functions say what `read` has to make of a file, and which files it has to accept.

// The lot has the entry's units, and counts in just the weeks that it's good on all seven days of.
// One with no date came by the first week, so it's in date until the shelf life has passed.
spec fn is_lot_of(file: WarehouseFile, shelf_life: ShelfLife?, entry: LotEntry, lot: Lot) -> Bool {
  lot.units == entry.units and match entry.expires {
    some(day) => every week: Int {
      (week <= lot.last_week) == (file.first_day.day_number() + 7 * week + 6 <= day.day_number())
    }
    none => every week in 0..file.weeks {
      (week > lot.last_week) == (shelf_life is some(weeks) and week >= weeks)
    }
  }
}

spec fn is_item_of(file: WarehouseFile, entry: ItemEntry, item: Item) -> Bool {
  has_shelf_life = match entry.shelf_life_weeks {
    some(weeks) => item.shelf_life == weeks
    none => item.shelf_life >= file.weeks
  }

  item.name == entry.name
    and file.suppliers.get(item.supplier)?.name == entry.supplier
    and item.case_size == entry.case_size
    and item.case_price == entry.case_price.units
    and item.holding_per_case == entry.holding_per_case_week.units
    and item.cold_space_per_case == entry.cold_liters_per_case.units
    and item.max_cases == entry.max_cases
    and has_shelf_life
    and item.safety_stock == entry.safety_stock
    and item.on_order == entry.cases_on_order
    and item.demand == entry.demand
    and item.opening_stock.size == entry.stock.size
    and every at, lot in entry.stock {
      is_lot_of(file, entry.shelf_life_weeks, lot, item.opening_stock[at])
    }
}

spec fn is_closed_on(entry: SupplierEntry, day: Int) -> Bool {
  any closure in entry.closed { closure.from.day_number() <= day <= closure.to.day_number() }
}

spec fn is_supplier_of(file: WarehouseFile, entry: SupplierEntry, supplier: Supplier) -> Bool {
  supplier.name == entry.name
    and supplier.delivery_charge == entry.delivery_charge.units
    and supplier.free_delivery_from == entry.free_delivery_from?.units
    and supplier.lead_weeks == entry.lead_weeks
    and supplier.closed.size == file.weeks
    and every week, is_closed in supplier.closed {
      is_closed == is_closed_on(entry, file.first_day.day_number() + 7 * week)
    }
}

// The warehouse has all that's in the file, in the same order, and nothing else.
spec fn is_warehouse_of(file: WarehouseFile, site: Warehouse) -> Bool {
  site.first_day == file.first_day
    and site.weeks == file.weeks
    and site.cold_room == file.cold_room_liters.units
    and site.suppliers.size == file.suppliers.size
    and site.items.size == file.items.size
    and (every at, entry in file.suppliers { is_supplier_of(file, entry, site.suppliers[at]) })
    and every at, entry in file.items { is_item_of(file, entry, site.items[at]) }
}

spec fn fits_file(file: WarehouseFile, entry: ItemEntry) -> Bool {
  file.suppliers.any(listed => listed.name == entry.supplier)
    and entry.demand.size == file.weeks
    and entry.cases_on_order.size <= file.weeks
}

spec fn has_closures_in_order(entry: SupplierEntry) -> Bool {
  every closure in entry.closed { closure.from.day_number() <= closure.to.day_number() }
}

spec fn has_no_mistake(file: WarehouseFile) -> Bool {
  file.first_day.plus_days(7 * file.weeks) is not none
    and file.suppliers.all_distinct(entry => entry.name)
    and file.items.all_distinct(entry => entry.name)
    and (every entry in file.suppliers { has_closures_in_order(entry) })
    and every entry in file.items { fits_file(file, entry) }
}

pub fn read(source: [u8]) -> Warehouse {
  claim if json.decode_strict<WarehouseFile>(source) returns file {
    if has_no_mistake(file) { succeeds and is_warehouse_of(file, result) } else { fails }
  } else {
    fails
  }

  file = json.decode_strict<WarehouseFile>(source)
  if file.first_day.plus_days(7 * file.weeks) is none { fail Mistake.past_last_date }
  if first_repeat(file.suppliers.map(entry => entry.name)) is some(name) {
    fail Mistake.repeated_supplier(name)
  }

  if first_repeat(file.items.map(entry => entry.name)) is some(name) {
    fail Mistake.repeated_item(name)
  }

  Warehouse {
    first_day: file.first_day,
    weeks: file.weeks,
    cold_room: file.cold_room_liters.units,
    suppliers: file.suppliers.map(entry => file.supplier(entry)),
    items: file.items.map(entry => file.item(entry)),
  }
}

fn first_repeat(names: [Text]) -> Text? {
  claim (result is none) == names.all_distinct(name => name)

  var seen = Set<Text>()
  for at, name in names {
    invariant every other in seen {
      any earlier in 0..at { names[earlier] == other }
    }

    if seen.has(name) { return name }
    seen.add(name)
  }

  none
}

fn WarehouseFile.supplier(self, entry: SupplierEntry) -> Supplier {
  claim if has_closures_in_order(entry) {
    succeeds and is_supplier_of(self, entry, result)
  } else {
    fails
  }

  for closure in entry.closed {
    if closure.to.day_number() < closure.from.day_number() {
      fail Mistake.backward_closure(entry.name, closure.from, closure.to)
    }
  }

  Supplier {
    name: entry.name,
    delivery_charge: entry.delivery_charge.units,
    free_delivery_from: entry.free_delivery_from?.units,
    lead_weeks: entry.lead_weeks,
    closed: List.filled_by(@weeks, week => {
      day = @first_day.day_number() + 7 * week
      entry.closed.any(closure => closure.from.day_number() <= day <= closure.to.day_number())
    }),
  }
}

fn WarehouseFile.item(self, entry: ItemEntry) -> Item {
  claim if fits_file(self, entry) { succeeds and is_item_of(self, entry, result) } else { fails }

  supplier = @suppliers.find_where(listed => listed.name == entry.supplier)
    else fail Mistake.unknown_supplier(entry.name, entry.supplier)
  if entry.demand.size != @weeks {
    fail Mistake.wrong_demand_count(entry.name, entry.demand.size, @weeks)
  }

  if entry.cases_on_order.size > @weeks { fail Mistake.on_order_past_end(entry.name) }

  // What never expires lasts through the plan. A lot with no date can't outlast a fresh delivery.
  shelf_life = entry.shelf_life_weeks else @weeks
  Item {
    name: entry.name,
    supplier,
    case_size: entry.case_size,
    case_price: entry.case_price.units,
    holding_per_case: entry.holding_per_case_week.units,
    cold_space_per_case: entry.cold_liters_per_case.units,
    max_cases: entry.max_cases,
    shelf_life,
    safety_stock: entry.safety_stock,
    opening_stock: entry.stock.map(lot => Lot {
      last_week: if lot.expires is some(day) {
        last_whole_week(@first_day, day)
      } else {
        shelf_life - 1
      },
      units: lot.units,
    }),
    on_order: entry.cases_on_order,
    demand: entry.demand,
  }
}

// Demand may come on any day of a week, so a lot counts only if it's good on all seven.
fn last_whole_week(first_day: time.Date, expires: time.Date) -> Int {
  claim every week: Int {
    (week <= result) == (first_day.day_number() + 7 * week + 6 <= expires.day_number())
  }

  (expires.day_number() - first_day.day_number() - 6).floor_div(7)
}
