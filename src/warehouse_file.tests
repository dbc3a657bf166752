const supplier = `
  {"name": "Acme", "delivery_charge": 85.5, "free_delivery_from": 900.01, "lead_weeks": 1,
  "closed": [{"from": "2027-01-18", "to": "2027-01-19"}]}
  `
const item_entry = `
  {"name": "Insulin", "supplier": "Acme", "case_size": 10, "case_price": 240,
  "holding_per_case_week": 1.25, "cold_liters_per_case": 0.75, "shelf_life_weeks": 12,
  "safety_stock": 5, "stock": [{"units": 8, "expires": "2027-01-24"}, {"units": 3}],
  "max_cases": 30, "cases_on_order": [2], "demand": [4, 6, 7]}
  `

fn file_with(suppliers: [Str] = [supplier], items: [Str] = [item_entry]) -> Text {
  settings = `"first_day": "2027-01-11", "weeks": 3, "cold_room_liters": 40`
  "\{{settings}, \"suppliers\": [{suppliers.join(",")}], \"items\": [{items.join(",")}]}"
}

fn read_changed(from: Str, to: Str) -> Warehouse { read(file_with().replace(from, to)) }

test "every field is read" {
  site = read(file_with())
  expect "{site.start_of(2)}" == "2027-01-25" and site.weeks == 3 and site.cold_room == 40_000
  expect site.suppliers == [
    Supplier {
      name: "Acme",
      delivery_charge: 85_50,
      free_delivery_from: 900_01,
      lead_weeks: 1,
      closed: [false, true, false],
    },
  ]
  expect site.items == [
    Item {
      name: "Insulin",
      supplier: 0,
      case_size: 10,
      case_price: 240_00,
      holding_per_case: 1_25,
      cold_space_per_case: 750,
      max_cases: 30,
      shelf_life: 12,
      safety_stock: 5,
      opening_stock: [Lot { last_week: 1, units: 8 }, Lot { last_week: 11, units: 3 }],
      on_order: [2],
      demand: [4, 6, 7],
    },
  ]
}

test "a lot counts only in the weeks that it lasts through" {
  (expires, last_week) = each(
    ("2027-01-09", -2),
    ("2027-01-11", -1),
    ("2027-01-16", -1),
    ("2027-01-17", 0),
    ("2027-01-23", 0),
    ("9999-12-31", 416_008),
  )
  expect read_changed("2027-01-24", expires).items[0].opening_stock[0].last_week == last_week
}

fn closed_weeks(periods: [(Str, Str)]) -> List<Bool> {
  closures = periods.map(((from, to)) => "\{\"from\": \"{from}\", \"to\": \"{to}\"}")
  site = read_changed(`{"from": "2027-01-18", "to": "2027-01-19"}`, closures.join(", "))
  site.suppliers[0].closed
}

test "a week is closed if its first day is in any period, counting both ends" {
  expect closed_weeks([]) == [false, false, false]
  expect closed_weeks([("2027-01-12", "2027-01-17")]) == [false, false, false]
  expect closed_weeks([("2027-01-18", "2027-01-18")]) == [false, true, false]
  expect closed_weeks([("0001-01-01", "2027-01-11"), ("2027-01-25", "9999-12-31")])
    == [true, false, true]
  expect closed_weeks([("2027-01-15", "2027-01-25"), ("2027-01-13", "2027-01-20")])
    == [false, true, true]
  expect closed_weeks([("2026-01-01", "2027-01-10"), ("2027-02-01", "2027-03-01")])
    == [false, false, false]
}

test "an item with no shelf life lasts through the plan" {
  expect read_changed(`"shelf_life_weeks": 12,`, "").items[0].shelf_life == 3
}

test "an item's limit is from 1 to a billion, and may be left out" {
  limit = each(1, 1_000_000_000)
  expect read_changed(`"max_cases": 30`, "\"max_cases\": {limit}").items[0].max_cases == limit
  expect read_changed(`"max_cases": 30,`, "").items[0].max_cases is none
}

test "any other limit is refused, by the field's name" {
  limit = each("0", "-1", "1000000001", "99999999999999999999", "2.5", `"4"`, "true", "[4]")
  expect read_changed(`"max_cases": 30`, "\"max_cases\": {limit}") fails json.Error {
    path: "items[0].max_cases",
    ..,
  }
}

// Returns the path to every value inside this one, which is at `path`.
fn paths_in(value: json.Tree, path: List<Text> = []) -> List<List<Text>> {
  members = match value {
    :object(fields) =>
      List.filled_by(fields.names.size, at => (fields.names[at], fields.values[at]))
    :list(values) => List.filled_by(values.size, at => ("{at}", values[at]))
    else => return []
  }

  members.flat_map(((step, member)) => [path + [step]] + paths_in(member, path + [step]))
}

test "a null anywhere is refused, by its field's name" {
  var file = json.parse(file_with()).tree()
  path = each(paths_in(file))
  field = path.last_where(step => step.to_int() is none) else panic("the file is an object")
  expect file.put_at(path.map(step => step[..]), :null)

  _ = read(file.json()) catch json.Error(e) {
    expect "{e}".contains(field)
    return
  }

  panic("a null at {path} was read")
}

test "a file that contradicts itself is refused" {
  expect read(file_with(suppliers: [supplier, supplier])) fails Mistake.repeated_supplier("Acme")
  expect read(file_with(items: [item_entry, item_entry])) fails Mistake.repeated_item("Insulin")
  expect read(file_with(suppliers: [])) fails Mistake.unknown_supplier("Insulin", "Acme")
  expect read_changed("[4, 6, 7]", "[4, 6]") fails Mistake.wrong_demand_count("Insulin", 2, 3)
  expect read_changed("[2]", "[2, 0, 0, 1]") fails Mistake.on_order_past_end("Insulin")
  expect read_changed("2027-01-11", "9999-12-25") fails Mistake.past_last_date
  expect read_changed("2027-01-19", "2027-01-17") fails Mistake.backward_closure("Acme", _, _)
}

test "a value that's out of range, or a misspelled field, is refused" {
  (from, to) = each(
    (`"case_size": 10`, `"case_size": 0`),
    ("[2]", "[1.5]"),
    ("[4, 6, 7]", "[4, -6, 7]"),
    ("240", "-240"),
    ("900.01", "-1"),
    ("900.01", "900.011"),
    ("1.25", "1.255"),
    ("0.75", "10000.001"),
    ("2027-01-24", "2027-02-30"),
    ("Insulin", " "),
    ("shelf_life_weeks", "shelf_life"),
    ("expires", "expiry"),
    ("2027-01-19", "2027-01-32"),
    (`, "to": "2027-01-19"`, ""),
  )
  expect read_changed(from, to) fails json.Error { .. }
}

test "a damaged file is read or refused, and never panics" (position: u16, new_byte: u8?) {
  var source = file_with().into_bytes()
  at = Int(position) % source.size
  if new_byte is some(byte) { source[at] = byte } else { source.truncate(at) }
  _ = read(source) catch _ { return }
}
