// These tests run the real main on a simulated machine, with the real Python module. Those in this
// file try each way that a run can end, and those in reports/ compare whole reports, by subject.
import server/scenarios { CommandResult, run_command, start_command, write_file }
import ./item { Item }
import ./legacy { Legacy }

const hospital: [u8] = embed "../examples/hospital.json"
const hospital_report: [u8] = embed "../examples/hospital.txt"

// Plays the scene on a machine that has these contents in warehouse.json.
fn with_file(warehouse: [u8], scene: fn()) {
  scenarios.run(main, autostart: false, () => {
    write_file("warehouse.json", warehouse)
    scene()
  })
}

fn expect_outcome(warehouse: [u8], outcome: CommandResult) {
  with_file(warehouse, () => { expect run_command("warehouse.json") == outcome })
}

fn failure(exit_code: u8, message: Str) -> CommandResult {
  CommandResult { exit_code, stderr: "restock: {message}\n" }
}

pub fn expect_report(warehouse: [u8], report: Str) {
  expect_outcome(warehouse, CommandResult { stdout: report })
}

fn expect_refusal(warehouse: [u8], message: Str) { expect_outcome(warehouse, failure(2, message)) }

test "the example gets its calendar and both plans' costs" with scenarios {
  expect_report(hospital, hospital_report.utf8_lossy())
}

// Bad input

test "a missing file is refused" with scenarios {
  with_file(hospital, () => {
    expect run_command("x") == failure(2, `"x": no such file or folder`)
  })
}

test "bad input is refused, with the reason" with scenarios {
  (from, to, message) = each(
    (`"case_size": 12`, `"case_size": 0`, `"items[1].case_size": must be 1 to 1000000`),
    (`"case_size": 12`, `"case_size": 12, "max_cases": null`, `"items[1].max_cases": is null`),
    (`"weeks": 8`, `"weeks": 9`, `"Exam gloves": demand has 8 weeks, but the plan has 9`),
  )
  expect_refusal(hospital.replace(from, to), message)
}

test "an unknown date or shelf life is bad input" with scenarios {
  (fields, path) = each(
    (`"shelf_life_weeks": 52, "stock": [{"units": 30, "expires": null}]`, "stock[0].expires"),
    (`"shelf_life_weeks": null`, "shelf_life_weeks"),
  )
  warehouse = `
    {"first_day": "2027-01-11", "weeks": 2, "cold_room_liters": 0,
    "suppliers": [{"name": "Polar", "delivery_charge": 100}], "items": [{"name": "Saline",
    "supplier": "Polar", "case_size": 5, "case_price": 5, "holding_per_case_week": 1, FIELDS,
    "demand": [10, 10]}]}
    `

  expect_refusal(warehouse.replace("FIELDS", fields), "\"items[0].{path}\": is null")
}

test "an unknown field is refused, by its name" with scenarios {
  warehouse = `
    {"first_day": "2027-01-11", "weeks": 2, "cold_room_liters": 0, "suppliers": [{"name": "Polar",
    "delivery_charge": 180}], "items": [{"name": "Plates", "supplier": "Polar", "case_size": 100,
    "case_price": 95, "holding_per_case_week": 1, "shelf_life": 3, "demand": [100, 100]}]}
    `

  expect_refusal(
    warehouse,
    `"items[0]": line 3: the name at column 47 isn't allowed here. Did you mean shelf_life_weeks?`,
  )
}

test "a closure that ends before it starts is refused, even outside the plan" with scenarios {
  warehouse = `
    {"first_day": "2027-01-11", "weeks": 2, "cold_room_liters": 100,
    "suppliers": [{"name": "Northline", "delivery_charge": 120,
    "closed": [{"from": "2027-02-02", "to": "2027-02-01"}]}], "items": [{"name": "Gloves",
    "supplier": "Northline", "case_size": 100, "case_price": 62, "holding_per_case_week": 1,
    "demand": [100, 100]}]}
    `

  expect_refusal(
    warehouse,
    `"Northline": the closure from 2027-02-02 to 2027-02-01 ends before it starts`,
  )
}

test "a limit of no cases is refused" with scenarios {
  warehouse = `
    {"first_day": "2027-01-11", "weeks": 4, "cold_room_liters": 100,
    "suppliers": [{"name": "Northline", "delivery_charge": 100}], "items": [{"name": "Saline",
    "supplier": "Northline", "case_size": 12, "case_price": 30, "holding_per_case_week": 1,
    "max_cases": 0, "demand": [24, 24, 24, 24]}]}
    `

  expect_refusal(warehouse, `"items[0].max_cases": must be 1 to 1000000000`)
}

// Trouble with the old module, or with the output

test "no plan is printed if the old module's answer is wrong" with scenarios {
  Legacy.project.answer_next([])
  expect_outcome(hospital, failure(1, `the old module's answer for "Exam gloves" is wrong`))
}

test "no plan is printed if the old module stops ordering too soon" with scenarios {
  Legacy.reorder.answer_next([0, 8, 9, 0, 0, 0, 0, 0])
  message = `the old module leaves "Exam gloves" short in week 4, when an order could arrive`
  expect_outcome(hospital, failure(1, message))
}

type BrokenModule {}

BrokenModule is Legacy {
  fn reorder(self, _item: Item, _lead_weeks: Size, _closed: [Bool]) -> List<Size> {
    fail glue.LibraryError { message: "no stock file" }
  }

  forward project
}

test "no plan is printed if the old module fails" with scenarios, Legacy = BrokenModule {} {
  expect_outcome(hospital, failure(1, "the old module failed: no stock file"))
}

test "a reader that goes away ends the tool with 141" with scenarios {
  with_file(hospital, () => {
    process = start_command("warehouse.json")
    process.close_output()
    expect process.wait_for_exit(1m) == 141
  })
}
