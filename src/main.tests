// These tests run the real main on a simulated machine, with the real Python module.
import server/scenarios { CommandResult, run_command, start_command, write_file }
import ./item { Item }
import ./legacy { Legacy }

const hospital: [u8] = embed "../examples/hospital.json"
const hospital_report: [u8] = embed "../examples/hospital.txt"

fn with_tool(scene: fn()) {
  scenarios.run(main, autostart: false, () => {
    write_file("hospital.json", hospital)
    scene()
  })
}

fn run_changed(from: Str, to: Str) -> CommandResult {
  write_file("changed.json", hospital.replace(from, to))
  run_command("changed.json")
}

fn refusal(exit_code: u8, message: Str) -> CommandResult {
  CommandResult { exit_code, stderr: "restock: {message}\n" }
}

test "the example gets its calendar and both plans' costs" with scenarios {
  with_tool(() => {
    expect run_command("hospital.json") == CommandResult { stdout: hospital_report.utf8_lossy() }
  })
}

test "undated stock isn't used after the item's shelf life" with scenarios {
  with_tool(() => {
    write_file(
      "plates.json",
      `
        {"first_day": "2027-01-11", "weeks": 5, "cold_room_liters": 0,
        "suppliers": [{"name": "Polar", "delivery_charge": 180}],
        "items": [{"name": "Plates", "supplier": "Polar", "case_size": 100, "case_price": 95,
        "holding_per_case_week": 1, "shelf_life_weeks": 3, "stock": [{"units": 500}],
        "demand": [100, 100, 100, 100, 100]}]}
        `,
    )

    report = run_command("plates.json").stdout
    expect report.lines()[2] == "2027-02-01  2027-02-01  Polar     Plates      2      1"
    expect report.ends_with("Plates      500       200   500     200        0\n")
  })
}

test "bad input is refused, with the reason" with scenarios {
  with_tool(() => {
    expect run_command("x") == refusal(2, `"x": no such file or folder`)
    expect run_changed(`"case_size": 12`, `"case_size": 0`)
      == refusal(2, `"items[1].case_size": must be 1 to 1000000`)
    expect run_changed(`"weeks": 8`, `"weeks": 9`)
      == refusal(2, `"Exam gloves": demand has 8 weeks, but the plan has 9`)
  })
}

test "no plan is printed if the old module's answer is wrong" with scenarios {
  Legacy.project.answer_next([])
  with_tool(() => {
    expect run_command("hospital.json")
      == refusal(1, `the old module's answer for "Exam gloves" is wrong`)
  })
}

test "no plan is printed if the old module stops ordering too soon" with scenarios {
  Legacy.reorder.answer_next([0, 8, 9, 0, 0, 0, 0, 0])
  with_tool(() => {
    expect run_command("hospital.json") == refusal(
      1,
      `the old module leaves "Exam gloves" short in week 4, when an order could arrive`,
    )
  })
}

type BrokenModule {}

BrokenModule is Legacy {
  fn reorder(self, _item: Item, _lead_weeks: Size) -> List<Size> {
    fail glue.LibraryError { message: "no stock file" }
  }

  forward project
}

test "no plan is printed if the old module fails" with scenarios, Legacy = BrokenModule {} {
  with_tool(() => {
    expect run_command("hospital.json") == refusal(1, "the old module failed: no stock file")
  })
}

test "a reader that goes away ends the tool with 141" with scenarios {
  with_tool(() => {
    process = start_command("hospital.json")
    process.close_output()
    expect process.wait_for_exit(1m) == 141
  })
}
