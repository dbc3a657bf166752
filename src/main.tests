// These tests run the real main on a simulated machine, with the real Python module.
import server/scenarios { CommandResult, run_command, start_command, write_file }
import ./item { Item }
import ./legacy { Legacy }

const hospital: [u8] = embed "../examples/hospital.json"
const hospital_report: [u8] = embed "../examples/hospital.txt"

fn with_tool(scene: fn()) {
  scenarios.run(main, autostart: false, () => {
    write_file("hospital.json", hospital)
    scene()
  })
}

fn run_changed(from: Str, to: Str) -> CommandResult {
  write_file("changed.json", hospital.replace(from, to))
  run_command("changed.json")
}

fn expect_report(warehouse: Str, report: Str) {
  with_tool(() => {
    write_file("warehouse.json", warehouse)
    expect run_command("warehouse.json") == CommandResult { stdout: report }
  })
}

fn refusal(exit_code: u8, message: Str) -> CommandResult {
  CommandResult { exit_code, stderr: "restock: {message}\n" }
}

test "the example gets its calendar and both plans' costs" with scenarios {
  with_tool(() => {
    expect run_command("hospital.json") == CommandResult { stdout: hospital_report.utf8_lossy() }
  })
}

test "undated stock isn't used after the item's shelf life" with scenarios {
  with_tool(() => {
    write_file(
      "plates.json",
      `
        {"first_day": "2027-01-11", "weeks": 5, "cold_room_liters": 0,
        "suppliers": [{"name": "Polar", "delivery_charge": 180}],
        "items": [{"name": "Plates", "supplier": "Polar", "case_size": 100, "case_price": 95,
        "holding_per_case_week": 1, "shelf_life_weeks": 3, "stock": [{"units": 500}],
        "demand": [100, 100, 100, 100, 100]}]}
        `,
    )

    report = run_command("plates.json").stdout
    expect report.lines()[2] == "2027-02-01  2027-02-01  Polar     Plates      2      1"
    expect report.ends_with("Plates      500       200   500     200        0\n")
  })
}

test "bad input is refused, with the reason" with scenarios {
  with_tool(() => {
    expect run_command("x") == refusal(2, `"x": no such file or folder`)
    expect run_changed(`"case_size": 12`, `"case_size": 0`)
      == refusal(2, `"items[1].case_size": must be 1 to 1000000`)
    expect run_changed(`"case_size": 12`, `"case_size": 12, "max_cases": null`)
      == refusal(2, `"items[1].max_cases": is null`)
    expect run_changed(`"weeks": 8`, `"weeks": 9`)
      == refusal(2, `"Exam gloves": demand has 8 weeks, but the plan has 9`)
  })
}

test "an unknown date or shelf life is bad input" with scenarios {
  (fields, name) = each(
    (`"shelf_life_weeks": 52, "stock": [{"units": 30, "expires": null}]`, "expires"),
    (`"shelf_life_weeks": null`, "shelf_life_weeks"),
  )
  warehouse = `
    {"first_day": "2027-01-11", "weeks": 2, "cold_room_liters": 0,
    "suppliers": [{"name": "Polar", "delivery_charge": 100}], "items": [{"name": "Saline",
    "supplier": "Polar", "case_size": 5, "case_price": 5, "holding_per_case_week": 1, FIELDS,
    "demand": [10, 10]}]}
    `

  with_tool(() => {
    write_file("warehouse.json", warehouse.replace("FIELDS", fields))
    outcome = run_command("warehouse.json")
    expect outcome.exit_code == 2 and outcome.stdout == "" and outcome.stderr.contains(name)
  })
}

test "no plan is printed if the old module's answer is wrong" with scenarios {
  Legacy.project.answer_next([])
  with_tool(() => {
    expect run_command("hospital.json")
      == refusal(1, `the old module's answer for "Exam gloves" is wrong`)
  })
}

test "no plan is printed if the old module stops ordering too soon" with scenarios {
  Legacy.reorder.answer_next([0, 8, 9, 0, 0, 0, 0, 0])
  with_tool(() => {
    expect run_command("hospital.json") == refusal(
      1,
      `the old module leaves "Exam gloves" short in week 4, when an order could arrive`,
    )
  })
}

type BrokenModule {}

BrokenModule is Legacy {
  fn reorder(self, _item: Item, _lead_weeks: Size, _closed: [Bool]) -> List<Size> {
    fail glue.LibraryError { message: "no stock file" }
  }

  forward project
}

test "no plan is printed if the old module fails" with scenarios, Legacy = BrokenModule {} {
  with_tool(() => {
    expect run_command("hospital.json") == refusal(1, "the old module failed: no stock file")
  })
}

test "a reader that goes away ends the tool with 141" with scenarios {
  with_tool(() => {
    process = start_command("hospital.json")
    process.close_output()
    expect process.wait_for_exit(1m) == 141
  })
}

test "the report lists every truck, and each plan's purchases" with scenarios {
  warehouse = `
    {"first_day": "2027-01-11", "weeks": 4, "cold_room_liters": 100,
    "suppliers": [{"name": "Northline", "delivery_charge": 120, "lead_weeks": 2},
    {"name": "Polar", "delivery_charge": 180}], "items": [{"name": "Gloves",
    "supplier": "Northline", "case_size": 100, "case_price": 620, "holding_per_case_week": 1,
    "stock": [{"units": 100}], "cases_on_order": [0, 1], "demand": [100, 100, 200, 200]},
    {"name": "Insulin", "supplier": "Polar", "case_size": 25, "case_price": 410,
    "holding_per_case_week": 2.5, "cold_liters_per_case": 6, "demand": [0, 25, 25, 0]}]}
    `

  report = """
    Order calendar
    Order on    Arrives     Supplier   Item     Cases  Early
    2027-01-11  2027-01-25  Northline  Gloves       4      2
    2027-01-18  2027-01-18  Polar      Insulin      2      1

    Deliveries
    Arrives     Supplier      Goods  Charge
    2027-01-18  Northline    620.00  120.00
    2027-01-18  Polar        820.00  180.00
    2027-01-25  Northline  2,480.00  120.00

    Both plans
                            Old plan  New plan   Change
    Trucks                         5         3       -2
    Delivery charges          720.00    420.00  -300.00
    Holding                     0.00      4.50    +4.50
    Waste                       0.00      0.00     0.00
    Total                     720.00    424.50  -295.50
    Purchases               3,300.00  3,300.00     0.00
    Units wasted                   0         0        0
    Cold room peak, liters     6.000    12.000   +6.000

    Stock under the new plan, in units
    Item     Opening  Received  Used  Wasted  Closing
    Gloves       100       500   600       0        0
    Insulin        0        50    50       0        0

    """

  expect_report(warehouse, report)
}

test "both plans stock up for a closure, and orders may be placed during it" with scenarios {
  warehouse = `
    {"first_day": "2027-01-11", "weeks": 6, "cold_room_liters": 100,
    "suppliers": [{"name": "Northline", "delivery_charge": 20, "lead_weeks": 1,
    "closed": [{"from": "2027-01-12", "to": "2027-01-17"}, {"from": "2027-01-25",
    "to": "2027-02-01"}, {"from": "2026-12-24", "to": "2027-01-03"}]}],
    "items": [{"name": "Saline", "supplier": "Northline", "case_size": 12, "case_price": 31.5,
    "holding_per_case_week": 6, "safety_stock": 12, "stock": [{"units": 24}],
    "demand": [12, 24, 24, 24, 24, 24]}]}
    `

  report = """
    Order calendar
    Order on    Arrives     Supplier   Item    Cases  Early
    2027-01-11  2027-01-18  Northline  Saline      6      4
    2027-02-01  2027-02-08  Northline  Saline      4      2

    Deliveries
    Arrives     Supplier    Goods  Charge
    2027-01-18  Northline  189.00   20.00
    2027-02-08  Northline  126.00   20.00

    Both plans
                            Old plan  New plan  Change
    Trucks                         3         2      -1
    Delivery charges           60.00     40.00  -20.00
    Holding                    72.00     84.00  +12.00
    Waste                       0.00      0.00    0.00
    Total                     132.00    124.00   -8.00
    Purchases                 315.00    315.00    0.00
    Units wasted                   0         0       0
    Cold room peak, liters     0.000     0.000   0.000

    Stock under the new plan, in units
    Item    Opening  Received  Used  Wasted  Closing
    Saline       24       120   132       0       12

    """

  expect_report(warehouse, report)
}

test "an item runs short in the closed weeks that no delivery lasts to" with scenarios {
  warehouse = `
    {"first_day": "2027-01-11", "weeks": 6, "cold_room_liters": 100,
    "suppliers": [{"name": "Polar", "delivery_charge": 180, "lead_weeks": 1,
    "closed": [{"from": "2027-01-20", "to": "2027-02-10"}]}], "items": [{"name": "Plates",
    "supplier": "Polar", "case_size": 10, "case_price": 95, "holding_per_case_week": 1,
    "shelf_life_weeks": 2, "cold_liters_per_case": 14, "demand": [10, 10, 10, 10, 10, 10]}]}
    `

  report = """
    Order calendar
    Order on    Arrives     Supplier  Item    Cases  Early
    2027-01-11  2027-01-18  Polar     Plates      2      1
    2027-02-08  2027-02-15  Polar     Plates      1      0

    Deliveries
    Arrives     Supplier   Goods  Charge
    2027-01-18  Polar     190.00  180.00
    2027-02-15  Polar      95.00  180.00

    Both plans
                            Old plan  New plan  Change
    Trucks                         2         2       0
    Delivery charges          360.00    360.00    0.00
    Holding                     1.00      1.00    0.00
    Waste                       0.00      0.00    0.00
    Total                     361.00    361.00    0.00
    Purchases                 285.00    285.00    0.00
    Units wasted                   0         0       0
    Cold room peak, liters    28.000    28.000   0.000

    Stock under the new plan, in units
    Item    Opening  Received  Used  Wasted  Closing
    Plates        0        30    30       0        0

    Warnings
    Week of 2027-01-11: Plates is short by 10, before any order can arrive.
    Week of 2027-02-01: Plates is short by 10, while Polar is closed.
    Week of 2027-02-08: Plates is short by 10, while Polar is closed.

    """

  expect_report(warehouse, report)
}

test "a closure that ends before it starts is refused, even outside the plan" with scenarios {
  warehouse = `
    {"first_day": "2027-01-11", "weeks": 2, "cold_room_liters": 100,
    "suppliers": [{"name": "Northline", "delivery_charge": 120,
    "closed": [{"from": "2027-02-02", "to": "2027-02-01"}]}], "items": [{"name": "Gloves",
    "supplier": "Northline", "case_size": 100, "case_price": 62, "holding_per_case_week": 1,
    "demand": [100, 100]}]}
    `

  with_tool(() => {
    write_file("warehouse.json", warehouse)
    expect run_command("warehouse.json")
      == refusal(2, `"Northline": the closure from 2027-02-02 to 2027-02-01 ends before it starts`)
  })
}

test "cases already on order count toward free delivery, in both plans" with scenarios {
  warehouse = `
    {"first_day": "2027-01-11", "weeks": 3, "cold_room_liters": 100,
    "suppliers": [{"name": "Northline", "delivery_charge": 120, "free_delivery_from": 300}],
    "items": [{"name": "Gloves", "supplier": "Northline", "case_size": 100, "case_price": 100,
    "holding_per_case_week": 2, "cases_on_order": [0, 2], "demand": [300, 300, 300]}]}
    `

  report = """
    Order calendar
    Order on    Arrives     Supplier   Item    Cases  Early
    2027-01-11  2027-01-11  Northline  Gloves      3      0
    2027-01-18  2027-01-18  Northline  Gloves      1      0
    2027-01-25  2027-01-25  Northline  Gloves      3      0

    Deliveries
    Arrives     Supplier    Goods  Charge
    2027-01-11  Northline  300.00    0.00
    2027-01-18  Northline  300.00    0.00
    2027-01-25  Northline  300.00    0.00

    Both plans
                            Old plan  New plan  Change
    Trucks                         3         3       0
    Delivery charges            0.00      0.00    0.00
    Holding                     0.00      0.00    0.00
    Waste                       0.00      0.00    0.00
    Total                       0.00      0.00    0.00
    Purchases                 700.00    700.00    0.00
    Units wasted                   0         0       0
    Cold room peak, liters     0.000     0.000   0.000

    Stock under the new plan, in units
    Item    Opening  Received  Used  Wasted  Closing
    Gloves        0       900   900       0        0

    """

  expect_report(warehouse, report)
}

test "no order is padded to earn free delivery" with scenarios {
  warehouse = `
    {"first_day": "2027-01-11", "weeks": 2, "cold_room_liters": 100,
    "suppliers": [{"name": "Northline", "delivery_charge": 120, "free_delivery_from": 500}],
    "items": [{"name": "Gloves", "supplier": "Northline", "case_size": 100,
    "case_price": 166.33, "holding_per_case_week": 1, "demand": [200, 100]}, {"name": "Swabs",
    "supplier": "Northline", "case_size": 10, "case_price": 1, "holding_per_case_week": 0.05,
    "demand": [10, 0]}]}
    `

  report = """
    Order calendar
    Order on    Arrives     Supplier   Item    Cases  Early
    2027-01-11  2027-01-11  Northline  Gloves      3      1
                                       Swabs       1      0

    Deliveries
    Arrives     Supplier    Goods  Charge
    2027-01-11  Northline  499.99  120.00

    Both plans
                            Old plan  New plan   Change
    Trucks                         2         1       -1
    Delivery charges          240.00    120.00  -120.00
    Holding                     0.00      1.00    +1.00
    Waste                       0.00      0.00     0.00
    Total                     240.00    121.00  -119.00
    Purchases                 499.99    499.99     0.00
    Units wasted                   0         0        0
    Cold room peak, liters     0.000     0.000    0.000

    Stock under the new plan, in units
    Item    Opening  Received  Used  Wasted  Closing
    Gloves        0       300   300       0        0
    Swabs         0        10    10       0        0

    """

  expect_report(warehouse, report)
}

test "nothing joins a truck on a closed day, and covering it may overfill the cold room"
    with scenarios {
  warehouse = `
    {"first_day": "2027-01-11", "weeks": 3, "cold_room_liters": 25,
    "suppliers": [{"name": "Polar", "delivery_charge": 180, "free_delivery_from": 1000,
    "closed": [{"from": "2027-01-18", "to": "2027-01-25"}]}], "items": [{"name": "Insulin",
    "supplier": "Polar", "case_size": 25, "case_price": 410, "holding_per_case_week": 2.5,
    "cold_liters_per_case": 6, "cases_on_order": [0, 1], "demand": [50, 50, 50]}]}
    `

  report = """
    Order calendar
    Order on    Arrives     Supplier  Item     Cases  Early
    2027-01-11  2027-01-11  Polar     Insulin      5      3

    Deliveries
    Arrives     Supplier     Goods  Charge
    2027-01-11  Polar     2,050.00    0.00
    2027-01-18  Polar       410.00  180.00

    Both plans
                            Old plan  New plan  Change
    Trucks                         2         2       0
    Delivery charges          180.00    180.00    0.00
    Holding                    12.50     12.50    0.00
    Waste                       0.00      0.00    0.00
    Total                     192.50    192.50    0.00
    Purchases               2,050.00  2,050.00    0.00
    Units wasted                   0         0       0
    Cold room peak, liters    30.000    30.000   0.000

    Stock under the new plan, in units
    Item     Opening  Received  Used  Wasted  Closing
    Insulin        0       150   150       0        0

    Warnings
    Week of 2027-01-11: the cold room is over by 5.000 liters.

    """

  expect_report(warehouse, report)
}

test "part of the next order is brought forward to make a truck free" with scenarios {
  warehouse = `
    {"first_day": "2027-01-11", "weeks": 2, "cold_room_liters": 100,
    "suppliers": [{"name": "Northline", "delivery_charge": 50, "free_delivery_from": 500}],
    "items": [{"name": "Gloves", "supplier": "Northline", "case_size": 100, "case_price": 100,
    "holding_per_case_week": 4, "demand": [400, 900]}]}
    `

  report = """
    Order calendar
    Order on    Arrives     Supplier   Item    Cases  Early
    2027-01-11  2027-01-11  Northline  Gloves      5      1
    2027-01-18  2027-01-18  Northline  Gloves      8      0

    Deliveries
    Arrives     Supplier    Goods  Charge
    2027-01-11  Northline  500.00    0.00
    2027-01-18  Northline  800.00    0.00

    Both plans
                            Old plan  New plan  Change
    Trucks                         2         2       0
    Delivery charges           50.00      0.00  -50.00
    Holding                     0.00      4.00   +4.00
    Waste                       0.00      0.00    0.00
    Total                      50.00      4.00  -46.00
    Purchases               1,300.00  1,300.00    0.00
    Units wasted                   0         0       0
    Cold room peak, liters     0.000     0.000   0.000

    Stock under the new plan, in units
    Item    Opening  Received   Used  Wasted  Closing
    Gloves        0     1,300  1,300       0        0

    """

  expect_report(warehouse, report)
}

test "a limit of no cases is refused" with scenarios {
  warehouse = `
    {"first_day": "2027-01-11", "weeks": 4, "cold_room_liters": 100,
    "suppliers": [{"name": "Northline", "delivery_charge": 100}], "items": [{"name": "Saline",
    "supplier": "Northline", "case_size": 12, "case_price": 30, "holding_per_case_week": 1,
    "max_cases": 0, "demand": [24, 24, 24, 24]}]}
    `

  with_tool(() => {
    write_file("warehouse.json", warehouse)
    expect run_command("warehouse.json")
      == refusal(2, `"items[0].max_cases": must be 1 to 1000000000`)
  })
}

test "an item stays within its limit, though that takes more trucks" with scenarios {
  warehouse = `
    {"first_day": "2027-01-11", "weeks": 4, "cold_room_liters": 100,
    "suppliers": [{"name": "Northline", "delivery_charge": 100}], "items": [{"name": "Saline",
    "supplier": "Northline", "case_size": 12, "case_price": 30, "holding_per_case_week": 1,
    "max_cases": 4, "demand": [24, 24, 24, 24]}]}
    `

  report = """
    Order calendar
    Order on    Arrives     Supplier   Item    Cases  Early
    2027-01-11  2027-01-11  Northline  Saline      4      2
    2027-01-25  2027-01-25  Northline  Saline      4      2

    Deliveries
    Arrives     Supplier    Goods  Charge
    2027-01-11  Northline  120.00  100.00
    2027-01-25  Northline  120.00  100.00

    Both plans
                            Old plan  New plan   Change
    Trucks                         4         2       -2
    Delivery charges          400.00    200.00  -200.00
    Holding                     0.00      4.00    +4.00
    Waste                       0.00      0.00     0.00
    Total                     400.00    204.00  -196.00
    Purchases                 240.00    240.00     0.00
    Units wasted                   0         0        0
    Cold room peak, liters     0.000     0.000    0.000

    Stock under the new plan, in units
    Item    Opening  Received  Used  Wasted  Closing
    Saline        0        96    96       0        0

    """

  expect_report(warehouse, report)
}

test "items share trucks as far as their limits allow" with scenarios {
  warehouse = `
    {"first_day": "2027-01-11", "weeks": 5, "cold_room_liters": 100,
    "suppliers": [{"name": "Northline", "delivery_charge": 100, "lead_weeks": 1}],
    "items": [{"name": "Gloves", "supplier": "Northline", "case_size": 100, "case_price": 60,
    "holding_per_case_week": 0.5, "stock": [{"units": 100}], "demand": [100, 100, 100, 100,
    100]}, {"name": "Saline", "supplier": "Northline", "case_size": 12, "case_price": 30,
    "holding_per_case_week": 1, "max_cases": 5, "stock": [{"units": 12}], "demand": [12, 24, 12,
    24, 36]}]}
    `

  report = """
    Order calendar
    Order on    Arrives     Supplier   Item    Cases  Early
    2027-01-11  2027-01-18  Northline  Gloves      2      1
                                       Saline      3      1
    2027-01-25  2027-02-01  Northline  Gloves      2      1
                                       Saline      5      3

    Deliveries
    Arrives     Supplier    Goods  Charge
    2027-01-18  Northline  210.00  100.00
    2027-02-01  Northline  270.00  100.00

    Both plans
                            Old plan  New plan   Change
    Trucks                         4         2       -2
    Delivery charges          400.00    200.00  -200.00
    Holding                     0.00      5.00    +5.00
    Waste                       0.00      0.00     0.00
    Total                     400.00    205.00  -195.00
    Purchases                 480.00    480.00     0.00
    Units wasted                   0         0        0
    Cold room peak, liters     0.000     0.000    0.000

    Stock under the new plan, in units
    Item    Opening  Received  Used  Wasted  Closing
    Gloves      100       400   500       0        0
    Saline       12        96   108       0        0

    """

  expect_report(warehouse, report)
}

test "an opened case counts toward the limit" with scenarios {
  warehouse = `
    {"first_day": "2027-01-11", "weeks": 3, "cold_room_liters": 100,
    "suppliers": [{"name": "Northline", "delivery_charge": 100}], "items": [{"name": "Morphine",
    "supplier": "Northline", "case_size": 10, "case_price": 80, "holding_per_case_week": 1,
    "max_cases": 4, "safety_stock": 3, "stock": [{"units": 3}], "demand": [10, 10, 20]}]}
    `

  report = """
    Order calendar
    Order on    Arrives     Supplier   Item      Cases  Early
    2027-01-11  2027-01-11  Northline  Morphine      2      1
    2027-01-25  2027-01-25  Northline  Morphine      2      0

    Deliveries
    Arrives     Supplier    Goods  Charge
    2027-01-11  Northline  160.00  100.00
    2027-01-25  Northline  160.00  100.00

    Both plans
                            Old plan  New plan   Change
    Trucks                         3         2       -1
    Delivery charges          300.00    200.00  -100.00
    Holding                     3.00      4.00    +1.00
    Waste                       0.00      0.00     0.00
    Total                     303.00    204.00   -99.00
    Purchases                 320.00    320.00     0.00
    Units wasted                   0         0        0
    Cold room peak, liters     0.000     0.000    0.000

    Stock under the new plan, in units
    Item      Opening  Received  Used  Wasted  Closing
    Morphine        3        40    40       0        3

    """

  expect_report(warehouse, report)
}

test "exactly at the limit is within it" with scenarios {
  warehouse = `
    {"first_day": "2027-01-11", "weeks": 3, "cold_room_liters": 100,
    "suppliers": [{"name": "Northline", "delivery_charge": 100}], "items": [{"name": "Morphine",
    "supplier": "Northline", "case_size": 10, "case_price": 80, "holding_per_case_week": 1,
    "max_cases": 5, "safety_stock": 3, "stock": [{"units": 3}], "demand": [10, 10, 20]}]}
    `

  report = """
    Order calendar
    Order on    Arrives     Supplier   Item      Cases  Early
    2027-01-11  2027-01-11  Northline  Morphine      4      3

    Deliveries
    Arrives     Supplier    Goods  Charge
    2027-01-11  Northline  320.00  100.00

    Both plans
                            Old plan  New plan   Change
    Trucks                         3         1       -2
    Delivery charges          300.00    100.00  -200.00
    Holding                     3.00      8.00    +5.00
    Waste                       0.00      0.00     0.00
    Total                     303.00    108.00  -195.00
    Purchases                 320.00    320.00     0.00
    Units wasted                   0         0        0
    Cold room peak, liters     0.000     0.000    0.000

    Stock under the new plan, in units
    Item      Opening  Received  Used  Wasted  Closing
    Morphine        3        40    40       0        3

    """

  expect_report(warehouse, report)
}

test "stock on hand or on order may be over the limit, which is only warned of" with scenarios {
  warehouse = `
    {"first_day": "2027-01-11", "weeks": 4, "cold_room_liters": 20,
    "suppliers": [{"name": "Northline", "delivery_charge": 100}, {"name": "Polar",
    "delivery_charge": 150, "lead_weeks": 1}], "items": [{"name": "Insulin",
    "supplier": "Polar", "case_size": 10, "case_price": 400, "holding_per_case_week": 2,
    "cold_liters_per_case": 6, "max_cases": 2, "stock": [{"units": 35}], "demand": [10, 10, 10,
    10]}, {"name": "Plates", "supplier": "Polar", "case_size": 10, "case_price": 50,
    "holding_per_case_week": 1, "demand": [10, 0, 0, 0]}, {"name": "Saline",
    "supplier": "Northline", "case_size": 12, "case_price": 30, "holding_per_case_week": 1,
    "max_cases": 3, "cases_on_order": [1, 4], "demand": [12, 24, 24, 12]}]}
    `

  report = """
    Order calendar
    Order on    Arrives     Supplier   Item     Cases  Early
    2027-01-25  2027-02-01  Polar      Insulin      1      0
    2027-02-01  2027-02-01  Northline  Saline       1      0

    Deliveries
    Arrives     Supplier    Goods  Charge
    2027-01-11  Northline   30.00  100.00
    2027-01-18  Northline  120.00  100.00
    2027-02-01  Northline   30.00  100.00
    2027-02-01  Polar      400.00  150.00

    Both plans
                            Old plan  New plan  Change
    Trucks                         4         4       0
    Delivery charges          450.00    450.00    0.00
    Holding                    16.00     16.00    0.00
    Waste                       0.00      0.00    0.00
    Total                     466.00    466.00    0.00
    Purchases                 430.00    430.00    0.00
    Units wasted                   0         0       0
    Cold room peak, liters    24.000    24.000   0.000

    Stock under the new plan, in units
    Item     Opening  Received  Used  Wasted  Closing
    Insulin       35        10    40       0        5
    Plates         0         0     0       0        0
    Saline         0        72    72       0        0

    Warnings
    Week of 2027-01-11: Plates is short by 10, before any order can arrive.
    Week of 2027-01-11: Insulin is over its limit by 2 cases.
    Week of 2027-01-11: the cold room is over by 4.000 liters.
    Week of 2027-01-18: Insulin is over its limit by 1 case.
    Week of 2027-01-18: Saline is over its limit by 1 case.

    """

  expect_report(warehouse, report)
}

test "a truck is topped up with an item that has space" with scenarios {
  warehouse = `
    {"first_day": "2027-01-11", "weeks": 2, "cold_room_liters": 100,
    "suppliers": [{"name": "Northline", "delivery_charge": 100, "free_delivery_from": 800}],
    "items": [{"name": "Saline", "supplier": "Northline", "case_size": 12, "case_price": 100,
    "holding_per_case_week": 1, "max_cases": 4, "demand": [48, 48]}, {"name": "Gloves",
    "supplier": "Northline", "case_size": 100, "case_price": 100, "holding_per_case_week": 3,
    "demand": [300, 600]}]}
    `

  report = """
    Order calendar
    Order on    Arrives     Supplier   Item    Cases  Early
    2027-01-11  2027-01-11  Northline  Saline      4      0
                                       Gloves      4      1
    2027-01-18  2027-01-18  Northline  Saline      4      0
                                       Gloves      5      0

    Deliveries
    Arrives     Supplier    Goods  Charge
    2027-01-11  Northline  800.00    0.00
    2027-01-18  Northline  900.00    0.00

    Both plans
                            Old plan  New plan   Change
    Trucks                         2         2        0
    Delivery charges          100.00      0.00  -100.00
    Holding                     0.00      3.00    +3.00
    Waste                       0.00      0.00     0.00
    Total                     100.00      3.00   -97.00
    Purchases               1,700.00  1,700.00     0.00
    Units wasted                   0         0        0
    Cold room peak, liters     0.000     0.000    0.000

    Stock under the new plan, in units
    Item    Opening  Received  Used  Wasted  Closing
    Saline        0        96    96       0        0
    Gloves        0       900   900       0        0

    """

  expect_report(warehouse, report)
}

test "each week that ends below safety stock is warned of" with scenarios {
  warehouse = `
    {"first_day": "2027-01-11", "weeks": 3, "cold_room_liters": 0, "suppliers": [{"name": "Polar",
    "delivery_charge": 100, "lead_weeks": 2}], "items": [{"name": "Saline", "supplier": "Polar",
    "case_size": 5, "case_price": 5, "holding_per_case_week": 1, "safety_stock": 10,
    "stock": [{"units": 10}], "demand": [5, 5, 5]}]}
    `

  report = """
    Order calendar
    Order on    Arrives     Supplier  Item    Cases  Early
    2027-01-11  2027-01-25  Polar     Saline      3      0

    Deliveries
    Arrives     Supplier  Goods  Charge
    2027-01-25  Polar     15.00  100.00

    Both plans
                            Old plan  New plan  Change
    Trucks                         1         1       0
    Delivery charges          100.00    100.00    0.00
    Holding                     3.00      3.00    0.00
    Waste                       0.00      0.00    0.00
    Total                     103.00    103.00    0.00
    Purchases                  15.00     15.00    0.00
    Units wasted                   0         0       0
    Cold room peak, liters     0.000     0.000   0.000

    Stock under the new plan, in units
    Item    Opening  Received  Used  Wasted  Closing
    Saline       10        15    15       0       10

    Warnings
    Week of 2027-01-11: Saline is below its safety stock by 5.
    Week of 2027-01-18: Saline is below its safety stock by 10.

    """

  expect_report(warehouse, report)
}

test "a week's low stock is listed after its shortages, and before its limits" with scenarios {
  warehouse = `
    {"first_day": "2027-01-11", "weeks": 4, "cold_room_liters": 0, "suppliers": [{"name": "Polar",
    "delivery_charge": 100, "closed": [{"from": "2027-01-18", "to": "2027-01-25"}]}],
    "items": [{"name": "Insulin", "supplier": "Polar", "case_size": 10, "case_price": 40,
    "holding_per_case_week": 1, "max_cases": 1, "cases_on_order": [0, 0, 2], "demand": [0, 0, 10,
    10]}, {"name": "Plates", "supplier": "Polar", "case_size": 5, "case_price": 5,
    "holding_per_case_week": 1, "shelf_life_weeks": 2, "safety_stock": 5, "demand": [5, 5, 0, 5]},
    {"name": "Reagent", "supplier": "Polar", "case_size": 5, "case_price": 5,
    "holding_per_case_week": 1, "shelf_life_weeks": 2, "safety_stock": 5, "demand": [5, 5, 5,
    5]}]}
    `

  report = """
    Order calendar
    Order on    Arrives     Supplier  Item     Cases  Early
    2027-01-11  2027-01-11  Polar     Plates       3      1
                                      Reagent      3      1
    2027-02-01  2027-02-01  Polar     Plates       2      0
                                      Reagent      2      0

    Deliveries
    Arrives     Supplier  Goods  Charge
    2027-01-11  Polar     30.00  100.00
    2027-01-25  Polar     80.00  100.00
    2027-02-01  Polar     20.00  100.00

    Both plans
                            Old plan  New plan  Change
    Trucks                         3         3       0
    Delivery charges          300.00    300.00    0.00
    Holding                     9.00      9.00    0.00
    Waste                      10.00     10.00    0.00
    Total                     319.00    319.00    0.00
    Purchases                  50.00     50.00    0.00
    Units wasted                  10        10       0
    Cold room peak, liters     0.000     0.000   0.000

    Stock under the new plan, in units
    Item     Opening  Received  Used  Wasted  Closing
    Insulin        0        20    20       0        0
    Plates         0        25    15       5        5
    Reagent        0        25    15       5        5

    Warnings
    Week of 2027-01-25: Reagent is short by 5, while Polar is closed.
    Week of 2027-01-25: Plates is below its safety stock by 5.
    Week of 2027-01-25: Insulin is over its limit by 1 case.

    """

  expect_report(warehouse, report)
}

test "an early case doesn't overfill the cold room to save a truck" with scenarios {
  warehouse = `
    {"first_day": "2027-01-11", "weeks": 4, "cold_room_liters": 3, "suppliers": [{"name": "Polar",
    "delivery_charge": 100}], "items": [{"name": "Plates", "supplier": "Polar", "case_size": 5,
    "case_price": 5, "holding_per_case_week": 1, "cold_liters_per_case": 1, "shelf_life_weeks": 2,
    "demand": [3, 10, 15, 5]}]}
    `

  report = """
    Order calendar
    Order on    Arrives     Supplier  Item    Cases  Early
    2027-01-11  2027-01-11  Polar     Plates      3      2
    2027-01-25  2027-01-25  Polar     Plates      3      0
    2027-02-01  2027-02-01  Polar     Plates      1      0

    Deliveries
    Arrives     Supplier  Goods  Charge
    2027-01-11  Polar     15.00  100.00
    2027-01-25  Polar     15.00  100.00
    2027-02-01  Polar      5.00  100.00

    Both plans
                            Old plan  New plan   Change
    Trucks                         4         3       -1
    Delivery charges          400.00    300.00  -100.00
    Holding                     4.00      4.00     0.00
    Waste                       0.00      2.00    +2.00
    Total                     404.00    306.00   -98.00
    Purchases                  35.00     35.00     0.00
    Units wasted                   0         2       +2
    Cold room peak, liters     4.000     3.000   -1.000

    Stock under the new plan, in units
    Item    Opening  Received  Used  Wasted  Closing
    Plates        0        35    33       2        0

    """

  expect_report(warehouse, report)
}

test "an overfull cold room holds no early case from any supplier" with scenarios {
  warehouse = `
    {"first_day": "2027-01-11", "weeks": 4, "cold_room_liters": 7, "suppliers": [{"name": "Polar",
    "delivery_charge": 100}, {"name": "Northline", "delivery_charge": 60}],
    "items": [{"name": "Plates", "supplier": "Polar", "case_size": 5, "case_price": 5,
    "holding_per_case_week": 1, "cold_liters_per_case": 2, "shelf_life_weeks": 2, "demand": [10,
    3, 20, 10]}, {"name": "Insulin", "supplier": "Northline", "case_size": 10, "case_price": 40,
    "holding_per_case_week": 1, "cold_liters_per_case": 1, "demand": [10, 10, 0, 10]}]}
    `

  report = """
    Order calendar
    Order on    Arrives     Supplier   Item     Cases  Early
    2027-01-11  2027-01-11  Polar      Plates       3      1
    2027-01-11  2027-01-11  Northline  Insulin      1      0
    2027-01-18  2027-01-18  Northline  Insulin      1      0
    2027-01-25  2027-01-25  Polar      Plates       4      0
    2027-02-01  2027-02-01  Polar      Plates       2      0
    2027-02-01  2027-02-01  Northline  Insulin      1      0

    Deliveries
    Arrives     Supplier   Goods  Charge
    2027-01-11  Polar      15.00  100.00
    2027-01-11  Northline  40.00   60.00
    2027-01-18  Northline  40.00   60.00
    2027-01-25  Polar      20.00  100.00
    2027-02-01  Polar      10.00  100.00
    2027-02-01  Northline  40.00   60.00

    Both plans
                            Old plan  New plan   Change
    Trucks                         7         6       -1
    Delivery charges          580.00    480.00  -100.00
    Holding                     3.00      2.00    -1.00
    Waste                       0.00      2.00    +2.00
    Total                     583.00    484.00   -99.00
    Purchases                 165.00    165.00     0.00
    Units wasted                   0         2       +2
    Cold room peak, liters    10.000     8.000   -2.000

    Stock under the new plan, in units
    Item     Opening  Received  Used  Wasted  Closing
    Plates         0        45    43       2        0
    Insulin        0        30    30       0        0

    Warnings
    Week of 2027-01-25: the cold room is over by 1.000 liters.

    """

  expect_report(warehouse, report)
}

test "a truck is moved to keep an item within its limit" with scenarios {
  warehouse = `
    {"first_day": "2027-01-11", "weeks": 6, "cold_room_liters": 0, "suppliers": [{"name": "Polar",
    "delivery_charge": 100}], "items": [{"name": "Plates", "supplier": "Polar", "case_size": 5,
    "case_price": 5, "holding_per_case_week": 1, "shelf_life_weeks": 3, "max_cases": 4,
    "demand": [12, 1, 8, 5, 10, 20]}]}
    `

  report = """
    Order calendar
    Order on    Arrives     Supplier  Item    Cases  Early
    2027-01-11  2027-01-11  Polar     Plates      3      0
    2027-01-18  2027-01-18  Polar     Plates      3      3
    2027-02-08  2027-02-08  Polar     Plates      2      0
    2027-02-15  2027-02-15  Polar     Plates      4      0

    Deliveries
    Arrives     Supplier  Goods  Charge
    2027-01-11  Polar     15.00  100.00
    2027-01-18  Polar     15.00  100.00
    2027-02-08  Polar     10.00  100.00
    2027-02-15  Polar     20.00  100.00

    Both plans
                            Old plan  New plan   Change
    Trucks                         5         4       -1
    Delivery charges          500.00    400.00  -100.00
    Holding                     6.00      8.00    +2.00
    Waste                       0.00      4.00    +4.00
    Total                     506.00    412.00   -94.00
    Purchases                  60.00     60.00     0.00
    Units wasted                   0         4       +4
    Cold room peak, liters     0.000     0.000    0.000

    Stock under the new plan, in units
    Item    Opening  Received  Used  Wasted  Closing
    Plates        0        60    56       4        0

    """

  expect_report(warehouse, report)
}

test "a truck is moved to keep a limit, when that's cheaper too" with scenarios {
  warehouse = `
    {"first_day": "2027-01-11", "weeks": 8, "cold_room_liters": 0, "suppliers": [{"name": "Polar",
    "delivery_charge": 300}], "items": [{"name": "Plates", "supplier": "Polar", "case_size": 5,
    "case_price": 80, "holding_per_case_week": 1, "shelf_life_weeks": 3, "max_cases": 34,
    "safety_stock": 12, "cases_on_order": [0, 0, 0, 0, 13, 13, 13], "demand": [0, 0, 5, 5, 10, 20,
    0, 0]}]}
    `

  report = """
    Order calendar
    Order on    Arrives     Supplier  Item    Cases  Early
    2027-01-11  2027-01-11  Polar     Plates      3      0
    2027-01-18  2027-01-18  Polar     Plates      4      4

    Deliveries
    Arrives     Supplier     Goods  Charge
    2027-01-11  Polar       240.00  300.00
    2027-01-18  Polar       320.00  300.00
    2027-02-08  Polar     1,040.00  300.00
    2027-02-15  Polar     1,040.00  300.00
    2027-02-22  Polar     1,040.00  300.00

    Both plans
                            Old plan  New plan   Change
    Trucks                         6         5       -1
    Delivery charges        1,800.00  1,500.00  -300.00
    Holding                   111.00    109.00    -2.00
    Waste                     960.00    960.00     0.00
    Total                   2,871.00  2,569.00  -302.00
    Purchases                 560.00    560.00     0.00
    Units wasted                  60        60        0
    Cold room peak, liters     0.000     0.000    0.000

    Stock under the new plan, in units
    Item    Opening  Received  Used  Wasted  Closing
    Plates        0       230    40      60      130

    """

  expect_report(warehouse, report)
}
