// Whole reports: items that have limits.
import server/scenarios
import ../main { expect_report }

test "an item stays within its limit, though that takes more trucks" with scenarios {
  warehouse = `
    {"first_day": "2027-01-11", "weeks": 4, "cold_room_liters": 100,
    "suppliers": [{"name": "Northline", "delivery_charge": 100}], "items": [{"name": "Saline",
    "supplier": "Northline", "case_size": 12, "case_price": 30, "holding_per_case_week": 1,
    "max_cases": 4, "demand": [24, 24, 24, 24]}]}
    `

  report = """
    Order calendar
    Order on    Arrives     Supplier   Item    Cases  Early
    2027-01-11  2027-01-11  Northline  Saline      4      2
    2027-01-25  2027-01-25  Northline  Saline      4      2

    Deliveries
    Arrives     Supplier    Goods  Charge
    2027-01-11  Northline  120.00  100.00
    2027-01-25  Northline  120.00  100.00

    Both plans
                            Old plan  New plan   Change
    Trucks                         4         2       -2
    Delivery charges          400.00    200.00  -200.00
    Holding                     0.00      4.00    +4.00
    Waste                       0.00      0.00     0.00
    Total                     400.00    204.00  -196.00
    Purchases                 240.00    240.00     0.00
    Units wasted                   0         0        0
    Cold room peak, liters     0.000     0.000    0.000

    Stock under the new plan, in units
    Item    Opening  Received  Used  Wasted  Closing
    Saline        0        96    96       0        0

    """

  expect_report(warehouse, report)
}

test "items share trucks as far as their limits allow" with scenarios {
  warehouse = `
    {"first_day": "2027-01-11", "weeks": 5, "cold_room_liters": 100,
    "suppliers": [{"name": "Northline", "delivery_charge": 100, "lead_weeks": 1}],
    "items": [{"name": "Gloves", "supplier": "Northline", "case_size": 100, "case_price": 60,
    "holding_per_case_week": 0.5, "stock": [{"units": 100}], "demand": [100, 100, 100, 100,
    100]}, {"name": "Saline", "supplier": "Northline", "case_size": 12, "case_price": 30,
    "holding_per_case_week": 1, "max_cases": 5, "stock": [{"units": 12}], "demand": [12, 24, 12,
    24, 36]}]}
    `

  report = """
    Order calendar
    Order on    Arrives     Supplier   Item    Cases  Early
    2027-01-11  2027-01-18  Northline  Gloves      2      1
                                       Saline      3      1
    2027-01-25  2027-02-01  Northline  Gloves      2      1
                                       Saline      5      3

    Deliveries
    Arrives     Supplier    Goods  Charge
    2027-01-18  Northline  210.00  100.00
    2027-02-01  Northline  270.00  100.00

    Both plans
                            Old plan  New plan   Change
    Trucks                         4         2       -2
    Delivery charges          400.00    200.00  -200.00
    Holding                     0.00      5.00    +5.00
    Waste                       0.00      0.00     0.00
    Total                     400.00    205.00  -195.00
    Purchases                 480.00    480.00     0.00
    Units wasted                   0         0        0
    Cold room peak, liters     0.000     0.000    0.000

    Stock under the new plan, in units
    Item    Opening  Received  Used  Wasted  Closing
    Gloves      100       400   500       0        0
    Saline       12        96   108       0        0

    """

  expect_report(warehouse, report)
}

test "an opened case counts toward the limit" with scenarios {
  warehouse = `
    {"first_day": "2027-01-11", "weeks": 3, "cold_room_liters": 100,
    "suppliers": [{"name": "Northline", "delivery_charge": 100}], "items": [{"name": "Morphine",
    "supplier": "Northline", "case_size": 10, "case_price": 80, "holding_per_case_week": 1,
    "max_cases": 4, "safety_stock": 3, "stock": [{"units": 3}], "demand": [10, 10, 20]}]}
    `

  report = """
    Order calendar
    Order on    Arrives     Supplier   Item      Cases  Early
    2027-01-11  2027-01-11  Northline  Morphine      2      1
    2027-01-25  2027-01-25  Northline  Morphine      2      0

    Deliveries
    Arrives     Supplier    Goods  Charge
    2027-01-11  Northline  160.00  100.00
    2027-01-25  Northline  160.00  100.00

    Both plans
                            Old plan  New plan   Change
    Trucks                         3         2       -1
    Delivery charges          300.00    200.00  -100.00
    Holding                     3.00      4.00    +1.00
    Waste                       0.00      0.00     0.00
    Total                     303.00    204.00   -99.00
    Purchases                 320.00    320.00     0.00
    Units wasted                   0         0        0
    Cold room peak, liters     0.000     0.000    0.000

    Stock under the new plan, in units
    Item      Opening  Received  Used  Wasted  Closing
    Morphine        3        40    40       0        3

    """

  expect_report(warehouse, report)
}

test "exactly at the limit is within it" with scenarios {
  warehouse = `
    {"first_day": "2027-01-11", "weeks": 3, "cold_room_liters": 100,
    "suppliers": [{"name": "Northline", "delivery_charge": 100}], "items": [{"name": "Morphine",
    "supplier": "Northline", "case_size": 10, "case_price": 80, "holding_per_case_week": 1,
    "max_cases": 5, "safety_stock": 3, "stock": [{"units": 3}], "demand": [10, 10, 20]}]}
    `

  report = """
    Order calendar
    Order on    Arrives     Supplier   Item      Cases  Early
    2027-01-11  2027-01-11  Northline  Morphine      4      3

    Deliveries
    Arrives     Supplier    Goods  Charge
    2027-01-11  Northline  320.00  100.00

    Both plans
                            Old plan  New plan   Change
    Trucks                         3         1       -2
    Delivery charges          300.00    100.00  -200.00
    Holding                     3.00      8.00    +5.00
    Waste                       0.00      0.00     0.00
    Total                     303.00    108.00  -195.00
    Purchases                 320.00    320.00     0.00
    Units wasted                   0         0        0
    Cold room peak, liters     0.000     0.000    0.000

    Stock under the new plan, in units
    Item      Opening  Received  Used  Wasted  Closing
    Morphine        3        40    40       0        3

    """

  expect_report(warehouse, report)
}

test "a truck is moved to keep an item within its limit" with scenarios {
  warehouse = `
    {"first_day": "2027-01-11", "weeks": 6, "cold_room_liters": 0, "suppliers": [{"name": "Polar",
    "delivery_charge": 100}], "items": [{"name": "Plates", "supplier": "Polar", "case_size": 5,
    "case_price": 5, "holding_per_case_week": 1, "shelf_life_weeks": 3, "max_cases": 4,
    "demand": [12, 1, 8, 5, 10, 20]}]}
    `

  report = """
    Order calendar
    Order on    Arrives     Supplier  Item    Cases  Early
    2027-01-11  2027-01-11  Polar     Plates      3      0
    2027-01-18  2027-01-18  Polar     Plates      3      3
    2027-02-08  2027-02-08  Polar     Plates      2      0
    2027-02-15  2027-02-15  Polar     Plates      4      0

    Deliveries
    Arrives     Supplier  Goods  Charge
    2027-01-11  Polar     15.00  100.00
    2027-01-18  Polar     15.00  100.00
    2027-02-08  Polar     10.00  100.00
    2027-02-15  Polar     20.00  100.00

    Both plans
                            Old plan  New plan   Change
    Trucks                         5         4       -1
    Delivery charges          500.00    400.00  -100.00
    Holding                     6.00      8.00    +2.00
    Waste                       0.00      4.00    +4.00
    Total                     506.00    412.00   -94.00
    Purchases                  60.00     60.00     0.00
    Units wasted                   0         4       +4
    Cold room peak, liters     0.000     0.000    0.000

    Stock under the new plan, in units
    Item    Opening  Received  Used  Wasted  Closing
    Plates        0        60    56       4        0

    """

  expect_report(warehouse, report)
}

test "a truck is moved to keep a limit, when that's cheaper too" with scenarios {
  warehouse = `
    {"first_day": "2027-01-11", "weeks": 8, "cold_room_liters": 0, "suppliers": [{"name": "Polar",
    "delivery_charge": 300}], "items": [{"name": "Plates", "supplier": "Polar", "case_size": 5,
    "case_price": 80, "holding_per_case_week": 1, "shelf_life_weeks": 3, "max_cases": 34,
    "safety_stock": 12, "cases_on_order": [0, 0, 0, 0, 13, 13, 13], "demand": [0, 0, 5, 5, 10, 20,
    0, 0]}]}
    `

  report = """
    Order calendar
    Order on    Arrives     Supplier  Item    Cases  Early
    2027-01-11  2027-01-11  Polar     Plates      3      0
    2027-01-18  2027-01-18  Polar     Plates      4      4

    Deliveries
    Arrives     Supplier     Goods  Charge
    2027-01-11  Polar       240.00  300.00
    2027-01-18  Polar       320.00  300.00
    2027-02-08  Polar     1,040.00  300.00
    2027-02-15  Polar     1,040.00  300.00
    2027-02-22  Polar     1,040.00  300.00

    Both plans
                            Old plan  New plan   Change
    Trucks                         6         5       -1
    Delivery charges        1,800.00  1,500.00  -300.00
    Holding                   111.00    109.00    -2.00
    Waste                     960.00    960.00     0.00
    Total                   2,871.00  2,569.00  -302.00
    Purchases                 560.00    560.00     0.00
    Units wasted                  60        60        0
    Cold room peak, liters     0.000     0.000    0.000

    Stock under the new plan, in units
    Item    Opening  Received  Used  Wasted  Closing
    Plates        0       230    40      60      130

    """

  expect_report(warehouse, report)
}
