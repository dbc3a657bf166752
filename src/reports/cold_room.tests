// Whole reports: a cold room that's too small.
import server/scenarios
import ../main { expect_report }

test "an early case doesn't overfill the cold room to save a truck" with scenarios {
  warehouse = `
    {"first_day": "2027-01-11", "weeks": 4, "cold_room_liters": 3, "suppliers": [{"name": "Polar",
    "delivery_charge": 100}], "items": [{"name": "Plates", "supplier": "Polar", "case_size": 5,
    "case_price": 5, "holding_per_case_week": 1, "cold_liters_per_case": 1, "shelf_life_weeks": 2,
    "demand": [3, 10, 15, 5]}]}
    `

  report = """
    Order calendar
    Order on    Arrives     Supplier  Item    Cases  Early
    2027-01-11  2027-01-11  Polar     Plates      3      2
    2027-01-25  2027-01-25  Polar     Plates      3      0
    2027-02-01  2027-02-01  Polar     Plates      1      0

    Deliveries
    Arrives     Supplier  Goods  Charge
    2027-01-11  Polar     15.00  100.00
    2027-01-25  Polar     15.00  100.00
    2027-02-01  Polar      5.00  100.00

    Both plans
                            Old plan  New plan   Change
    Trucks                         4         3       -1
    Delivery charges          400.00    300.00  -100.00
    Holding                     4.00      4.00     0.00
    Waste                       0.00      2.00    +2.00
    Total                     404.00    306.00   -98.00
    Purchases                  35.00     35.00     0.00
    Units wasted                   0         2       +2
    Cold room peak, liters     4.000     3.000   -1.000

    Stock under the new plan, in units
    Item    Opening  Received  Used  Wasted  Closing
    Plates        0        35    33       2        0

    """

  expect_report(warehouse, report)
}

test "an overfull cold room holds no early case from any supplier" with scenarios {
  warehouse = `
    {"first_day": "2027-01-11", "weeks": 4, "cold_room_liters": 7, "suppliers": [{"name": "Polar",
    "delivery_charge": 100}, {"name": "Northline", "delivery_charge": 60}],
    "items": [{"name": "Plates", "supplier": "Polar", "case_size": 5, "case_price": 5,
    "holding_per_case_week": 1, "cold_liters_per_case": 2, "shelf_life_weeks": 2, "demand": [10,
    3, 20, 10]}, {"name": "Insulin", "supplier": "Northline", "case_size": 10, "case_price": 40,
    "holding_per_case_week": 1, "cold_liters_per_case": 1, "demand": [10, 10, 0, 10]}]}
    `

  report = """
    Order calendar
    Order on    Arrives     Supplier   Item     Cases  Early
    2027-01-11  2027-01-11  Polar      Plates       3      1
    2027-01-11  2027-01-11  Northline  Insulin      1      0
    2027-01-18  2027-01-18  Northline  Insulin      1      0
    2027-01-25  2027-01-25  Polar      Plates       4      0
    2027-02-01  2027-02-01  Polar      Plates       2      0
    2027-02-01  2027-02-01  Northline  Insulin      1      0

    Deliveries
    Arrives     Supplier   Goods  Charge
    2027-01-11  Polar      15.00  100.00
    2027-01-11  Northline  40.00   60.00
    2027-01-18  Northline  40.00   60.00
    2027-01-25  Polar      20.00  100.00
    2027-02-01  Polar      10.00  100.00
    2027-02-01  Northline  40.00   60.00

    Both plans
                            Old plan  New plan   Change
    Trucks                         7         6       -1
    Delivery charges          580.00    480.00  -100.00
    Holding                     3.00      2.00    -1.00
    Waste                       0.00      2.00    +2.00
    Total                     583.00    484.00   -99.00
    Purchases                 165.00    165.00     0.00
    Units wasted                   0         2       +2
    Cold room peak, liters    10.000     8.000   -2.000

    Stock under the new plan, in units
    Item     Opening  Received  Used  Wasted  Closing
    Plates         0        45    43       2        0
    Insulin        0        30    30       0        0

    Warnings
    Week of 2027-01-25: the cold room is over by 1.000 liters.

    """

  expect_report(warehouse, report)
}

test "an early case doesn't overfill the cold room to earn free delivery" with scenarios {
  warehouse = `
    {"first_day": "2027-01-11", "weeks": 4, "cold_room_liters": 4, "suppliers": [{"name": "Polar",
    "delivery_charge": 100, "free_delivery_from": 25}], "items": [{"name": "Plates",
    "supplier": "Polar", "case_size": 5, "case_price": 5, "holding_per_case_week": 1,
    "cold_liters_per_case": 1, "shelf_life_weeks": 2, "demand": [1, 8, 12, 0]}, {"name": "Tubes",
    "supplier": "Polar", "case_size": 5, "case_price": 10, "holding_per_case_week": 1,
    "cold_liters_per_case": 1, "demand": [1, 1, 1, 3]}]}
    `

  report = """
    Order calendar
    Order on    Arrives     Supplier  Item    Cases  Early
    2027-01-11  2027-01-11  Polar     Plates      2      1
                                      Tubes       1      0
    2027-01-25  2027-01-25  Polar     Plates      3      0
    2027-02-01  2027-02-01  Polar     Tubes       1      0

    Deliveries
    Arrives     Supplier  Goods  Charge
    2027-01-11  Polar     20.00  100.00
    2027-01-25  Polar     15.00  100.00
    2027-02-01  Polar     10.00  100.00

    Both plans
                            Old plan  New plan   Change
    Trucks                         4         3       -1
    Delivery charges          400.00    300.00  -100.00
    Holding                     8.00      9.00    +1.00
    Waste                       0.00      1.00    +1.00
    Total                     408.00    310.00   -98.00
    Purchases                  45.00     45.00     0.00
    Units wasted                   0         1       +1
    Cold room peak, liters     5.000     4.000   -1.000

    Stock under the new plan, in units
    Item    Opening  Received  Used  Wasted  Closing
    Plates        0        25    21       1        3
    Tubes         0        10     6       0        4

    """

  expect_report(warehouse, report)
}

test "scarce cold space goes to the supplier whose truck costs more" with scenarios {
  warehouse = `
    {"first_day": "2027-01-11", "weeks": 2, "cold_room_liters": 18,
    "suppliers": [{"name": "Northline", "delivery_charge": 60}, {"name": "Polar",
    "delivery_charge": 180}], "items": [{"name": "Insulin", "supplier": "Northline",
    "case_size": 25, "case_price": 410, "holding_per_case_week": 2.5, "cold_liters_per_case": 6,
    "demand": [25, 25]}, {"name": "Vaccine", "supplier": "Polar", "case_size": 10,
    "case_price": 200, "holding_per_case_week": 1, "cold_liters_per_case": 6, "demand": [10, 10]}]}
    `

  report = """
    Order calendar
    Order on    Arrives     Supplier   Item     Cases  Early
    2027-01-11  2027-01-11  Northline  Insulin      1      0
    2027-01-11  2027-01-11  Polar      Vaccine      2      1
    2027-01-18  2027-01-18  Northline  Insulin      1      0

    Deliveries
    Arrives     Supplier    Goods  Charge
    2027-01-11  Northline  410.00   60.00
    2027-01-11  Polar      400.00  180.00
    2027-01-18  Northline  410.00   60.00

    Both plans
                            Old plan  New plan   Change
    Trucks                         4         3       -1
    Delivery charges          480.00    300.00  -180.00
    Holding                     0.00      1.00    +1.00
    Waste                       0.00      0.00     0.00
    Total                     480.00    301.00  -179.00
    Purchases               1,220.00  1,220.00     0.00
    Units wasted                   0         0        0
    Cold room peak, liters    12.000    18.000   +6.000

    Stock under the new plan, in units
    Item     Opening  Received  Used  Wasted  Closing
    Insulin        0        50    50       0        0
    Vaccine        0        20    20       0        0

    """

  expect_report(warehouse, report)
}
