// Whole reports: suppliers that offer free delivery.
import server/scenarios
import ../main { expect_report }

test "cases already on order count toward free delivery, in both plans" with scenarios {
  warehouse = `
    {"first_day": "2027-01-11", "weeks": 3, "cold_room_liters": 100,
    "suppliers": [{"name": "Northline", "delivery_charge": 120, "free_delivery_from": 300}],
    "items": [{"name": "Gloves", "supplier": "Northline", "case_size": 100, "case_price": 100,
    "holding_per_case_week": 2, "cases_on_order": [0, 2], "demand": [300, 300, 300]}]}
    `

  report = """
    Order calendar
    Order on    Arrives     Supplier   Item    Cases  Early
    2027-01-11  2027-01-11  Northline  Gloves      3      0
    2027-01-18  2027-01-18  Northline  Gloves      1      0
    2027-01-25  2027-01-25  Northline  Gloves      3      0

    Deliveries
    Arrives     Supplier    Goods  Charge
    2027-01-11  Northline  300.00    0.00
    2027-01-18  Northline  300.00    0.00
    2027-01-25  Northline  300.00    0.00

    Both plans
                            Old plan  New plan  Change
    Trucks                         3         3       0
    Delivery charges            0.00      0.00    0.00
    Holding                     0.00      0.00    0.00
    Waste                       0.00      0.00    0.00
    Total                       0.00      0.00    0.00
    Purchases                 700.00    700.00    0.00
    Units wasted                   0         0       0
    Cold room peak, liters     0.000     0.000   0.000

    Stock under the new plan, in units
    Item    Opening  Received  Used  Wasted  Closing
    Gloves        0       900   900       0        0

    """

  expect_report(warehouse, report)
}

test "no order is padded to earn free delivery" with scenarios {
  warehouse = `
    {"first_day": "2027-01-11", "weeks": 2, "cold_room_liters": 100,
    "suppliers": [{"name": "Northline", "delivery_charge": 120, "free_delivery_from": 500}],
    "items": [{"name": "Gloves", "supplier": "Northline", "case_size": 100,
    "case_price": 166.33, "holding_per_case_week": 1, "demand": [200, 100]}, {"name": "Swabs",
    "supplier": "Northline", "case_size": 10, "case_price": 1, "holding_per_case_week": 0.05,
    "demand": [10, 0]}]}
    `

  report = """
    Order calendar
    Order on    Arrives     Supplier   Item    Cases  Early
    2027-01-11  2027-01-11  Northline  Gloves      3      1
                                       Swabs       1      0

    Deliveries
    Arrives     Supplier    Goods  Charge
    2027-01-11  Northline  499.99  120.00

    Both plans
                            Old plan  New plan   Change
    Trucks                         2         1       -1
    Delivery charges          240.00    120.00  -120.00
    Holding                     0.00      1.00    +1.00
    Waste                       0.00      0.00     0.00
    Total                     240.00    121.00  -119.00
    Purchases                 499.99    499.99     0.00
    Units wasted                   0         0        0
    Cold room peak, liters     0.000     0.000    0.000

    Stock under the new plan, in units
    Item    Opening  Received  Used  Wasted  Closing
    Gloves        0       300   300       0        0
    Swabs         0        10    10       0        0

    """

  expect_report(warehouse, report)
}

test "part of the next order is brought forward to make a truck free" with scenarios {
  warehouse = `
    {"first_day": "2027-01-11", "weeks": 2, "cold_room_liters": 100,
    "suppliers": [{"name": "Northline", "delivery_charge": 50, "free_delivery_from": 500}],
    "items": [{"name": "Gloves", "supplier": "Northline", "case_size": 100, "case_price": 100,
    "holding_per_case_week": 4, "demand": [400, 900]}]}
    `

  report = """
    Order calendar
    Order on    Arrives     Supplier   Item    Cases  Early
    2027-01-11  2027-01-11  Northline  Gloves      5      1
    2027-01-18  2027-01-18  Northline  Gloves      8      0

    Deliveries
    Arrives     Supplier    Goods  Charge
    2027-01-11  Northline  500.00    0.00
    2027-01-18  Northline  800.00    0.00

    Both plans
                            Old plan  New plan  Change
    Trucks                         2         2       0
    Delivery charges           50.00      0.00  -50.00
    Holding                     0.00      4.00   +4.00
    Waste                       0.00      0.00    0.00
    Total                      50.00      4.00  -46.00
    Purchases               1,300.00  1,300.00    0.00
    Units wasted                   0         0       0
    Cold room peak, liters     0.000     0.000   0.000

    Stock under the new plan, in units
    Item    Opening  Received   Used  Wasted  Closing
    Gloves        0     1,300  1,300       0        0

    """

  expect_report(warehouse, report)
}

test "a truck is topped up with an item that has space" with scenarios {
  warehouse = `
    {"first_day": "2027-01-11", "weeks": 2, "cold_room_liters": 100,
    "suppliers": [{"name": "Northline", "delivery_charge": 100, "free_delivery_from": 800}],
    "items": [{"name": "Saline", "supplier": "Northline", "case_size": 12, "case_price": 100,
    "holding_per_case_week": 1, "max_cases": 4, "demand": [48, 48]}, {"name": "Gloves",
    "supplier": "Northline", "case_size": 100, "case_price": 100, "holding_per_case_week": 3,
    "demand": [300, 600]}]}
    `

  report = """
    Order calendar
    Order on    Arrives     Supplier   Item    Cases  Early
    2027-01-11  2027-01-11  Northline  Saline      4      0
                                       Gloves      4      1
    2027-01-18  2027-01-18  Northline  Saline      4      0
                                       Gloves      5      0

    Deliveries
    Arrives     Supplier    Goods  Charge
    2027-01-11  Northline  800.00    0.00
    2027-01-18  Northline  900.00    0.00

    Both plans
                            Old plan  New plan   Change
    Trucks                         2         2        0
    Delivery charges          100.00      0.00  -100.00
    Holding                     0.00      3.00    +3.00
    Waste                       0.00      0.00     0.00
    Total                     100.00      3.00   -97.00
    Purchases               1,700.00  1,700.00     0.00
    Units wasted                   0         0        0
    Cold room peak, liters     0.000     0.000    0.000

    Stock under the new plan, in units
    Item    Opening  Received  Used  Wasted  Closing
    Saline        0        96    96       0        0
    Gloves        0       900   900       0        0

    """

  expect_report(warehouse, report)
}

test "trucks are topped up after one is changed to keep a limit" with scenarios {
  warehouse = `
    {"first_day": "2027-01-11", "weeks": 6, "cold_room_liters": 0, "suppliers": [{"name": "Polar",
    "delivery_charge": 30, "free_delivery_from": 15}], "items": [{"name": "Plates",
    "supplier": "Polar", "case_size": 5, "case_price": 5, "holding_per_case_week": 0,
    "shelf_life_weeks": 4, "max_cases": 4, "demand": [0, 5, 3, 3, 10, 20]}]}
    `

  report = """
    Order calendar
    Order on    Arrives     Supplier  Item    Cases  Early
    2027-01-11  2027-01-11  Polar     Plates      3      3
    2027-02-08  2027-02-08  Polar     Plates      3      1
    2027-02-15  2027-02-15  Polar     Plates      3      0

    Deliveries
    Arrives     Supplier  Goods  Charge
    2027-01-11  Polar     15.00    0.00
    2027-02-08  Polar     15.00    0.00
    2027-02-15  Polar     15.00    0.00

    Both plans
                            Old plan  New plan   Change
    Trucks                         5         3       -2
    Delivery charges          120.00      0.00  -120.00
    Holding                     0.00      0.00     0.00
    Waste                       0.00      4.00    +4.00
    Total                     120.00      4.00  -116.00
    Purchases                  45.00     45.00     0.00
    Units wasted                   0         4       +4
    Cold room peak, liters     0.000     0.000    0.000

    Stock under the new plan, in units
    Item    Opening  Received  Used  Wasted  Closing
    Plates        0        45    41       4        0

    """

  expect_report(warehouse, report)
}

test "stock may be bought early, expire and be bought again, for a free truck" with scenarios {
  warehouse = `
    {"first_day": "2027-01-11", "weeks": 3, "cold_room_liters": 0, "suppliers": [{"name": "Polar",
    "delivery_charge": 100, "free_delivery_from": 20}], "items": [{"name": "Plates",
    "supplier": "Polar", "case_size": 5, "case_price": 5, "holding_per_case_week": 1,
    "shelf_life_weeks": 2, "safety_stock": 10, "demand": [0, 8, 0]}]}
    `

  report = """
    Order calendar
    Order on    Arrives     Supplier  Item    Cases  Early
    2027-01-11  2027-01-11  Polar     Plates      4      2
    2027-01-25  2027-01-25  Polar     Plates      2      0

    Deliveries
    Arrives     Supplier  Goods  Charge
    2027-01-11  Polar     20.00    0.00
    2027-01-25  Polar     10.00  100.00

    Both plans
                            Old plan  New plan   Change
    Trucks                         2         2        0
    Delivery charges          200.00    100.00  -100.00
    Holding                     7.00      9.00    +2.00
    Waste                       2.00     12.00   +10.00
    Total                     209.00    121.00   -88.00
    Purchases                  20.00     30.00   +10.00
    Units wasted                   2        12      +10
    Cold room peak, liters     0.000     0.000    0.000

    Stock under the new plan, in units
    Item    Opening  Received  Used  Wasted  Closing
    Plates        0        30     8      12       10

    """

  expect_report(warehouse, report)
}
