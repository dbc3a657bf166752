// Whole reports: suppliers that close.
import server/scenarios
import ../main { expect_report }

test "both plans stock up for a closure, and orders may be placed during it" with scenarios {
  warehouse = `
    {"first_day": "2027-01-11", "weeks": 6, "cold_room_liters": 100,
    "suppliers": [{"name": "Northline", "delivery_charge": 20, "lead_weeks": 1,
    "closed": [{"from": "2027-01-12", "to": "2027-01-17"}, {"from": "2027-01-25",
    "to": "2027-02-01"}, {"from": "2026-12-24", "to": "2027-01-03"}]}],
    "items": [{"name": "Saline", "supplier": "Northline", "case_size": 12, "case_price": 31.5,
    "holding_per_case_week": 6, "safety_stock": 12, "stock": [{"units": 24}],
    "demand": [12, 24, 24, 24, 24, 24]}]}
    `

  report = """
    Order calendar
    Order on    Arrives     Supplier   Item    Cases  Early
    2027-01-11  2027-01-18  Northline  Saline      6      4
    2027-02-01  2027-02-08  Northline  Saline      4      2

    Deliveries
    Arrives     Supplier    Goods  Charge
    2027-01-18  Northline  189.00   20.00
    2027-02-08  Northline  126.00   20.00

    Both plans
                            Old plan  New plan  Change
    Trucks                         3         2      -1
    Delivery charges           60.00     40.00  -20.00
    Holding                    72.00     84.00  +12.00
    Waste                       0.00      0.00    0.00
    Total                     132.00    124.00   -8.00
    Purchases                 315.00    315.00    0.00
    Units wasted                   0         0       0
    Cold room peak, liters     0.000     0.000   0.000

    Stock under the new plan, in units
    Item    Opening  Received  Used  Wasted  Closing
    Saline       24       120   132       0       12

    """

  expect_report(warehouse, report)
}

test "an item runs short in the closed weeks that no delivery lasts to" with scenarios {
  warehouse = `
    {"first_day": "2027-01-11", "weeks": 6, "cold_room_liters": 100,
    "suppliers": [{"name": "Polar", "delivery_charge": 180, "lead_weeks": 1,
    "closed": [{"from": "2027-01-20", "to": "2027-02-10"}]}], "items": [{"name": "Plates",
    "supplier": "Polar", "case_size": 10, "case_price": 95, "holding_per_case_week": 1,
    "shelf_life_weeks": 2, "cold_liters_per_case": 14, "demand": [10, 10, 10, 10, 10, 10]}]}
    `

  report = """
    Order calendar
    Order on    Arrives     Supplier  Item    Cases  Early
    2027-01-11  2027-01-18  Polar     Plates      2      1
    2027-02-08  2027-02-15  Polar     Plates      1      0

    Deliveries
    Arrives     Supplier   Goods  Charge
    2027-01-18  Polar     190.00  180.00
    2027-02-15  Polar      95.00  180.00

    Both plans
                            Old plan  New plan  Change
    Trucks                         2         2       0
    Delivery charges          360.00    360.00    0.00
    Holding                     1.00      1.00    0.00
    Waste                       0.00      0.00    0.00
    Total                     361.00    361.00    0.00
    Purchases                 285.00    285.00    0.00
    Units wasted                   0         0       0
    Cold room peak, liters    28.000    28.000   0.000

    Stock under the new plan, in units
    Item    Opening  Received  Used  Wasted  Closing
    Plates        0        30    30       0        0

    Warnings
    Week of 2027-01-11: Plates is short by 10, before any order can arrive.
    Week of 2027-02-01: Plates is short by 10, while Polar is closed.
    Week of 2027-02-08: Plates is short by 10, while Polar is closed.

    """

  expect_report(warehouse, report)
}

test "nothing joins a truck on a closed day, and covering it may overfill the cold room"
    with scenarios {
  warehouse = `
    {"first_day": "2027-01-11", "weeks": 3, "cold_room_liters": 25,
    "suppliers": [{"name": "Polar", "delivery_charge": 180, "free_delivery_from": 1000,
    "closed": [{"from": "2027-01-18", "to": "2027-01-25"}]}], "items": [{"name": "Insulin",
    "supplier": "Polar", "case_size": 25, "case_price": 410, "holding_per_case_week": 2.5,
    "cold_liters_per_case": 6, "cases_on_order": [0, 1], "demand": [50, 50, 50]}]}
    `

  report = """
    Order calendar
    Order on    Arrives     Supplier  Item     Cases  Early
    2027-01-11  2027-01-11  Polar     Insulin      5      3

    Deliveries
    Arrives     Supplier     Goods  Charge
    2027-01-11  Polar     2,050.00    0.00
    2027-01-18  Polar       410.00  180.00

    Both plans
                            Old plan  New plan  Change
    Trucks                         2         2       0
    Delivery charges          180.00    180.00    0.00
    Holding                    12.50     12.50    0.00
    Waste                       0.00      0.00    0.00
    Total                     192.50    192.50    0.00
    Purchases               2,050.00  2,050.00    0.00
    Units wasted                   0         0       0
    Cold room peak, liters    30.000    30.000   0.000

    Stock under the new plan, in units
    Item     Opening  Received  Used  Wasted  Closing
    Insulin        0       150   150       0        0

    Warnings
    Week of 2027-01-11: the cold room is over by 5.000 liters.

    """

  expect_report(warehouse, report)
}
