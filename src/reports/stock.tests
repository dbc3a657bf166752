// Whole reports: stock that expires, and trucks and their costs.
import server/scenarios
import ../main { expect_report }

test "the report lists every truck, and each plan's purchases" with scenarios {
  warehouse = `
    {"first_day": "2027-01-11", "weeks": 4, "cold_room_liters": 100,
    "suppliers": [{"name": "Northline", "delivery_charge": 120, "lead_weeks": 2},
    {"name": "Polar", "delivery_charge": 180}], "items": [{"name": "Gloves",
    "supplier": "Northline", "case_size": 100, "case_price": 620, "holding_per_case_week": 1,
    "stock": [{"units": 100}], "cases_on_order": [0, 1], "demand": [100, 100, 200, 200]},
    {"name": "Insulin", "supplier": "Polar", "case_size": 25, "case_price": 410,
    "holding_per_case_week": 2.5, "cold_liters_per_case": 6, "demand": [0, 25, 25, 0]}]}
    `

  report = """
    Order calendar
    Order on    Arrives     Supplier   Item     Cases  Early
    2027-01-11  2027-01-25  Northline  Gloves       4      2
    2027-01-18  2027-01-18  Polar      Insulin      2      1

    Deliveries
    Arrives     Supplier      Goods  Charge
    2027-01-18  Northline    620.00  120.00
    2027-01-18  Polar        820.00  180.00
    2027-01-25  Northline  2,480.00  120.00

    Both plans
                            Old plan  New plan   Change
    Trucks                         5         3       -2
    Delivery charges          720.00    420.00  -300.00
    Holding                     0.00      4.50    +4.50
    Waste                       0.00      0.00     0.00
    Total                     720.00    424.50  -295.50
    Purchases               3,300.00  3,300.00     0.00
    Units wasted                   0         0        0
    Cold room peak, liters     6.000    12.000   +6.000

    Stock under the new plan, in units
    Item     Opening  Received  Used  Wasted  Closing
    Gloves       100       500   600       0        0
    Insulin        0        50    50       0        0

    """

  expect_report(warehouse, report)
}

test "undated stock isn't used after the item's shelf life" with scenarios {
  warehouse = `
    {"first_day": "2027-01-11", "weeks": 5, "cold_room_liters": 0,
    "suppliers": [{"name": "Polar", "delivery_charge": 180}],
    "items": [{"name": "Plates", "supplier": "Polar", "case_size": 100, "case_price": 95,
    "holding_per_case_week": 1, "shelf_life_weeks": 3, "stock": [{"units": 500}],
    "demand": [100, 100, 100, 100, 100]}]}
    `

  report = """
    Order calendar
    Order on    Arrives     Supplier  Item    Cases  Early
    2027-02-01  2027-02-01  Polar     Plates      2      1

    Deliveries
    Arrives     Supplier   Goods  Charge
    2027-02-01  Polar     190.00  180.00

    Both plans
                            Old plan  New plan   Change
    Trucks                         2         1       -1
    Delivery charges          360.00    180.00  -180.00
    Holding                     9.00     10.00    +1.00
    Waste                     190.00    190.00     0.00
    Total                     559.00    380.00  -179.00
    Purchases                 190.00    190.00     0.00
    Units wasted                 200       200        0
    Cold room peak, liters     0.000     0.000    0.000

    Stock under the new plan, in units
    Item    Opening  Received  Used  Wasted  Closing
    Plates      500       200   500     200        0

    """

  expect_report(warehouse, report)
}

test "a lot is used only in the weeks that it lasts through" with scenarios {
  warehouse = `
    {"first_day": "2027-01-11", "weeks": 4, "cold_room_liters": 0,
    "suppliers": [{"name": "Northline", "delivery_charge": 120, "lead_weeks": 2}],
    "items": [{"name": "Saline", "supplier": "Northline", "case_size": 12, "case_price": 31.5,
    "holding_per_case_week": 0.6, "shelf_life_weeks": 3, "stock": [{"units": 5}, {"units": 7,
    "expires": "2027-01-16"}, {"units": 13, "expires": "2027-01-17"}],
    "demand": [10, 10, 10, 10]}]}
    `

  report = """
    Order calendar
    Order on    Arrives     Supplier   Item    Cases  Early
    2027-01-11  2027-01-25  Northline  Saline      2      1

    Deliveries
    Arrives     Supplier   Goods  Charge
    2027-01-25  Northline  63.00  120.00

    Both plans
                            Old plan  New plan   Change
    Trucks                         2         1       -1
    Delivery charges          240.00    120.00  -120.00
    Holding                     1.80      2.40    +0.60
    Waste                      26.26     26.26     0.00
    Total                     268.06    148.66  -119.40
    Purchases                  63.00     63.00     0.00
    Units wasted                  10        10        0
    Cold room peak, liters     0.000     0.000    0.000

    Stock under the new plan, in units
    Item    Opening  Received  Used  Wasted  Closing
    Saline       25        24    35      10        4

    Warnings
    Week of 2027-01-18: Saline is short by 5, before any order can arrive.

    """

  expect_report(warehouse, report)
}

test "with enough stock, nothing is ordered and no truck is listed" with scenarios {
  warehouse = `
    {"first_day": "2027-01-11", "weeks": 3, "cold_room_liters": 0,
    "suppliers": [{"name": "Northline", "delivery_charge": 120}], "items": [{"name": "Gloves",
    "supplier": "Northline", "case_size": 100, "case_price": 62, "holding_per_case_week": 0.8,
    "stock": [{"units": 300}], "demand": [100, 50, 100]}]}
    `

  report = """
    Order calendar
    Nothing has to be ordered.

    Both plans
                            Old plan  New plan  Change
    Trucks                         0         0       0
    Delivery charges            0.00      0.00    0.00
    Holding                     4.00      4.00    0.00
    Waste                       0.00      0.00    0.00
    Total                       4.00      4.00    0.00
    Purchases                   0.00      0.00    0.00
    Units wasted                   0         0       0
    Cold room peak, liters     0.000     0.000   0.000

    Stock under the new plan, in units
    Item    Opening  Received  Used  Wasted  Closing
    Gloves      300         0   250       0       50

    """

  expect_report(warehouse, report)
}
