// Whole reports: the warnings and their order.
import server/scenarios
import ../main { expect_report }

test "each week that ends below safety stock is warned of" with scenarios {
  warehouse = `
    {"first_day": "2027-01-11", "weeks": 3, "cold_room_liters": 0, "suppliers": [{"name": "Polar",
    "delivery_charge": 100, "lead_weeks": 2}], "items": [{"name": "Saline", "supplier": "Polar",
    "case_size": 5, "case_price": 5, "holding_per_case_week": 1, "safety_stock": 10,
    "stock": [{"units": 10}], "demand": [5, 5, 5]}]}
    `

  report = """
    Order calendar
    Order on    Arrives     Supplier  Item    Cases  Early
    2027-01-11  2027-01-25  Polar     Saline      3      0

    Deliveries
    Arrives     Supplier  Goods  Charge
    2027-01-25  Polar     15.00  100.00

    Both plans
                            Old plan  New plan  Change
    Trucks                         1         1       0
    Delivery charges          100.00    100.00    0.00
    Holding                     3.00      3.00    0.00
    Waste                       0.00      0.00    0.00
    Total                     103.00    103.00    0.00
    Purchases                  15.00     15.00    0.00
    Units wasted                   0         0       0
    Cold room peak, liters     0.000     0.000   0.000

    Stock under the new plan, in units
    Item    Opening  Received  Used  Wasted  Closing
    Saline       10        15    15       0       10

    Warnings
    Week of 2027-01-11: Saline is below its safety stock by 5.
    Week of 2027-01-18: Saline is below its safety stock by 10.

    """

  expect_report(warehouse, report)
}

test "stock on hand or on order may be over the limit, which is only warned of" with scenarios {
  warehouse = `
    {"first_day": "2027-01-11", "weeks": 4, "cold_room_liters": 20,
    "suppliers": [{"name": "Northline", "delivery_charge": 100}, {"name": "Polar",
    "delivery_charge": 150, "lead_weeks": 1}], "items": [{"name": "Insulin",
    "supplier": "Polar", "case_size": 10, "case_price": 400, "holding_per_case_week": 2,
    "cold_liters_per_case": 6, "max_cases": 2, "stock": [{"units": 35}], "demand": [10, 10, 10,
    10]}, {"name": "Plates", "supplier": "Polar", "case_size": 10, "case_price": 50,
    "holding_per_case_week": 1, "demand": [10, 0, 0, 0]}, {"name": "Saline",
    "supplier": "Northline", "case_size": 12, "case_price": 30, "holding_per_case_week": 1,
    "max_cases": 3, "cases_on_order": [1, 4], "demand": [12, 24, 24, 12]}]}
    `

  report = """
    Order calendar
    Order on    Arrives     Supplier   Item     Cases  Early
    2027-01-25  2027-02-01  Polar      Insulin      1      0
    2027-02-01  2027-02-01  Northline  Saline       1      0

    Deliveries
    Arrives     Supplier    Goods  Charge
    2027-01-11  Northline   30.00  100.00
    2027-01-18  Northline  120.00  100.00
    2027-02-01  Northline   30.00  100.00
    2027-02-01  Polar      400.00  150.00

    Both plans
                            Old plan  New plan  Change
    Trucks                         4         4       0
    Delivery charges          450.00    450.00    0.00
    Holding                    16.00     16.00    0.00
    Waste                       0.00      0.00    0.00
    Total                     466.00    466.00    0.00
    Purchases                 430.00    430.00    0.00
    Units wasted                   0         0       0
    Cold room peak, liters    24.000    24.000   0.000

    Stock under the new plan, in units
    Item     Opening  Received  Used  Wasted  Closing
    Insulin       35        10    40       0        5
    Plates         0         0     0       0        0
    Saline         0        72    72       0        0

    Warnings
    Week of 2027-01-11: Plates is short by 10, before any order can arrive.
    Week of 2027-01-11: Insulin is over its limit by 2 cases.
    Week of 2027-01-11: the cold room is over by 4.000 liters.
    Week of 2027-01-18: Insulin is over its limit by 1 case.
    Week of 2027-01-18: Saline is over its limit by 1 case.

    """

  expect_report(warehouse, report)
}

test "a week's low stock is listed after its shortages, and before its limits" with scenarios {
  warehouse = `
    {"first_day": "2027-01-11", "weeks": 4, "cold_room_liters": 0, "suppliers": [{"name": "Polar",
    "delivery_charge": 100, "closed": [{"from": "2027-01-18", "to": "2027-01-25"}]}],
    "items": [{"name": "Insulin", "supplier": "Polar", "case_size": 10, "case_price": 40,
    "holding_per_case_week": 1, "max_cases": 1, "cases_on_order": [0, 0, 2], "demand": [0, 0, 10,
    10]}, {"name": "Plates", "supplier": "Polar", "case_size": 5, "case_price": 5,
    "holding_per_case_week": 1, "shelf_life_weeks": 2, "safety_stock": 5, "demand": [5, 5, 0, 5]},
    {"name": "Reagent", "supplier": "Polar", "case_size": 5, "case_price": 5,
    "holding_per_case_week": 1, "shelf_life_weeks": 2, "safety_stock": 5, "demand": [5, 5, 5,
    5]}]}
    `

  report = """
    Order calendar
    Order on    Arrives     Supplier  Item     Cases  Early
    2027-01-11  2027-01-11  Polar     Plates       3      1
                                      Reagent      3      1
    2027-02-01  2027-02-01  Polar     Plates       2      0
                                      Reagent      2      0

    Deliveries
    Arrives     Supplier  Goods  Charge
    2027-01-11  Polar     30.00  100.00
    2027-01-25  Polar     80.00  100.00
    2027-02-01  Polar     20.00  100.00

    Both plans
                            Old plan  New plan  Change
    Trucks                         3         3       0
    Delivery charges          300.00    300.00    0.00
    Holding                     9.00      9.00    0.00
    Waste                      10.00     10.00    0.00
    Total                     319.00    319.00    0.00
    Purchases                  50.00     50.00    0.00
    Units wasted                  10        10       0
    Cold room peak, liters     0.000     0.000   0.000

    Stock under the new plan, in units
    Item     Opening  Received  Used  Wasted  Closing
    Insulin        0        20    20       0        0
    Plates         0        25    15       5        5
    Reagent        0        25    15       5        5

    Warnings
    Week of 2027-01-25: Reagent is short by 5, while Polar is closed.
    Week of 2027-01-25: Plates is below its safety stock by 5.
    Week of 2027-01-25: Insulin is over its limit by 1 case.

    """

  expect_report(warehouse, report)
}
