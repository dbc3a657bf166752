{
  "first_day": "2027-01-11",
  "weeks": 8,
  "cold_room_liters": 200,
  "suppliers": [
    {"name": "Northline Medical", "delivery_charge": 120, "lead_weeks": 1},
    {"name": "Polar Pharma", "delivery_charge": 180, "lead_weeks": 1}
  ],
  "items": [
    {
      "name": "Exam gloves", "supplier": "Northline Medical",
      "case_size": 1000, "case_price": 62, "holding_per_case_week": 0.80,
      "safety_stock": 4000, "stock": [{"units": 15000}],
      "demand": [9000, 9500, 9000, 11000, 12000, 11000, 9500, 9000]
    },
    {
      "name": "Saline 1 L", "supplier": "Northline Medical",
      "case_size": 12, "case_price": 31.50, "holding_per_case_week": 0.60,
      "shelf_life_weeks": 52, "safety_stock": 100,
      "stock": [{"units": 420, "expires": "2027-09-30"}, {"units": 30, "expires": "2027-01-13"}],
      "demand": [300, 310, 290, 340, 360, 330, 300, 300]
    },
    {
      "name": "Insulin pens", "supplier": "Polar Pharma",
      "case_size": 25, "case_price": 410, "holding_per_case_week": 2.50,
      "cold_liters_per_case": 6, "shelf_life_weeks": 26, "safety_stock": 40,
      "stock": [{"units": 130, "expires": "2027-04-30"}],
      "demand": [80, 80, 85, 85, 90, 85, 80, 80]
    },
    {
      "name": "Blood agar plates", "supplier": "Polar Pharma",
      "case_size": 100, "case_price": 95, "holding_per_case_week": 1,
      "cold_liters_per_case": 14, "shelf_life_weeks": 3,
      "stock": [{"units": 60, "expires": "2027-01-20"}], "cases_on_order": [2],
      "demand": [240, 250, 230, 260, 280, 260, 240, 240]
    }
  ]
}
