#!/usr/bin/env python3
"""Times large warehouses whose trucks can be far apart, which give the search the most to try."""
from support.model import FIRST_DAY
from support.report import check

# Scripts run side by side, perhaps on a slower machine than the one that README.md's times are from.
ALLOWANCE = 3


def steady_site(weeks, items, suppliers, room, free_from, **fields):
    """Nothing costs anything to hold, unless `fields` says so."""
    return {
        "first_day": str(FIRST_DAY),
        "weeks": weeks,
        "cold_room_liters": room,
        "suppliers": [
            {"name": f"S{at}", "delivery_charge": 300, "free_delivery_from": free_from}
            for at in range(suppliers)
        ],
        "items": [
            {
                "name": f"I{at}",
                "supplier": f"S{at % suppliers}",
                "case_size": 3,
                "case_price": 20,
                "holding_per_case_week": 0,
                "cold_liters_per_case": 1,
                "demand": [1 + at % 7] * weeks,
                **fields,
            }
            for at in range(items)
        ],
    }


# Each of these makes a different part of the search work hard.
HABITS = {
    "nothing expires": {},
    "cheap holding": {"shelf_life_weeks": 260, "holding_per_case_week": 0.01},
    "free trucks within reach": {"shelf_life_weeks": 260, "case_price": 200},
    "standing orders": {"shelf_life_weeks": 260, "case_size": 1, "cases_on_order": [1] * 520},
    "a large safety stock": {"shelf_life_weeks": 260, "safety_stock": 100},
    "slow movers": {"shelf_life_weeks": 260, "case_size": 500},
    "long-dated stock": {"shelf_life_weeks": 260, "stock": [{"units": 900, "expires": "2035-01-01"}]},
}


def timed_total(label, site, promised_seconds):
    _, new, seconds = check(site, timeout=ALLOWANCE * promised_seconds)
    print(f"{label}: {seconds:.1f} s")
    return new.costs["Total"]


if __name__ == "__main__":
    year = steady_site(52, 5000, 300, 200_000, 20_000, shelf_life_weeks=40, max_cases=100)
    assert timed_total("a year", year, 10) <= 180_000
    ten_years = steady_site(520, 100, 20, 30_000, 50_000, shelf_life_weeks=260)
    assert timed_total("ten years", ten_years, 30) * 100 <= 13_740_04

    # A tenth of that warehouse gets a tenth of the time.
    for habit, fields in HABITS.items():
        timed_total(habit, steady_site(520, 10, 2, 3_000, 50_000, **fields), 3)
