#!/usr/bin/env python3
"""Runs the built program, $PROGRAM, on whole warehouses, and checks what it prints.

The printed calendar is replayed with real dates, by a model that shares nothing with the program or
with the old module.
"""
import json
import os
import random
import re
import subprocess
import time
from collections import Counter
from datetime import date, timedelta
from fractions import Fraction
from math import ceil, floor

FIRST_DAY = date(2027, 1, 11)

# What an item's missing fields mean. No plan is as long as this shelf life.
DEFAULTS = {
    "cold_liters_per_case": 0,
    "shelf_life_weeks": 10_000,
    "safety_stock": 0,
    "stock": [],
    "cases_on_order": [],
}


def exact(number):
    return Fraction(str(number).replace(",", ""))


def replay(site, orders):
    """Follows `orders`, or if that's None, orders each item as it runs low."""
    suppliers = {supplier["name"]: supplier for supplier in site["suppliers"]}
    days = [FIRST_DAY + timedelta(weeks=week) for week in range(site["weeks"])]
    goods, costs, cold, used, balances, early = Counter(), Counter(), Counter(), {}, {}, {}
    for entry in site["items"]:
        item = DEFAULTS | entry
        name, size, supplier = item["name"], item["case_size"], suppliers[item["supplier"]]
        milliliters = int(exact(item["cold_liters_per_case"]) * 1000)
        price = int(exact(item["case_price"]) * 100)
        latest = FIRST_DAY + timedelta(weeks=item["shelf_life_weeks"], days=-1)
        lots = [
            [date.fromisoformat(lot.get("expires", str(latest))), lot["units"]]
            for lot in item["stock"]
        ]
        opening = sum(units for _, units in lots)
        cases_held = received = wasted = 0
        for week, day in enumerate(days):
            demand, last_day = item["demand"][week], day + timedelta(days=6)
            expired = sum(units for expires, units in lots if expires < last_day)
            lots = [lot for lot in lots if lot[0] >= last_day and lot[1] > 0]
            on_hand = sum(units for _, units in lots)

            cases = sum(item["cases_on_order"][week : week + 1])
            can_arrive = week >= supplier.get("lead_weeks", 0)
            if orders is not None:
                assert can_arrive or (name, day) not in orders
                needed = max(0, -((on_hand - demand - item["safety_stock"]) // size) - cases)
                if (name, day) in orders:
                    early[name, day] = orders[name, day] - needed
                cases += orders.get((name, day), 0)
            elif can_arrive:
                cases = max(cases, -((on_hand - demand - item["safety_stock"]) // size))
            if cases:
                goods[day, supplier["name"]] += cases * price
                lots.append([last_day + timedelta(weeks=item["shelf_life_weeks"] - 1), cases * size])
                on_hand += cases * size
            cold[day] += -(-on_hand // size) * milliliters

            used[name, day] = wanted = min(demand, on_hand)
            on_hand -= wanted
            for lot in sorted(lots):
                taken = min(wanted, lot[1])
                lot[1] -= taken
                wanted -= taken
            assert not can_arrive or (used[name, day] == demand and on_hand >= item["safety_stock"])

            cases_held += -(-on_hand // size)
            received += cases * size
            wasted += expired
            if expired:
                cents = exact(item["case_price"]) * 100 * expired / size
                costs["Waste"] += Fraction(floor(cents + Fraction(1, 2)), 100)

        costs["Holding"] += cases_held * exact(item["holding_per_case_week"])
        costs["Purchases"] += Fraction((received // size - sum(item["cases_on_order"])) * price, 100)
        balances[name] = [opening, received, sum(used[name, day] for day in days), wasted, on_hand]

    trucks = [
        [str(day), name, Fraction(goods[day, name], 100), exact(supplier["delivery_charge"])]
        for day in days
        for name, supplier in suppliers.items()
        if (day, name) in goods
    ]
    costs["Delivery charges"] = sum(charge for *_, charge in trucks)
    costs["Total"] = costs["Delivery charges"] + costs["Holding"] + costs["Waste"]
    costs["Trucks"] = len(trucks)
    costs["Units wasted"] = sum(balance[3] for balance in balances.values())
    liters = {day: Fraction(cold[day], 1000) for day in days}
    costs["Cold room peak, liters"] = max(liters.values())
    return costs, liters, used, balances, early, trucks


def expected_warnings(site, liters, used):
    lines = []
    for week, day in enumerate(liters):
        for item in site["items"]:
            name = item["name"]
            if unmet := item["demand"][week] - used[name, day]:
                lines.append(f"Week of {day}: {name} is short by {unmet:,}, before any order can arrive.")
        if (excess := liters[day] - exact(site["cold_room_liters"])) > 0:
            whole, milliliters = divmod(int(excess * 1000), 1000)
            lines.append(f"Week of {day}: the cold room is over by {whole:,}.{milliliters:03} liters.")
    return ["\n".join(["Warnings", *lines, ""])] if lines else []


def table_rows(section):
    return [re.split(r" {2,}", line.strip()) for line in section.splitlines()[2:]]


def read_calendar(site, rows):
    """Returns the cases and the early cases of each order, having checked its supplier and dates."""
    lead_weeks = {supplier["name"]: supplier.get("lead_weeks", 0) for supplier in site["suppliers"]}
    suppliers = {item["name"]: item["supplier"] for item in site["items"]}
    orders, early, last_ordered = {}, {}, FIRST_DAY
    for *truck, name, cases, early_cases in rows:
        if truck:
            ordered, arrives, supplier = *map(date.fromisoformat, truck[:2]), truck[2]
            assert last_ordered <= ordered == arrives - timedelta(weeks=lead_weeks[supplier])
            last_ordered = ordered
        assert supplier == suppliers[name] and (name, arrives) not in orders
        orders[name, arrives] = int(cases.replace(",", ""))
        early[name, arrives] = int(early_cases.replace(",", ""))
    return orders, early


def check(site):
    """Checks the whole report, and returns both plans' totals and the seconds that it took."""
    with open("site.json", "w") as file:
        json.dump(site, file)
    started = time.monotonic()
    report = subprocess.check_output([os.environ["PROGRAM"], "site.json"], text=True)
    seconds = time.monotonic() - started
    sections = report.split("\n\n")
    truck_rows = table_rows(sections.pop(1)) if sections[1].startswith("Deliveries\n") else None
    calendar, cost_rows, balance_rows = map(table_rows, sections[:3])
    orders, printed_early = read_calendar(site, calendar)

    old_costs, old_cold, old_used, *_ = replay(site, None)
    new_costs, new_cold, new_used, balances, early, trucks = replay(site, orders)
    room = exact(site["cold_room_liters"])
    assert all(new_used[key] >= units for key, units in old_used.items())
    assert all(new_cold[day] <= max(room, old_cold[day]) for day in new_cold)
    assert new_costs["Total"] <= old_costs["Total"]
    assert printed_early == early
    assert sections[3:] == expected_warnings(site, new_cold, new_used)

    if trucks:
        assert [[day, name, *map(exact, money)] for day, name, *money in truck_rows] == trucks
    else:
        assert truck_rows is None

    assert len(cost_rows) == 8
    for name, *figures in cost_rows:
        before, after = old_costs[name], new_costs[name]
        assert list(map(exact, figures)) == [before, after, after - before], name
    assert {name: list(map(exact, figures)) for name, *figures in balance_rows} == balances
    for opening, received, used, wasted, closing in balances.values():
        assert opening + received == used + wasted + closing

    return old_costs["Total"], new_costs["Total"], seconds


def check_saving(label, site):
    old_total, new_total, seconds = check(site)
    assert new_total < old_total
    print(f"{label}: saved {float(1 - new_total / old_total):.0%} in {seconds:.1f} s")


def random_item(rng, number, suppliers, weeks):
    usual = rng.choice([1, 5, 30, 200])
    expires = FIRST_DAY + timedelta(days=rng.randint(-5, 200))
    return {
        "name": f"Item {number}",
        "supplier": f"Supplier {rng.randrange(suppliers)}",
        "case_size": rng.choice([1, 10, 24, 100]),
        "case_price": rng.randint(100, 9000) / 100,
        "holding_per_case_week": rng.randint(1, 20) / 100,
        "cold_liters_per_case": rng.choice([0, 0, 0, 2, 7]),
        "shelf_life_weeks": rng.choice([6, 12, 26, 104, 104]),
        "safety_stock": usual // 2,
        "stock": [{"units": rng.randint(0, 3 * usual), "expires": str(expires)}],
        "cases_on_order": [int(rng.random() < 0.02) for _ in range(3)],
        "demand": [rng.randint(0, 2 * usual) for _ in range(weeks)],
    }


def random_site(suppliers, items, weeks):
    """Its cold room holds half as much again as the old plan needs, so it has to be divided."""
    rng = random.Random(items)
    site = {
        "first_day": str(FIRST_DAY),
        "weeks": weeks,
        "suppliers": [
            {"name": f"Supplier {at}", "delivery_charge": rng.randint(80, 600), "lead_weeks": at % 3}
            for at in range(suppliers)
        ],
        "items": [random_item(rng, number, suppliers, weeks) for number in range(items)],
    }
    return {**site, "cold_room_liters": ceil(sum(replay(site, None)[1].values()) / weeks * 1.5)}


def site_at_the_limits():
    site = random_site(suppliers=2, items=6, weeks=520)
    site["cold_room_liters"] = 10**9
    for supplier in site["suppliers"]:
        supplier["delivery_charge"] = 10**7
    for at, item in enumerate(site["items"]):
        item.update(case_price=10**7, safety_stock=10**9, demand=[10**9] * 520, shelf_life_weeks=999)
        if item["supplier"] == "Supplier 0":
            item.update(case_size=1, holding_per_case_week=10**7, cold_liters_per_case=10**4)
        else:
            item.update(case_size=10**6, cases_on_order=[10**6], cold_liters_per_case=0)
            item.update(shelf_life_weeks=3 + at)
    return site


if __name__ == "__main__":
    check_saving("a hospital's year", random_site(suppliers=60, items=5000, weeks=52))
    check_saving("ten years", random_site(suppliers=5, items=100, weeks=520))
    check_saving("the largest numbers", site_at_the_limits())
