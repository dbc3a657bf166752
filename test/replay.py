#!/usr/bin/env python3
"""Runs the built program, $PROGRAM, on whole warehouses, and checks what it prints.

The printed calendar is replayed with real dates, by a model that shares nothing with the program or
with the old module.
"""
import json
import os
import random
import re
import subprocess
import time
from collections import Counter, namedtuple
from datetime import date, timedelta
from fractions import Fraction
from functools import cache
from itertools import pairwise
from math import ceil, floor

FIRST_DAY = date(2027, 1, 11)

# What an item's missing fields mean. No plan is as long as this shelf life.
DEFAULTS = {
    "cold_liters_per_case": 0,
    "shelf_life_weeks": 10_000,
    "safety_stock": 0,
    "stock": [],
    "cases_on_order": [],
}

Flow = namedtuple("Flow", "expired cases used closing lots")
Truck = namedtuple("Truck", "week supplier goods charge")
Plan = namedtuple("Plan", "orders costs liters flows trucks")


def exact(number):
    return Fraction(str(number).replace(",", ""))


@cache
def day_of(week, days=0):
    return FIRST_DAY + timedelta(weeks=week, days=days)


def open_weeks(site):
    """Returns the weeks in which a new order can arrive from each supplier."""
    return {
        supplier["name"]: [
            week
            for week in range(supplier.get("lead_weeks", 0), site["weeks"])
            if not any(shut["from"] <= str(day_of(week)) <= shut["to"] for shut in supplier.get("closed", []))
        ]
        for supplier in site["suppliers"]
    }


def opening_lots(item):
    """Each lot is its last good day and its units."""
    latest = day_of(item["shelf_life_weeks"] - 1, 6)
    return [(date.fromisoformat(lot.get("expires", str(latest))), lot["units"]) for lot in item["stock"]]


def follow(item, lots, start, orders):
    """Yields a Flow for each week from `start`, given the new cases that arrive in each."""
    for week, ordered in enumerate(orders, start):
        last_day = day_of(week, 6)
        expired = sum(units for expires, units in lots if expires < last_day)
        cases = ordered + sum(item["cases_on_order"][week : week + 1])
        fresh = (day_of(week + item["shelf_life_weeks"] - 1, 6), cases * item["case_size"])
        in_date = sorted(lot for lot in [*lots, fresh] if lot[0] >= last_day)
        used, lots = 0, []
        for expires, units in in_date:
            taken = min(item["demand"][week] - used, units)
            used += taken
            if units > taken:
                lots.append((expires, units - taken))
        yield Flow(expired, cases, used, sum(units for _, units in lots), lots)


def units_lacking(item, week, flow):
    return item["demand"][week] + item["safety_stock"] - flow.used - flow.closing


def weeks_covered(item, openings):
    """Yields each open week, with the end of the weeks that buyers order for in it."""
    for week, following in pairwise([*openings, len(item["demand"])]):
        yield week, min(following, week + item["shelf_life_weeks"])


def old_orders(item, openings):
    """Raises each open week's order until none of the weeks that it covers lacks anything."""
    ends, lots, orders = dict(weeks_covered(item, openings)), opening_lots(item), []
    for week in range(len(item["demand"])):
        trial = [0] * (ends.get(week, week + 1) - week)
        while True:
            flows = list(follow(item, lots, week, trial))
            lacking = max(units_lacking(item, at, flow) for at, flow in enumerate(flows, week))
            if lacking <= 0 or week not in ends:
                break
            trial[0] += -(-lacking // item["case_size"])
        orders.append(trial[0])
        lots = flows[0].lots
    return orders


def cents(amount):
    return int(exact(amount) * 100)


def charge_for(supplier, goods):
    is_free = "free_delivery_from" in supplier and goods >= cents(supplier["free_delivery_from"])
    return 0 if is_free else cents(supplier["delivery_charge"])


def items_of(site):
    return [DEFAULTS | entry for entry in site["items"]]


def replay(site, orders):
    """Follows each item's `orders`, or if that's None, orders as buyers do today."""
    suppliers = {supplier["name"]: supplier for supplier in site["suppliers"]}
    if orders is None:
        openings = open_weeks(site)
        orders = {item["name"]: old_orders(item, openings[item["supplier"]]) for item in items_of(site)}

    goods, money, cold, flows = Counter(), Counter(), [0] * site["weeks"], {}
    for item in items_of(site):
        name, size, price = item["name"], item["case_size"], cents(item["case_price"])
        flows[name] = list(follow(item, opening_lots(item), 0, orders[name]))
        milliliters = int(exact(item["cold_liters_per_case"]) * 1000)
        for week, flow in enumerate(flows[name]):
            if flow.cases:
                goods[week, item["supplier"]] += flow.cases * price
            if flow.expired:
                money["Waste"] += floor(Fraction(price * flow.expired, size) + Fraction(1, 2))
            cold[week] += -(-(flow.used + flow.closing) // size) * milliliters
        cases_held = sum(-(-flow.closing // size) for flow in flows[name])
        money["Holding"] += cases_held * cents(item["holding_per_case_week"])
        money["Purchases"] += sum(orders[name]) * price

    trucks = [
        Truck(week, name, goods[week, name], charge_for(supplier, goods[week, name]))
        for week in range(site["weeks"])
        for name, supplier in suppliers.items()
        if (week, name) in goods
    ]
    money["Delivery charges"] = sum(truck.charge for truck in trucks)
    money["Total"] = money["Delivery charges"] + money["Holding"] + money["Waste"]
    liters = [Fraction(milliliters, 1000) for milliliters in cold]
    costs = Counter({name: Fraction(amount, 100) for name, amount in money.items()})
    costs["Trucks"] = len(trucks)
    costs["Units wasted"] = sum(flow.expired for weeks in flows.values() for flow in weeks)
    costs["Cold room peak, liters"] = max(liters)
    return Plan(orders, costs, liters, flows, trucks)


def check_arrivals(site, plan):
    """Orders come only when they can, and provide in full for every week that one could reach."""
    openings = open_weeks(site)
    for item in items_of(site):
        flows, can_arrive = plan.flows[item["name"]], openings[item["supplier"]]
        assert {week for week, cases in enumerate(plan.orders[item["name"]]) if cases} <= set(can_arrive)
        for start, end in weeks_covered(item, can_arrive):
            assert all(units_lacking(item, week, flows[week]) <= 0 for week in range(start, end))


def provides_less(item, flow, other):
    """Says whether a week meets less demand, or keeps less safety stock, than another."""
    return flow.used < other.used or flow.closing < min(other.closing, item["safety_stock"])


def cases_over(item, flow):
    """Returns how many cases don't fit in the item's own space, just after the trucks come."""
    if "max_cases" not in item:
        return 0
    return max(0, -(-(flow.used + flow.closing) // item["case_size"]) - item["max_cases"])


def is_no_worse(site, plan, old):
    room = exact(site["cold_room_liters"])
    return all(now <= max(room, was) for now, was in zip(plan.liters, old.liters)) and not any(
        provides_less(item, now, was) or cases_over(item, now) > cases_over(item, was)
        for item in items_of(site)
        for now, was in zip(plan.flows[item["name"]], old.flows[item["name"]])
    )


def is_padded(item, orders):
    flows = list(follow(item, opening_lots(item), 0, orders))
    for week, cases in enumerate(orders):
        fewer = follow(item, opening_lots(item), 0, [*orders[:week], cases - 1, *orders[week + 1 :]])
        if cases and not any(provides_less(item, now, was) for now, was in zip(fewer, flows)):
            return True
    return False


def is_overbought(item, orders, openings, overfull_weeks):
    """Says whether a week has no space for the item, and a case that a later opening could bring."""
    flows = list(follow(item, opening_lots(item), 0, orders))
    over = [week for week, flow in enumerate(flows) if cases_over(item, flow)]
    if item["cold_liters_per_case"]:
        over += overfull_weeks
    for week, cases in enumerate(orders):
        if not cases or not over:
            continue
        fewer = follow(item, opening_lots(item), 0, [*orders[:week], cases - 1, *orders[week + 1 :]])
        missed = [at for at, now in enumerate(fewer) if provides_less(item, now, flows[at])]
        in_time = min(missed, default=len(orders))
        if any(week <= crowded < later <= in_time for crowded in over for later in openings):
            return True
    return False


def cases_early(item, week, flow, cases):
    """Returns how many of a week's new cases it could have done without."""
    on_hand = flow.used + flow.closing - cases * item["case_size"]
    needed = -((on_hand - item["demand"][week] - item["safety_stock"]) // item["case_size"])
    return cases - max(0, needed)


def balance(item, flows):
    opening = sum(lot["units"] for lot in item["stock"])
    received = sum(flow.cases for flow in flows) * item["case_size"]
    used, wasted = sum(flow.used for flow in flows), sum(flow.expired for flow in flows)
    assert opening + received == used + wasted + flows[-1].closing
    return [opening, received, used, wasted, flows[-1].closing]


def expected_warnings(site, plan):
    lead_weeks = {supplier["name"]: supplier.get("lead_weeks", 0) for supplier in site["suppliers"]}
    lines = []
    for week, liters in enumerate(plan.liters):
        day = day_of(week)
        for item in site["items"]:
            name, supplier = item["name"], item["supplier"]
            if unmet := item["demand"][week] - plan.flows[name][week].used:
                too_soon = week < lead_weeks[supplier]
                cause = "before any order can arrive" if too_soon else f"while {supplier} is closed"
                lines.append(f"Week of {day}: {name} is short by {unmet:,}, {cause}.")
        for item in site["items"]:
            flow = plan.flows[item["name"]][week]
            if flow.used == item["demand"][week] and (gap := item.get("safety_stock", 0) - flow.closing) > 0:
                lines.append(f"Week of {day}: {item['name']} is below its safety stock by {gap:,}.")
        for item in site["items"]:
            if over := cases_over(item, plan.flows[item["name"]][week]):
                cases = "1 case" if over == 1 else f"{over:,} cases"
                lines.append(f"Week of {day}: {item['name']} is over its limit by {cases}.")
        if (excess := liters - exact(site["cold_room_liters"])) > 0:
            whole, milliliters = divmod(int(excess * 1000), 1000)
            lines.append(f"Week of {day}: the cold room is over by {whole:,}.{milliliters:03} liters.")
    return ["\n".join(["Warnings", *lines, ""])] if lines else []


def table_rows(section):
    return [re.split(r" {2,}", line.strip()) for line in section.splitlines()[2:]]


def read_calendar(site, rows):
    """Returns the cases and the early cases of each order, having checked its supplier and dates."""
    lead_weeks = {supplier["name"]: supplier.get("lead_weeks", 0) for supplier in site["suppliers"]}
    suppliers = {item["name"]: item["supplier"] for item in site["items"]}
    orders, early, last_ordered = {name: [0] * site["weeks"] for name in suppliers}, {}, FIRST_DAY
    for *truck, name, cases, early_cases in rows:
        if truck:
            ordered, arrives, supplier = *map(date.fromisoformat, truck[:2]), truck[2]
            assert last_ordered <= ordered == arrives - timedelta(weeks=lead_weeks[supplier])
            last_ordered = ordered
            week = (arrives - FIRST_DAY).days // 7
            assert arrives == day_of(week)
        assert supplier == suppliers[name] and (name, week) not in early
        orders[name][week] = int(cases.replace(",", ""))
        early[name, week] = int(early_cases.replace(",", ""))
    return orders, early


def check(site, timeout=None):
    """Checks the whole report, and returns both plans and the seconds that it took."""
    with open("site.json", "w") as file:
        json.dump(site, file)
    started = time.monotonic()
    report = subprocess.check_output([os.environ["PROGRAM"], "site.json"], text=True, timeout=timeout)
    seconds = time.monotonic() - started
    sections = report.split("\n\n")
    truck_rows = table_rows(sections.pop(1)) if sections[1].startswith("Deliveries\n") else None
    calendar, cost_rows, balance_rows = map(table_rows, sections[:3])
    orders, printed_early = read_calendar(site, calendar)

    old, new = replay(site, None), replay(site, orders)
    check_arrivals(site, old)
    check_arrivals(site, new)
    assert is_no_worse(site, new, old) and new.costs["Total"] <= old.costs["Total"]
    assert printed_early == {
        (item["name"], week): cases_early(item, week, new.flows[item["name"]][week], cases)
        for item in items_of(site)
        for week, cases in enumerate(orders[item["name"]])
        if cases
    }
    assert sections[3:] == expected_warnings(site, new)

    if new.trucks:
        printed = [(day, name, *map(cents, money)) for day, name, *money in truck_rows]
        assert printed == [(str(day_of(week)), *rest) for week, *rest in new.trucks]
    else:
        assert truck_rows is None

    assert len(cost_rows) == 8
    for name, *figures in cost_rows:
        before, after = old.costs[name], new.costs[name]
        assert list(map(exact, figures)) == [before, after, after - before], name
    balances = {item["name"]: balance(item, new.flows[item["name"]]) for item in items_of(site)}
    assert {name: list(map(exact, figures)) for name, *figures in balance_rows} == balances

    return old, new, seconds


def check_saving(label, site):
    old, new, seconds = check(site)
    old_total, new_total = old.costs["Total"], new.costs["Total"]
    assert new_total < old_total
    print(f"{label}: saved {float(1 - new_total / old_total):.0%} in {seconds:.1f} s")


def random_item(rng, number, suppliers, weeks):
    usual = rng.choice([1, 5, 30, 200])
    expires = FIRST_DAY + timedelta(days=rng.randint(-5, 200))
    return {
        "name": f"Item {number}",
        "supplier": f"Supplier {rng.randrange(suppliers)}",
        "case_size": rng.choice([1, 10, 24, 100]),
        "case_price": rng.randint(100, 9000) / 100,
        "holding_per_case_week": rng.randint(1, 20) / 100,
        "cold_liters_per_case": rng.choice([0, 0, 0, 2, 7]),
        "shelf_life_weeks": rng.choice([6, 12, 26, 104, 104]),
        "safety_stock": usual // 2,
        "stock": [{"units": rng.randint(0, 3 * usual), "expires": str(expires)}],
        "cases_on_order": [int(rng.random() < 0.02) for _ in range(3)],
        "demand": [rng.randint(0, 2 * usual) for _ in range(weeks)],
    }


def random_site(suppliers, items, weeks):
    """Its cold room holds half as much again as the old plan needs, so it has to be divided."""
    rng = random.Random(items)
    site = {
        "first_day": str(FIRST_DAY),
        "weeks": weeks,
        "suppliers": [
            {"name": f"Supplier {at}", "delivery_charge": rng.randint(80, 600), "lead_weeks": at % 3}
            for at in range(suppliers)
        ],
        "items": [random_item(rng, number, suppliers, weeks) for number in range(items)],
    }
    return {**site, "cold_room_liters": ceil(sum(replay(site, None).liters) / weeks * 1.5)}


def site_at_the_limits():
    site = random_site(suppliers=2, items=6, weeks=520)
    site["cold_room_liters"] = 10**9
    for supplier in site["suppliers"]:
        supplier["delivery_charge"] = 10**7
    for at, item in enumerate(site["items"]):
        item.update(case_price=10**7, safety_stock=10**9, demand=[10**9] * 520, shelf_life_weeks=999)
        if item["supplier"] == "Supplier 0":
            item.update(case_size=1, holding_per_case_week=10**7, cold_liters_per_case=10**4)
        else:
            item.update(case_size=10**6, cases_on_order=[10**6], cold_liters_per_case=0)
            item.update(shelf_life_weeks=3 + at)
    return site


if __name__ == "__main__":
    check_saving("a hospital's year", random_site(suppliers=60, items=5000, weeks=52))
    check_saving("ten years", random_site(suppliers=5, items=100, weeks=520))
    check_saving("the largest numbers", site_at_the_limits())
