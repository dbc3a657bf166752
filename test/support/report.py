"""Runs the built program, $PROGRAM, and checks every figure of its report against the model."""
import json
import os
import re
import subprocess
import time
from datetime import date, timedelta

from .model import FIRST_DAY, cases_over, cents, day_of, exact, items_of, replay
from .rules import check_arrivals, is_no_worse


def cases_early(item, week, flow, cases):
    """Returns how many of a week's new cases it could have done without."""
    on_hand = flow.used + flow.closing - cases * item["case_size"]
    needed = -((on_hand - item["demand"][week] - item["safety_stock"]) // item["case_size"])
    return cases - max(0, needed)


def balance(item, flows):
    opening = sum(lot["units"] for lot in item["stock"])
    received = sum(flow.cases for flow in flows) * item["case_size"]
    used, wasted = sum(flow.used for flow in flows), sum(flow.expired for flow in flows)
    assert opening + received == used + wasted + flows[-1].closing
    return [opening, received, used, wasted, flows[-1].closing]


def expected_warnings(site, plan):
    lead_weeks = {supplier["name"]: supplier.get("lead_weeks", 0) for supplier in site["suppliers"]}
    lines = []
    for week, liters in enumerate(plan.liters):
        day = day_of(week)
        for item in site["items"]:
            name, supplier = item["name"], item["supplier"]
            if unmet := item["demand"][week] - plan.flows[name][week].used:
                too_soon = week < lead_weeks[supplier]
                cause = "before any order can arrive" if too_soon else f"while {supplier} is closed"
                lines.append(f"Week of {day}: {name} is short by {unmet:,}, {cause}.")
        for item in site["items"]:
            flow = plan.flows[item["name"]][week]
            if flow.used == item["demand"][week] and (gap := item.get("safety_stock", 0) - flow.closing) > 0:
                lines.append(f"Week of {day}: {item['name']} is below its safety stock by {gap:,}.")
        for item in site["items"]:
            if over := cases_over(item, plan.flows[item["name"]][week]):
                cases = "1 case" if over == 1 else f"{over:,} cases"
                lines.append(f"Week of {day}: {item['name']} is over its limit by {cases}.")
        if (overflow := liters - exact(site["cold_room_liters"])) > 0:
            whole, milliliters = divmod(int(overflow * 1000), 1000)
            lines.append(f"Week of {day}: the cold room is over by {whole:,}.{milliliters:03} liters.")
    return ["\n".join(["Warnings", *lines, ""])] if lines else []


def table_rows(section):
    return [re.split(r" {2,}", line.strip()) for line in section.splitlines()[2:]]


def read_calendar(site, rows):
    """Returns the cases and the early cases of each order, having checked its supplier and dates."""
    lead_weeks = {supplier["name"]: supplier.get("lead_weeks", 0) for supplier in site["suppliers"]}
    suppliers = {item["name"]: item["supplier"] for item in site["items"]}
    orders, early, last_ordered = {name: [0] * site["weeks"] for name in suppliers}, {}, FIRST_DAY
    for *truck, name, cases, early_cases in rows:
        if truck:
            ordered, arrives, supplier = *map(date.fromisoformat, truck[:2]), truck[2]
            assert last_ordered <= ordered == arrives - timedelta(weeks=lead_weeks[supplier])
            last_ordered = ordered
            week = (arrives - FIRST_DAY).days // 7
            assert arrives == day_of(week)
        assert supplier == suppliers[name] and (name, week) not in early
        orders[name][week] = int(cases.replace(",", ""))
        early[name, week] = int(early_cases.replace(",", ""))
    return orders, early


def check(site, timeout=None):
    """Checks the whole report, and returns both plans and the seconds that it took."""
    with open("site.json", "w") as file:
        json.dump(site, file)
    started = time.monotonic()
    report = subprocess.check_output([os.environ["PROGRAM"], "site.json"], text=True, timeout=timeout)
    seconds = time.monotonic() - started
    sections = report.split("\n\n")
    truck_rows = table_rows(sections.pop(1)) if sections[1].startswith("Deliveries\n") else None
    calendar, cost_rows, balance_rows = map(table_rows, sections[:3])
    orders, printed_early = read_calendar(site, calendar)

    old, new = replay(site, None), replay(site, orders)
    check_arrivals(site, old)
    check_arrivals(site, new)
    assert is_no_worse(site, new, old) and new.costs["Total"] <= old.costs["Total"]
    assert printed_early == {
        (item["name"], week): cases_early(item, week, new.flows[item["name"]][week], cases)
        for item in items_of(site)
        for week, cases in enumerate(orders[item["name"]])
        if cases
    }
    assert sections[3:] == expected_warnings(site, new)

    if new.trucks:
        printed = [(day, name, *map(cents, money)) for day, name, *money in truck_rows]
        assert printed == [(str(day_of(week)), *rest) for week, *rest in new.trucks]
    else:
        assert truck_rows is None

    assert len(cost_rows) == 8
    for name, *figures in cost_rows:
        before, after = old.costs[name], new.costs[name]
        assert list(map(exact, figures)) == [before, after, after - before], name
    balances = {item["name"]: balance(item, new.flows[item["name"]]) for item in items_of(site)}
    assert {name: list(map(exact, figures)) for name, *figures in balance_rows} == balances

    return old, new, seconds


def check_saving(label, site):
    old, new, seconds = check(site)
    old_total, new_total = old.costs["Total"], new.costs["Total"]
    assert new_total < old_total
    print(f"{label}: saved {float(1 - new_total / old_total):.0%} in {seconds:.1f} s")
