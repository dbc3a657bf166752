"""A plain model of a warehouse's stock and costs, which follows any orders with real dates.

It shares nothing with the program or with the old module, so that one slip can't change both.
"""
from collections import Counter, namedtuple
from datetime import date, timedelta
from fractions import Fraction
from functools import cache
from itertools import pairwise
from math import floor

FIRST_DAY = date(2027, 1, 11)

# What an item's missing fields mean. No plan is as long as this shelf life.
DEFAULTS = {
    "cold_liters_per_case": 0,
    "shelf_life_weeks": 10_000,
    "safety_stock": 0,
    "stock": [],
    "cases_on_order": [],
}

Flow = namedtuple("Flow", "expired cases used closing lots")
Truck = namedtuple("Truck", "week supplier goods charge")
Plan = namedtuple("Plan", "orders costs liters flows trucks")


def exact(number):
    return Fraction(str(number).replace(",", ""))


def cents(amount):
    return int(exact(amount) * 100)


@cache
def day_of(week, days=0):
    return FIRST_DAY + timedelta(weeks=week, days=days)


def items_of(site):
    return [DEFAULTS | entry for entry in site["items"]]


def open_weeks(site):
    """Returns the weeks in which a new order can arrive from each supplier."""
    return {
        supplier["name"]: [
            week
            for week in range(supplier.get("lead_weeks", 0), site["weeks"])
            if not any(shut["from"] <= str(day_of(week)) <= shut["to"] for shut in supplier.get("closed", []))
        ]
        for supplier in site["suppliers"]
    }


def opening_lots(item):
    """Each lot is its last good day and its units."""
    latest = day_of(item["shelf_life_weeks"] - 1, 6)
    return [(date.fromisoformat(lot.get("expires", str(latest))), lot["units"]) for lot in item["stock"]]


def follow(item, lots, start, orders):
    """Yields a Flow for each week from `start`, given the new cases that arrive in each."""
    for week, ordered in enumerate(orders, start):
        last_day = day_of(week, 6)
        expired = sum(units for expires, units in lots if expires < last_day)
        cases = ordered + sum(item["cases_on_order"][week : week + 1])
        fresh = (day_of(week + item["shelf_life_weeks"] - 1, 6), cases * item["case_size"])
        in_date = sorted(lot for lot in [*lots, fresh] if lot[0] >= last_day)
        used, lots = 0, []
        for expires, units in in_date:
            taken = min(item["demand"][week] - used, units)
            used += taken
            if units > taken:
                lots.append((expires, units - taken))
        yield Flow(expired, cases, used, sum(units for _, units in lots), lots)


def units_lacking(item, week, flow):
    return item["demand"][week] + item["safety_stock"] - flow.used - flow.closing


def cases_over(item, flow):
    """Returns how many cases don't fit in the item's own space, just after the trucks come."""
    if "max_cases" not in item:
        return 0
    return max(0, -(-(flow.used + flow.closing) // item["case_size"]) - item["max_cases"])


def weeks_covered(item, openings):
    """Yields each open week, with the end of the weeks that buyers order for in it."""
    for week, following in pairwise([*openings, len(item["demand"])]):
        yield week, min(following, week + item["shelf_life_weeks"])


def old_orders(item, openings):
    """Raises each open week's order until none of the weeks that it covers lacks anything."""
    ends, lots, orders = dict(weeks_covered(item, openings)), opening_lots(item), []
    for week in range(len(item["demand"])):
        trial = [0] * (ends.get(week, week + 1) - week)
        while True:
            flows = list(follow(item, lots, week, trial))
            lacking = max(units_lacking(item, at, flow) for at, flow in enumerate(flows, week))
            if lacking <= 0 or week not in ends:
                break
            trial[0] += -(-lacking // item["case_size"])
        orders.append(trial[0])
        lots = flows[0].lots
    return orders


def charge_for(supplier, goods):
    is_free = "free_delivery_from" in supplier and goods >= cents(supplier["free_delivery_from"])
    return 0 if is_free else cents(supplier["delivery_charge"])


def replay(site, orders):
    """Follows each item's `orders`, or if that's None, orders as buyers do today."""
    suppliers = {supplier["name"]: supplier for supplier in site["suppliers"]}
    if orders is None:
        openings = open_weeks(site)
        orders = {item["name"]: old_orders(item, openings[item["supplier"]]) for item in items_of(site)}

    goods, money, cold, flows = Counter(), Counter(), [0] * site["weeks"], {}
    for item in items_of(site):
        name, size, price = item["name"], item["case_size"], cents(item["case_price"])
        flows[name] = list(follow(item, opening_lots(item), 0, orders[name]))
        milliliters = int(exact(item["cold_liters_per_case"]) * 1000)
        for week, flow in enumerate(flows[name]):
            if flow.cases:
                goods[week, item["supplier"]] += flow.cases * price
            if flow.expired:
                money["Waste"] += floor(Fraction(price * flow.expired, size) + Fraction(1, 2))
            cold[week] += -(-(flow.used + flow.closing) // size) * milliliters
        cases_held = sum(-(-flow.closing // size) for flow in flows[name])
        money["Holding"] += cases_held * cents(item["holding_per_case_week"])
        money["Purchases"] += sum(orders[name]) * price

    trucks = [
        Truck(week, name, goods[week, name], charge_for(supplier, goods[week, name]))
        for week in range(site["weeks"])
        for name, supplier in suppliers.items()
        if (week, name) in goods
    ]
    money["Delivery charges"] = sum(truck.charge for truck in trucks)
    money["Total"] = money["Delivery charges"] + money["Holding"] + money["Waste"]
    liters = [Fraction(milliliters, 1000) for milliliters in cold]
    costs = Counter({name: Fraction(amount, 100) for name, amount in money.items()})
    costs["Trucks"] = len(trucks)
    costs["Units wasted"] = sum(flow.expired for weeks in flows.values() for flow in weeks)
    costs["Cold room peak, liters"] = max(liters)
    return Plan(orders, costs, liters, flows, trucks)
