#!/usr/bin/env python3
"""Checks the reports for small, awkward warehouses against the model.

They have missing fields, expired and tied lots, free trucks, lead times that outlast the plan,
overlapping closures, free delivery, and cold rooms and limits that are too small.
"""
import random
from datetime import timedelta
from itertools import product

from support.model import FIRST_DAY, cents, charge_for, exact, items_of, open_weeks, replay
from support.report import check
from support.rules import is_no_worse, is_overbought, is_padded


def maybe(rng, **fields):
    return {name: value for name, value in fields.items() if rng.random() < 0.7}


def odd_lot(rng):
    expires = FIRST_DAY + timedelta(days=rng.choice([-30, 5, 6, 7, rng.randint(0, 60), 99_999]))
    return {"units": rng.randint(0, 30), **maybe(rng, expires=str(expires))}


def odd_item(rng, number, suppliers, weeks):
    return {
        "name": f"Item {number}",
        "supplier": rng.choice(suppliers)["name"],
        "case_size": rng.choice([1, 2, 3, 8, 25]),
        "case_price": rng.randint(0, 999) / 100,
        "holding_per_case_week": rng.choice([0, 0.01, 0.35, 4]),
        "demand": [rng.choice([0, rng.randint(0, 20)]) for _ in range(weeks)],
        **maybe(
            rng,
            cold_liters_per_case=rng.choice([0.001, 0.75, 2]),
            shelf_life_weeks=rng.randint(1, 5),
            safety_stock=rng.randint(0, 10),
            stock=[odd_lot(rng) for _ in range(rng.randint(0, 3))],
            cases_on_order=[rng.choice([0, 0, 1, 4]) for _ in range(rng.randint(0, weeks))],
        ),
    }


def odd_closure(rng):
    first = FIRST_DAY + timedelta(days=rng.choice([-20, 0, 7, 14, rng.randint(0, 70)]))
    return {"from": str(first), "to": str(first + timedelta(days=rng.choice([0, 6, 7, 15, 28])))}


def odd_site(rng):
    weeks = rng.randint(1, 9)
    suppliers = [
        {
            "name": f"Supplier {number}",
            "delivery_charge": rng.choice([0, 0.99, 12, 300]),
            **maybe(rng, lead_weeks=rng.choice([0, 1, 2, weeks, 520])),
        }
        for number in range(rng.randint(1, 3))
    ]
    return {
        "first_day": str(FIRST_DAY),
        "weeks": weeks,
        "cold_room_liters": rng.choice([0, 7.5, 20, 60, 1000]),
        "suppliers": suppliers,
        "items": [odd_item(rng, number, suppliers, weeks) for number in range(rng.randint(0, 6))],
    }


def with_odd_terms(rng, site):
    for supplier in site["suppliers"]:
        supplier |= maybe(
            rng,
            closed=[odd_closure(rng) for _ in range(rng.randint(0, 3))],
            free_delivery_from=rng.choice([0, 9.99, 25, 60, rng.randint(1, 200)]),
        )
    return site


def with_odd_limits(rng, site):
    for item in site["items"]:
        fits_a_week = 20 // item["case_size"] + 1
        item |= maybe(rng, max_cases=rng.choice([1, 2, fits_a_week, 2 * fits_a_week, 10**9]))
    return site


def top_ups(site, plan):
    """Yields each charged truck with every way to bring forward cases of one item's next order."""
    suppliers = {supplier["name"]: supplier for supplier in site["suppliers"]}
    openings = open_weeks(site)
    for truck, item in product(plan.trucks, items_of(site)):
        supplier, orders = suppliers[truck.supplier], plan.orders[item["name"]]
        may_join = item["supplier"] == truck.supplier and truck.week in openings[truck.supplier]
        later = [week for week, cases in enumerate(orders) if cases and week > truck.week]
        if truck.charge and may_join and later:
            for cases in range(1, orders[later[0]] + 1):
                if charge_for(supplier, truck.goods + cases * cents(item["case_price"])) == 0:
                    moved = list(orders)
                    moved[truck.week] += cases
                    moved[later[0]] -= cases
                    yield item, moved


def keeps_rules(site, plan, old):
    openings = open_weeks(site)
    overfull = [week for week, liters in enumerate(plan.liters) if liters > exact(site["cold_room_liters"])]

    def is_too_much(item, orders):
        return is_padded(item, orders) or is_overbought(item, orders, openings[item["supplier"]], overfull)

    return (
        is_no_worse(site, plan, old)
        and plan.costs["Total"] <= old.costs["Total"]
        and not any(is_too_much(item, plan.orders[item["name"]]) for item in items_of(site))
    )


def check_closely(site):
    """Adds the checks that are too slow for a large warehouse."""
    old, new, _ = check(site)
    assert keeps_rules(site, new, old)
    for item, orders in top_ups(site, new):
        other = replay(site, new.orders | {item["name"]: orders})
        is_cheaper = other.costs["Total"] < new.costs["Total"]
        assert not (is_cheaper and keeps_rules(site, other, old)), (item["name"], orders)


if __name__ == "__main__":
    for seed in range(150):
        try:
            rng = random.Random(seed)
            site = odd_site(rng)
            check_closely(site)
            check_closely(with_odd_terms(rng, site))
            check_closely(with_odd_limits(rng, site))
        except Exception as error:
            error.add_note(f"The seed is {seed}.")
            raise
