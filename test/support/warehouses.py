"""Makes the large warehouses that several scripts try."""
import random
from datetime import timedelta
from math import ceil

from .model import FIRST_DAY, day_of, replay


def random_item(rng, number, suppliers, weeks):
    usual = rng.choice([1, 5, 30, 200])
    expires = FIRST_DAY + timedelta(days=rng.randint(-5, 200))
    return {
        "name": f"Item {number}",
        "supplier": f"Supplier {rng.randrange(suppliers)}",
        "case_size": rng.choice([1, 10, 24, 100]),
        "case_price": rng.randint(100, 9000) / 100,
        "holding_per_case_week": rng.randint(1, 20) / 100,
        "cold_liters_per_case": rng.choice([0, 0, 0, 2, 7]),
        "shelf_life_weeks": rng.choice([6, 12, 26, 104, 104]),
        "safety_stock": usual // 2,
        "stock": [{"units": rng.randint(0, 3 * usual), "expires": str(expires)}],
        "cases_on_order": [int(rng.random() < 0.02) for _ in range(3)],
        "demand": [rng.randint(0, 2 * usual) for _ in range(weeks)],
    }


def random_site(suppliers, items, weeks):
    """Its cold room holds half as much again as the old plan needs, so it has to be divided."""
    rng = random.Random(items)
    site = {
        "first_day": str(FIRST_DAY),
        "weeks": weeks,
        "suppliers": [
            {"name": f"Supplier {at}", "delivery_charge": rng.randint(80, 600), "lead_weeks": at % 3}
            for at in range(suppliers)
        ],
        "items": [random_item(rng, number, suppliers, weeks) for number in range(items)],
    }
    return {**site, "cold_room_liters": ceil(sum(replay(site, None).liters) / weeks * 1.5)}


def site_with_largest_numbers():
    """Its weeks, prices and quantities are as large as the file allows."""
    site = random_site(suppliers=2, items=6, weeks=520)
    site["cold_room_liters"] = 10**9
    for supplier in site["suppliers"]:
        supplier["delivery_charge"] = 10**7
    for at, item in enumerate(site["items"]):
        item.update(case_price=10**7, safety_stock=10**9, demand=[10**9] * 520, shelf_life_weeks=999)
        if item["supplier"] == "Supplier 0":
            item.update(case_size=1, holding_per_case_week=10**7, cold_liters_per_case=10**4)
        else:
            item.update(case_size=10**6, cases_on_order=[10**6], cold_liters_per_case=0)
            item.update(shelf_life_weeks=3 + at)
    return site


def with_terms(site, least, most):
    """Each supplier closes three times, and delivers free from some amount in `least..most`."""
    rng = random.Random(site["weeks"])
    for supplier in site["suppliers"]:
        supplier["free_delivery_from"] = rng.randint(least, most)
        supplier["closed"] = [
            {"from": str(day_of(week)), "to": str(day_of(week + rng.choice([0, 1, 2, 7])))}
            for week in rng.sample(range(site["weeks"]), 3)
        ]
    return site
