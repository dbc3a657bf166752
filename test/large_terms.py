#!/usr/bin/env python3
"""Checks the reports for large warehouses whose suppliers all close and offer free delivery."""
import random

from replay import check_saving, day_of, random_site, site_at_the_limits


def with_terms(site, least, most):
    """Each supplier closes three times, and delivers free from some amount in `least..most`."""
    rng = random.Random(site["weeks"])
    for supplier in site["suppliers"]:
        supplier["free_delivery_from"] = rng.randint(least, most)
        supplier["closed"] = [
            {"from": str(day_of(week)), "to": str(day_of(week + rng.choice([0, 1, 2, 7])))}
            for week in rng.sample(range(site["weeks"]), 3)
        ]
    return site


def site_with_huge_top_ups():
    """Its trucks are free from a billion cases, which is about what an order has."""
    site, rng = site_at_the_limits(), random.Random(0)
    for item in site["items"]:
        item.update(case_price=0.01, demand=[rng.randint(0, 10**9) for _ in range(520)])
        item.update(holding_per_case_week=0.01)
    return with_terms(site, 10**7, 10**7)


if __name__ == "__main__":
    year = random_site(suppliers=60, items=5000, weeks=52)
    check_saving("a hospital's year", with_terms(year, 40_000, 150_000))
    check_saving("the largest numbers", site_with_huge_top_ups())
