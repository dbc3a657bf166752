#!/usr/bin/env python3
"""Checks the reports for large warehouses whose suppliers all close and offer free delivery."""
import random

from support.report import check_saving
from support.warehouses import random_site, site_with_largest_numbers, with_terms


def site_with_huge_top_ups():
    """Its trucks are free from a billion cases, which is about what an order has."""
    site, rng = site_with_largest_numbers(), random.Random(0)
    for item in site["items"]:
        item.update(case_price=0.01, demand=[rng.randint(0, 10**9) for _ in range(520)])
        item.update(holding_per_case_week=0.01)
    return with_terms(site, 10**7, 10**7)


if __name__ == "__main__":
    year = random_site(suppliers=60, items=5000, weeks=52)
    check_saving("a hospital's year", with_terms(year, 40_000, 150_000))
    check_saving("the largest numbers", site_with_huge_top_ups())
