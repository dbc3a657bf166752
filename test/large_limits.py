#!/usr/bin/env python3
"""Checks the reports for large warehouses in which every item has a limit."""
import random

from support.model import replay
from support.report import check_saving
from support.warehouses import random_site, site_with_largest_numbers, with_terms


def with_limits(site):
    """Most items have space for a few times what the old plan holds, and a few for less than that."""
    rng, old = random.Random(site["weeks"]), replay(site, None)
    for item in site["items"]:
        units = max(flow.used + flow.closing for flow in old.flows[item["name"]])
        cases = -(-units // item["case_size"])
        limit = cases - 1 if rng.random() < 0.03 else cases * rng.randint(2, 5)
        item["max_cases"] = min(max(limit, 1), 10**9)
    return site


if __name__ == "__main__":
    year = with_terms(random_site(suppliers=60, items=5000, weeks=52), 40_000, 150_000)
    check_saving("a hospital's year", with_limits(year))
    check_saving("the largest numbers", with_limits(site_with_largest_numbers()))
