#!/usr/bin/env python3
"""Checks the reports for large warehouses with no closures, free delivery or limits."""
from support.report import check_saving
from support.warehouses import random_site, site_with_largest_numbers

if __name__ == "__main__":
    check_saving("a hospital's year", random_site(suppliers=60, items=5000, weeks=52))
    check_saving("ten years", random_site(suppliers=5, items=100, weeks=520))
    check_saving("the largest numbers", site_with_largest_numbers())
