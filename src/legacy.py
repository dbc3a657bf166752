"""The Python side of legacy.stet, which translates to and from the old module's own types."""
import operator

import reorder as old_module
from stet import Week

MAX_SIZE = 2**56


def quantity(value):
    """Raises an error for what isn't a Size, since returning it would crash the program."""
    if not 0 <= operator.index(value) <= MAX_SIZE:
        raise ValueError(f"{value} can't be a quantity")
    return operator.index(value)


def old_item(item):
    stock = [(lot.last_week, lot.units) for lot in item.opening_stock]
    return old_module.Item(item.case_size, item.shelf_life, item.safety_stock, stock, item.demand)


def on_order_by_week(item):
    weeks = len(item.demand)
    return [item.on_order[week] if week < len(item.on_order) else 0 for week in range(weeks)]


def reorder(item, lead_weeks, closed):
    closed_weeks = {week for week, is_closed in enumerate(closed) if is_closed}
    orders = old_module.reorder(old_item(item), on_order_by_week(item), lead_weeks, closed_weeks)
    return [quantity(cases) for cases in orders]


def project(item, orders):
    deliveries = [coming + new for coming, new in zip(on_order_by_week(item), orders, strict=True)]
    return [
        Week(
            wasted=quantity(week.wasted),
            received=quantity(week.received),
            used=quantity(week.used),
            closing=quantity(week.closing),
        )
        for week in old_module.project(old_item(item), deliveries)
    ]
