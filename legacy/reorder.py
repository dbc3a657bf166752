"""The warehouse's old reordering module, which looks at one item at a time.

Weeks are counted from 0, and quantities are units unless they're called cases.
"""
from collections import Counter, namedtuple

# `stock` is a list of (last usable week, units). `shelf_life` counts the week of delivery.
Item = namedtuple("Item", "case_size shelf_life safety_stock stock demand")
Week = namedtuple("Week", "wasted received used closing")


class Shelf:
    """An item's units, by the last week in which they may be used."""

    def __init__(self, item):
        self.item = item
        self.units = Counter()
        for last_week, units in item.stock:
            self.units[last_week] += units

    def usable(self, week):
        return sum(units for last_week, units in self.units.items() if last_week >= week)

    def run_week(self, week, cases):
        """Throws out what has expired, takes a delivery, and meets demand from the oldest stock."""
        expired = [last_week for last_week in self.units if last_week < week]
        wasted = sum(self.units.pop(last_week) for last_week in expired)

        received = cases * self.item.case_size
        self.units[week + self.item.shelf_life - 1] += received

        used = 0
        for last_week in sorted(self.units):
            taken = min(self.units[last_week], self.item.demand[week] - used)
            used += taken
            self.units[last_week] -= taken
            if self.units[last_week] == 0:
                del self.units[last_week]

        return Week(wasted, received, used, self.usable(week))


def project(item, deliveries):
    """Returns a Week for each week of demand, given the cases that arrive in each."""
    shelf = Shelf(item)
    return [shelf.run_week(week, cases) for week, cases in enumerate(deliveries)]


def reorder(item, on_order, lead_weeks):
    """Returns the new cases that should arrive in each week, beside those already on order.

    When a week would end below the safety stock, it gets the fewest cases that prevent that.
    """
    shelf = Shelf(item)
    orders = []
    for week, coming in enumerate(on_order):
        available = shelf.usable(week) + coming * item.case_size
        missing = item.demand[week] + item.safety_stock - available
        cases = -(-missing // item.case_size) if missing > 0 and week >= lead_weeks else 0
        shelf.run_week(week, coming + cases)
        orders.append(cases)
    return orders
