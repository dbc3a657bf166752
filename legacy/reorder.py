"""The warehouse's old reordering module, which looks at one item at a time.

Weeks are counted from 0, and quantities are units unless they're called cases.
"""
from collections import Counter, namedtuple

# `stock` is a list of (last usable week, units). `shelf_life` counts the week of delivery.
Item = namedtuple("Item", "case_size shelf_life safety_stock stock demand")
Week = namedtuple("Week", "wasted received used closing")


class Shelf:
    """An item's units, by the last week in which they may be used."""

    def __init__(self, item):
        self.item = item
        self.units = Counter()
        for last_week, units in item.stock:
            self.units[last_week] += units

    def usable(self, week):
        return sum(units for last_week, units in self.units.items() if last_week >= week)

    def shortfall(self, week, cases):
        """Returns how far a week would be below its demand and safety stock if `cases` came."""
        available = self.usable(week) + cases * self.item.case_size
        return self.item.demand[week] + self.item.safety_stock - available

    def run_week(self, week, cases):
        """Throws out what has expired, takes a delivery, and meets demand from the oldest stock."""
        expired = [last_week for last_week in self.units if last_week < week]
        wasted = sum(self.units.pop(last_week) for last_week in expired)

        received = cases * self.item.case_size
        self.units[week + self.item.shelf_life - 1] += received

        used = 0
        for last_week in sorted(self.units):
            taken = min(self.units[last_week], self.item.demand[week] - used)
            used += taken
            self.units[last_week] -= taken
            if self.units[last_week] == 0:
                del self.units[last_week]

        return Week(wasted, received, used, self.usable(week))


def project(item, deliveries):
    """Returns a Week for each week of demand, given the cases that arrive in each."""
    shelf = Shelf(item)
    return [shelf.run_week(week, cases) for week, cases in enumerate(deliveries)]


def units_missing(shelf, on_order, week, closed_weeks):
    """Returns the units that a delivery in `week` has to bring, which may be negative.

    It meets demand and safety stock in that week, and in the closed weeks after it that it lasts to.
    """
    item = shelf.item
    missing = shelf.shortfall(week, on_order[week])
    if week + 1 not in closed_weeks:
        return missing

    trial, unmet = Shelf(item._replace(stock=shelf.units.items())), 0
    for later in range(week + 1, min(week + item.shelf_life, len(on_order))):
        if later not in closed_weeks:
            break
        unmet += item.demand[later - 1] - trial.run_week(later - 1, on_order[later - 1]).used
        missing = max(missing, unmet + trial.shortfall(later, on_order[later]))
    return missing


def reorder(item, on_order, lead_weeks, closed_weeks=()):
    """Returns the new cases that should arrive in each week, beside those already on order.

    Each week when an order can arrive gets the fewest cases that meet demand and safety stock until
    the next such week, or for as long as they last, if that's shorter.
    """
    shelf = Shelf(item)
    orders = []
    for week, coming in enumerate(on_order):
        can_arrive = week >= lead_weeks and week not in closed_weeks
        missing = units_missing(shelf, on_order, week, closed_weeks) if can_arrive else 0
        cases = -(-missing // item.case_size) if missing > 0 else 0
        shelf.run_week(week, coming + cases)
        orders.append(cases)
    return orders
