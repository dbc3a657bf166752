"""The rules that a plan has to keep, in the model's terms."""
from .model import (
    cases_over, exact, follow, items_of, open_weeks, opening_lots, units_lacking, weeks_covered,
)


def check_arrivals(site, plan):
    """Orders come only when they can, and provide in full for every week that one could reach."""
    openings = open_weeks(site)
    for item in items_of(site):
        flows, can_arrive = plan.flows[item["name"]], openings[item["supplier"]]
        assert {week for week, cases in enumerate(plan.orders[item["name"]]) if cases} <= set(can_arrive)
        for start, end in weeks_covered(item, can_arrive):
            assert all(units_lacking(item, week, flows[week]) <= 0 for week in range(start, end))


def provides_less(item, flow, other):
    """Says whether a week meets less demand, or keeps less safety stock, than another."""
    return flow.used < other.used or flow.closing < min(other.closing, item["safety_stock"])


def is_no_worse(site, plan, old):
    room = exact(site["cold_room_liters"])
    return all(now <= max(room, was) for now, was in zip(plan.liters, old.liters)) and not any(
        provides_less(item, now, was) or cases_over(item, now) > cases_over(item, was)
        for item in items_of(site)
        for now, was in zip(plan.flows[item["name"]], old.flows[item["name"]])
    )


def is_padded(item, orders):
    flows = list(follow(item, opening_lots(item), 0, orders))
    for week, cases in enumerate(orders):
        fewer = follow(item, opening_lots(item), 0, [*orders[:week], cases - 1, *orders[week + 1 :]])
        if cases and not any(provides_less(item, now, was) for now, was in zip(fewer, flows)):
            return True
    return False


def is_overbought(item, orders, openings, overfull_weeks):
    """Says whether a week has no space for the item, and a case that a later opening could bring."""
    flows = list(follow(item, opening_lots(item), 0, orders))
    over = [week for week, flow in enumerate(flows) if cases_over(item, flow)]
    if item["cold_liters_per_case"]:
        over += overfull_weeks
    for week, cases in enumerate(orders):
        if not cases or not over:
            continue
        fewer = follow(item, opening_lots(item), 0, [*orders[:week], cases - 1, *orders[week + 1 :]])
        missed = [at for at, now in enumerate(fewer) if provides_less(item, now, flows[at])]
        in_time = min(missed, default=len(orders))
        if any(week <= full < later <= in_time for full in over for later in openings):
            return True
    return False
