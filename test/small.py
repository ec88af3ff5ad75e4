#!/usr/bin/env python3
"""Runs the built program on many short corridors, and checks what it prints against the old module."""

import random
import sys

sys.dont_write_bytecode = True
from read_back import Request, checked_plans, pairs, skips
from express_plan import Road  # read_back has put legacy/ on the path.

rng, stops_rng = random.Random(1), random.Random(2)
plans, crowded_plans, stop_outcomes = [], [], set()
for capacity in [1, 10, 25, 50, 100] * 12:
    count = rng.randint(2, 7)
    road = Road([rng.randint(1, 150) for _ in range(count - 1)], rng.randint(0, 120), rng.randint(0, 200))
    trips = [[0] * count for _ in range(count)]
    for a, b in pairs(trips):
        trips[a][b] = rng.choice([0, rng.randint(1, 30), rng.randint(1, 2000)])

    expresses = [(rng.randint(2, count), rng.choice([0, 1, 8, 25])) for _ in range(rng.randint(1, 3))]
    fleet = rng.randint(1, 30) + sum(buses for _, buses in expresses)
    request = Request(road, trips, fleet, expresses, limit=rng.choice([0, 30, 100_000]), restarts=3)
    plans.append(checked_plans(request))
    crowded_plans.append(checked_plans(request._replace(capacity=capacity)))

    required = stops_rng.choices(range(count), k=stops_rng.randint(1, 3))
    old, new = checked_plans(request._replace(capacity=stops_rng.choice([None, capacity]), required=required))
    stop_outcomes.add((any(skips(old, station) for station in required), new is None))


def has_gap(plan):
    """Says whether an express with no buses comes before one that runs."""
    return any(one.buses == 0 and later.buses > 0 for one, later in zip(plan[1:], plan[2:]))


# The cases have to reach each kind of report.
assert any(new is None for _, new in plans)
assert any(has_gap(old) for old, _ in plans)
assert any(new and has_gap(new) for _, new in plans)
assert any(new is None for _, new in crowded_plans) and crowded_plans != plans
assert len(stop_outcomes) == 4

# Here three expresses can carry every trip between them, and the local loses all of its buses.
trips = [[0, 900, 300, 0, 0], [0, 0, 100, 900, 100], [0] * 5, [0, 0, 0, 0, 300], [0] * 5]
_, new_plan = checked_plans(Request(Road([100] * 4, 60, 100), trips, 30, [(4, 0)] * 3, limit=100_000, restarts=20))
assert new_plan[0].buses == 0

# With no riders every plan ties, so the required stop decides.
trips = [[0] * 4] * 4
_, new_plan = checked_plans(Request(Road([100] * 3, 60, 100), trips, 9, [(2, 4)], limit=600, restarts=3, required=[1]))
assert new_plan is not None
