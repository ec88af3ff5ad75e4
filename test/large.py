#!/usr/bin/env python3
"""Runs the built program on a long corridor, and checks what it prints against the old module."""

import random
import sys

sys.dont_write_bytecode = True
from read_back import Request, checked_plans, pairs
from express_plan import Road  # read_back has put legacy/ on the path.

STATIONS = 40

rng = random.Random(1)
road = Road([rng.randint(50, 110) for _ in range(STATIONS - 1)], dwell=45, layover=180)
weights = [rng.choice([1, 1, 2, 3, 12]) for _ in range(STATIONS)]
trips = [[0] * STATIONS for _ in range(STATIONS)]
for a, b in pairs(trips):
    trips[a][b] = rng.randint(0, 5 * weights[a] * weights[b])

request = Request(road, trips, fleet=300, expresses=[(12, 70), (18, 70), (24, 60)], limit=90, restarts=2)
for capacity, required in [(None, []), (160, []), (None, [20])]:
    _, new_plan = checked_plans(request._replace(capacity=capacity, required=required))
    assert new_plan is not None

# With a second quiet station, the best plan known within the limit is 157 hours slower than the old one.
_, new_plan = checked_plans(request._replace(required=[5, 20]))
assert new_plan is None
