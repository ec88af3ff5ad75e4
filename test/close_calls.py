#!/usr/bin/env python3
"""Runs the built program where a plan all but ties with the old one, or all but meets the limit.

Random input almost never comes this close. checked_plans judges what's adopted in exact fractions.
"""

import math
import random
import sys

sys.dont_write_bytecode = True
from read_back import Request, checked_plans, exact_changes
from express_plan import Road, Service  # read_back has put legacy/ on the path.

CASES = 20
rng = random.Random(1)


def draw(most_moved):
    """Returns three stations, the buses of a local and a nonstop express, and how many to move to the express."""
    road = Road([rng.randint(40, 900), rng.randint(40, 900)], rng.randint(30, 90), rng.randint(0, 200))
    return road, rng.randint(most_moved + 1, 80), rng.randint(20, 60), rng.randint(1, most_moved)


def plan(local, express):
    return [Service([True, True, True], local), Service([True, False, True], express)]


def trips(short, long):
    return [[0, short, long], [0, 0, 0], [0, 0, 0]]


def draw_near_limit(is_over):
    """Draws until the local's wait grows by whole seconds, or by under a millisecond more."""
    while True:
        road, local, express, moved = draw(most_moved=10)
        half_round_trip = sum(road.running) + road.dwell + road.layover
        divisor = local * (local - moved)
        limit, over = divmod(half_round_trip * moved, divisor)
        if over * 1000 < divisor and (over > 0) == is_over:
            return road, local, express, moved, limit


# If a bus is moved, the express's riders gain what the local's lose, to within one rider.
for _ in range(CASES):
    road, local, express, moved = draw(most_moved=1)
    changes = exact_changes(road, plan(local, express), plan(local - moved, express + moved))
    short = rng.randint(100, 3000)
    balance = short * changes[0, 1] / -changes[0, 2]
    for long in (math.floor(balance), math.ceil(balance)):
        checked_plans(Request(road, trips(short, long), local + express, [(2, express)], limit=600, restarts=0))

# Each bus that's moved saves time, so as many are moved as the limit allows, and no more.
for is_over in [True, False] * CASES:
    road, local, express, moved, limit = draw_near_limit(is_over)
    old_plan, new_plan = checked_plans(Request(road, trips(0, 900), local + express, [(2, express)], limit, restarts=0))
    allowed = moved - 1 if is_over else moved
    assert (new_plan or old_plan) == plan(local - allowed, express + allowed)
