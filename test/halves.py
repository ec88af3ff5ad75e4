#!/usr/bin/env python3
"""Runs the built program on loads that floats would round wrongly.

checked_plans compares every printed load with the slow model's, in exact fractions.
"""

import random
import sys

sys.dont_write_bytecode = True
from read_back import Request, check_loads, checked_plans, pairs, read_report, run
from express_plan import Road, busiest_stations_plan  # read_back has put legacy/ on the path.
from test_express_plan import frequency, riders_on_board

CASES = 20
MOST = 2**32 - 1
rng = random.Random(1)


def draw(seconds, riders, buses):
    """Returns a road, trips, a fleet and expresses, with numbers from these three functions."""
    count = rng.randint(2, 4)
    road = Road([seconds() for _ in range(count - 1)], seconds(), seconds())
    trips = [[0] * count for _ in range(count)]
    for a, b in pairs(trips):
        trips[a][b] = riders()
    expresses = [(rng.randint(2, count), buses()) for _ in range(rng.randint(1, 2))]
    return road, trips, buses() + sum(buses for _, buses in expresses), expresses


def draw_with_half(is_per_bus):
    """Draws round numbers until one of the old plan's loads ends in exactly a half, and returns that too."""
    while True:
        case = draw(lambda: 20 * rng.randint(1, 9), lambda: 50 * rng.randint(0, 20), lambda: rng.randint(1, 15))
        road, trips, fleet, expresses = case
        plan = busiest_stations_plan(trips, fleet, expresses)
        for (number, _, _), riders in riders_on_board(road, trips, plan).items():
            load = riders / (3600 * frequency(road, plan[number])) if is_per_bus else riders
            if load.denominator == 2 and load > 1:
                return case, load


for is_per_bus in [True, False] * CASES:
    case, load = draw_with_half(is_per_bus)
    checked_plans(Request(*case, limit=60, restarts=0, capacity=rng.choice([None, int(load)])))

# These loads have more digits than a float does. With billions of riders, keeping times to the
# millisecond shows in the total hours, so only the loads are read back.
for _ in range(CASES):
    case = draw(lambda: rng.randint(1, MOST), lambda: rng.randint(1, MOST), lambda: rng.randint(1, 3))
    request = Request(*case, limit=0, restarts=0)
    old_plan = busiest_stations_plan(request.trips, request.fleet, request.expresses)
    check_loads(request, read_report(request, run(request)).loads["Old"], "Old", old_plan)

# The express's wait is longer than the local's stop by a ten-millionth of a second, so riders take both.
road = Road([300_000_000, 300_000_000], dwell=60, layover=1)
checked_plans(Request(road, [[0, 0, 1000], [0, 0, 0], [0, 0, 0]], 20_000_000, [(2, 10_000_000)], limit=0, restarts=0))
