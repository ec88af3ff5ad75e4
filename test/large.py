#!/usr/bin/env python3
"""Runs the built program on a long corridor, and checks what it prints against the old module."""

import itertools
import os
import random
import re
import subprocess
import sys

sys.dont_write_bytecode = True
sys.path.insert(0, os.path.join(os.path.dirname(os.path.abspath(__file__)), "..", "legacy"))
from express_plan import Road, Service, busiest_stations_plan, journey_times

STATIONS, FLEET, LIMIT = 40, 300, 90
EXPRESSES = [(12, 70), (18, 70), (24, 60)]
PAIRS = list(itertools.permutations(range(STATIONS), 2))
ROUNDING = 0.001  # The program keeps times to the millisecond,
PRINTED = 0.05 + ROUNDING  # and prints them to a tenth of a second.

rng = random.Random(1)
road = Road([rng.randint(50, 110) for _ in range(STATIONS - 1)], dwell=45, layover=180)
weights = [rng.choice([1, 1, 2, 3, 12]) for _ in range(STATIONS)]
trips = [[0] * STATIONS for _ in range(STATIONS)]
for a, b in PAIRS:
    trips[a][b] = rng.randint(0, 5 * weights[a] * weights[b])

with open("stations.csv", "w") as file:
    file.write("station,seconds\n" + "".join(f"{s},{seconds}\n" for s, seconds in enumerate([0, *road.running])))
with open("trips.csv", "w") as file:
    file.write("from,to,trips\n" + "".join(f"{a},{b},{trips[a][b]}\n" for a, b in PAIRS))

command = [os.environ["PROGRAM"], "stations.csv", "trips.csv", f"--fleet={FLEET}", f"--limit={LIMIT}", "--restarts=2"]
command += [f"--express={stops}:{buses}" for stops, buses in EXPRESSES]
report = subprocess.run(command, check=True, stdout=subprocess.PIPE, text=True).stdout
summary, patterns, _, _, losses, gains = report.split("\n\n")


def rows(section):
    return [line.split() for line in section.splitlines()[2:]]


columns = list(zip(*rows(patterns)))[1:]
services = [Service([mark == "stop" for mark in marks], int(buses)) for buses, *marks in columns]
old_plan, new_plan = services[: len(EXPRESSES) + 1], services[len(EXPRESSES) + 1 :]
assert old_plan == busiest_stations_plan(trips, FLEET, EXPRESSES)
assert sum(service.buses for service in new_plan) == FLEET
assert all(any(s.buses and s.stops[a] and s.stops[b] for s in new_plan) for a, b in PAIRS)

old, new = journey_times(road, old_plan), journey_times(road, new_plan)
assert all(new[a][b] - old[a][b] <= LIMIT + ROUNDING for a, b in PAIRS)
saved = sum(trips[a][b] * (old[a][b] - new[a][b]) for a, b in PAIRS) / 3600
assert saved > 0 and abs(float(re.search(r"([\d.]+) hours", summary)[1]) - saved) < 0.1

for section, sign in [(losses, 1), (gains, -1)]:
    listed = {(int(a), int(b)): cells for a, b, *cells in rows(section)}
    assert len(listed) == len(rows(section))
    assert all((a, b) in listed for a, b in PAIRS if sign * (new[a][b] - old[a][b]) > ROUNDING)
    for (a, b), (riders, *printed) in listed.items():
        expected = [old[a][b], new[a][b], new[a][b] - old[a][b]]
        assert int(riders) == trips[a][b] and sign * expected[2] > 0
        assert all(abs(float(cell) - seconds) <= PRINTED for cell, seconds in zip(printed, expected))
