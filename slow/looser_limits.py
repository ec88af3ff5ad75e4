#!/usr/bin/env python3
"""Checks that a looser limit never saves much less, since it allows every plan that a tighter one does.

This takes minutes. Run it after a change to the search: stet build && PROGRAM=tmp/main slow/looser_limits.py
"""

import itertools
import os
import pathlib
import random
import sys
import tempfile
from concurrent.futures import ThreadPoolExecutor

sys.dont_write_bytecode = True
sys.path.insert(0, os.path.join(os.path.dirname(os.path.abspath(__file__)), "..", "test"))
from savings import EXAMPLE, MARGIN, saving

STATIONS = 14


def shortfalls(name, arguments, limits):
    with ThreadPoolExecutor(os.cpu_count()) as pool:
        savings = list(pool.map(lambda limit: saving(*arguments, f"--limit={limit}"), limits))
    print(name, *savings, flush=True)
    return [
        f"{name} saves {found} hours at limit {limit}, and {best} at a tighter one"
        for limit, found, best in zip(limits, savings, itertools.accumulate(savings, max))
        if found < best - MARGIN
    ]


def draw(rng, folder):
    """Writes a corridor with a few busy stations, and returns its arguments."""
    weights = [rng.choice([1, 1, 2, 3, 12]) for _ in range(STATIONS)]
    seconds = [0, *(rng.randint(45, 100) for _ in range(STATIONS - 1))]
    pairs = itertools.permutations(range(STATIONS), 2)
    counts = [(a, b, rng.randint(0, 10 * weights[a] * weights[b])) for a, b in pairs]
    stations, trips = folder / "stations.csv", folder / "trips.csv"
    stations.write_text("station,seconds\n" + "".join(f"{s},{time}\n" for s, time in enumerate(seconds)))
    trips.write_text("from,to,trips\n" + "".join(f"{a},{b},{riders}\n" for a, b, riders in counts))
    expresses = [f"--express={rng.randint(4, 10)}:{rng.randint(10, 30)}" for _ in range(2)]
    return [stations, trips, "--fleet=80", *expresses]


missed = shortfalls("The example", EXAMPLE, range(20, 61))
with tempfile.TemporaryDirectory() as folder:
    for seed in range(12):
        missed += shortfalls(f"Corridor {seed}", draw(random.Random(seed), pathlib.Path(folder)), range(10, 46, 5))
assert not missed, "\n".join(missed)
