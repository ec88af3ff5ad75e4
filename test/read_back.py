"""Runs the built program, reads its whole report back, and checks it against the old module."""

import itertools
import math
import os
import re
import subprocess
import sys
from fractions import Fraction

sys.path.insert(0, os.path.join(os.path.dirname(os.path.abspath(__file__)), "..", "legacy"))
from express_plan import Service, busiest_stations_plan, journey_times
from test_express_plan import best_choice, frequency, riders_on_board

ROUNDING = 0.001  # The program keeps times to the millisecond,
PRINTED = 0.05 + ROUNDING  # and prints them to a tenth of a second.


def checked_plans(road, trips, fleet, expresses, limit, restarts, capacity=None, required=()):
    """Returns the report's old plan, and its new plan or None. Stations are named by their numbers."""
    report = run(road, trips, fleet, expresses, limit, restarts, capacity, required)
    if required:
        report = check_stops(report, required, len(trips), len(expresses))
    if capacity is not None:
        report = check_crowding(report, capacity, road, trips, len(expresses))
    summary, patterns, old_loads, *rest = report.split("\n\n")
    old_plan, new_plan = read_plans(patterns, len(trips), len(expresses))
    assert old_plan == [
        Service([stop and buses > 0 for stop in stops], buses)
        for stops, buses in busiest_stations_plan(trips, fleet, expresses)
    ]
    check_loads(old_loads, "Old", road, trips, old_plan)
    old = journey_times(road, old_plan)
    if new_plan is None:
        assert summary.startswith("The old plan stays") and not rest
        check_figures(summary, [hours(trips, old)])
        return old_plan, None

    new_loads, losses, gains = rest
    assert sum(service.buses for service in new_plan) == fleet
    assert all(any(s.buses and s.stops[a] and s.stops[b] for s in new_plan) for a, b in pairs(trips))
    assert new_plan[0].buses == 0 or all(new_plan[0].stops)
    patterns_run = [tuple(service.stops) for service in new_plan if service.buses]
    assert len(set(patterns_run)) == len(patterns_run)
    check_loads(new_loads, "New", road, trips, new_plan)

    changes = exact_changes(road, old_plan, new_plan)
    assert max(changes.values()) <= limit, "a journey worsens beyond the limit"
    added = sum(trips[a][b] * change for (a, b), change in changes.items())
    wins_tie = added == 0 and any(skips(old_plan, station) for station in required)
    assert added < 0 or wins_tie, "the new plan saves no time"

    new = journey_times(road, new_plan)
    before, after = hours(trips, old), hours(trips, new)
    assert summary.startswith("A new plan is adopted") and (after < before or wins_tie)
    check_figures(summary, [before - after, 0 if wins_tie else 100 * (before - after) / before, after, before])
    check_journeys(losses, "lose", 1, trips, old, new)
    check_journeys(gains, "gain", -1, trips, old, new)
    return old_plan, new_plan


def exact_changes(road, old_plan, new_plan):
    """Returns how much longer each journey gets, by the slow model in exact fractions."""
    journeys = itertools.permutations(range(len(road.running) + 1), 2)
    return {(a, b): best_choice(road, new_plan, a, b)[0] - best_choice(road, old_plan, a, b)[0] for a, b in journeys}


def run(road, trips, fleet, expresses, limit, restarts, capacity, required):
    with open("stations.csv", "w") as file:
        file.write("station,seconds\n" + "".join(f"{s},{seconds}\n" for s, seconds in enumerate([0, *road.running])))
    with open("trips.csv", "w") as file:
        file.write("from,to,trips\n" + "".join(f"{a},{b},{trips[a][b]}\n" for a, b in pairs(trips)))

    options = {"fleet": fleet, "limit": limit, "restarts": restarts, "dwell": road.dwell, "layover": road.layover}
    if capacity is not None:
        options["capacity"] = capacity
    command = [os.environ["PROGRAM"], "stations.csv", "trips.csv"]
    command += [f"--{name}={value}" for name, value in options.items()]
    command += [f"--express={stops}:{buses}" for stops, buses in expresses]
    command += [f"--stop={station}" for station in required]
    print(*command[1:])
    return subprocess.run(command, check=True, stdout=subprocess.PIPE, text=True).stdout


def read_plans(section, station_count, express_count):
    labels, *columns = zip(*rows(section), strict=True)
    assert labels == ("Buses", *map(str, range(station_count)))
    services = [Service([mark == "stop" for mark in marks], int(buses)) for buses, *marks in columns]
    size = express_count + 1
    ages = ["Old"] if len(services) == size else ["Old", "New"]
    assert len(services) == len(ages) * size
    assert headings(section) == [f"{age} {service_name(number)}" for age in ages for number in range(size)]
    return services[:size], services[size:] or None


def check_loads(section, age, road, trips, plan):
    running = [number for number, service in enumerate(plan) if service.buses]
    assert section.startswith(f"{age} plan's segment loads")
    assert headings(section) == ["Segment", *(name for n in running for name in (service_name(n), "per bus"))]

    round_trip = [*range(len(trips)), *reversed(range(len(trips) - 1))]
    assert [(int(a), int(b)) for a, _, b, *_ in rows(section)] == list(itertools.pairwise(round_trip))

    on_board = riders_on_board(road, trips, plan)
    for a, _, b, *cells in rows(section):
        for number, riders, per_bus in zip(running, cells[::2], cells[1::2], strict=True):
            exact = on_board[number, int(a), int(b)]
            assert int(riders) == nearest(exact), f"{exact} an hour prints as {riders}"
            exact /= 3600 * frequency(road, plan[number])
            assert int(per_bus) == nearest(exact), f"{exact} a bus prints as {per_bus}"


def nearest(riders):
    return math.floor(riders + Fraction(1, 2))


def check_stops(report, required, station_count, express_count):
    """Checks the required stops against the printed patterns, and returns the report without their line."""
    summary, patterns, *rest = report.split("\n\n")
    old_plan, new_plan = read_plans(patterns, station_count, express_count)
    *opening, last = summary.splitlines()
    listed = [f"{s} (skipped in the old plan)" if skips(old_plan, s) else str(s) for s in sorted(set(required))]
    assert last == f"Required stops: {', '.join(listed)}."
    if new_plan is None:
        assert opening[0] == "The old plan stays: no better plan was found that makes the required stops."
    else:
        assert not any(skips(new_plan, station) for station in required), "a bus passes a required stop"
    return "\n\n".join(["\n".join(opening), patterns, *rest])


def skips(plan, station):
    return any(service.buses and not service.stops[station] for service in plan)


def check_crowding(report, capacity, road, trips, express_count):
    """Checks all that a capacity adds against the printed load tables, and returns the report without it."""
    summary, patterns, fullest_buses, *rest = report.split("\n\n")
    buses = dict(zip(headings(patterns), map(int, rows(patterns)[0][1:]), strict=True))
    expected, fullest = [["Fullest buses"], ["Service", "Segment", "Per bus", "Buses", "Needed"]], {}
    needed = {service: int(cell) for service, *_, cell in cells_of(fullest_buses)[2:]}
    for age, plan, section in zip(["Old", "New"], read_plans(patterns, len(trips), express_count), rest):
        check_needed(needed, age, road, trips, plan, capacity)
        segments, *columns = zip(*cells_of(section)[2:], strict=True)
        for name, printed in zip(headings(section)[1::2], columns[1::2], strict=True):
            figures = [int(cell.removeprefix("*")) for cell in printed]
            assert [cell.startswith("*") for cell in printed] == [figure > capacity for figure in figures]
            at, service = figures.index(max(figures)), f"{age} {name}"
            expected.append([service, segments[at], printed[at], str(buses[service]), str(needed[service])])
            fullest[age] = max(fullest.get(age, 0), figures[at])
    assert cells_of(fullest_buses) == expected

    adopted = fullest.get("New", fullest["Old"])
    assert adopted <= max(fullest["Old"], capacity), "the new plan is more overfull than the old one"
    first, second, third = summary.splitlines()
    verdict = "fits" if adopted <= capacity else "is overfull"
    assert third == f"This plan {verdict}: its fullest bus carries {adopted}, and the capacity is {capacity}."
    return "\n\n".join([f"{first}\n{second}", patterns, *rest]).replace("*", " ")


def check_needed(needed, age, road, trips, plan, capacity):
    on_board = riders_on_board(road, trips, plan)

    def fits(number, buses):
        loads = [riders for (carrier, _, _), riders in on_board.items() if carrier == number and riders > 0]
        buses_an_hour = 3600 * frequency(road, plan[number]._replace(buses=buses))
        return all(buses > 0 and nearest(riders / buses_an_hour) <= capacity for riders in loads)

    for number, service in enumerate(plan):
        if service.buses:
            buses = needed[f"{age} {service_name(number)}"]
            assert fits(number, buses), f"{buses} buses are too few"
            assert buses == 0 or not fits(number, buses - 1), f"{buses - 1} buses are enough"


def check_journeys(section, verb, sign, trips, old, new):
    listed = {(int(a), int(b)): cells for a, b, *cells in rows(section)}
    assert len(listed) == len(rows(section))
    assert all((a, b) in listed for a, b in pairs(trips) if sign * (new[a][b] - old[a][b]) > ROUNDING)
    for (a, b), (riders, *printed) in listed.items():
        expected = [old[a][b], new[a][b], new[a][b] - old[a][b]]
        assert int(riders) == trips[a][b] and sign * expected[2] > 0
        assert all(abs(float(cell) - seconds) <= PRINTED for cell, seconds in zip(printed, expected, strict=True))

    changes = [sign * float(change) for *_, change in listed.values()]
    assert changes == sorted(changes, reverse=True)
    riders = sum(trips[a][b] for a, b in listed)
    assert section.startswith(f"Journeys that {verb}, in seconds ({riders:,} " if listed else f"No journeys {verb}.")


def check_figures(summary, expected):
    printed = re.findall(r"\d+\.\d", summary)
    assert all(abs(float(figure) - exact) <= PRINTED for figure, exact in zip(printed, expected, strict=True))


def hours(trips, times):
    return sum(trips[a][b] * times[a][b] for a, b in pairs(trips)) / 3600


def pairs(trips):
    return itertools.permutations(range(len(trips)), 2)


def service_name(number):
    return f"express {number}" if number else "local"


def headings(section):
    return cells_of(section)[1]


def cells_of(section):
    return [re.split(" {2,}", line.strip()) for line in section.splitlines()]


def rows(section):
    return [line.split() for line in section.splitlines()[2:]]
