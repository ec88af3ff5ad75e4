"""Runs the built program, reads its whole report back, and checks it against the old module."""

import itertools
import math
import os
import re
import subprocess
import sys
from collections import namedtuple
from fractions import Fraction

sys.path.insert(0, os.path.join(os.path.dirname(os.path.abspath(__file__)), "..", "legacy"))
from express_plan import Service, busiest_stations_plan, journey_times
from test_express_plan import best_choice, frequency, riders_on_board

ROUNDING = 0.001  # The program keeps times to the millisecond,
PRINTED = 0.05 + ROUNDING  # and prints them to a tenth of a second.

# A planner's files and options. Stations are named by their numbers.
Request = namedtuple("Request", "road trips fleet expresses limit restarts capacity required", defaults=[None, ()])

# `opening` is a list of lines. `plans` and `loads` are keyed by "Old", and by "New" if there's a new
# plan. `fullest_buses` is None without a capacity, and `journeys` holds the tables after the loads.
Report = namedtuple("Report", "opening plans fullest_buses loads journeys")

Table = namedtuple("Table", "title headings rows")


def checked_plans(request):
    """Returns the report's old plan, and its new plan or None."""
    report = read_report(request, run(request))
    assert report.plans["Old"] == [
        Service([stop and buses > 0 for stop in stops], buses)
        for stops, buses in busiest_stations_plan(request.trips, request.fleet, request.expresses)
    ]
    for age, plan in report.plans.items():
        check_loads(request, report.loads[age], age, plan)

    if "New" in report.plans:
        check_rules(request, report.plans["Old"], report.plans["New"])
        check_adoption(request, report)
    else:
        check_old_plan_stays(request, report)

    last_lines = []
    if request.capacity is not None:
        check_crowding(request, report)
        last_lines.append(fit_line(request, report))
    if request.required:
        last_lines.append(stops_line(request, report))
    assert report.opening[2:] == last_lines
    return report.plans["Old"], report.plans.get("New")


def run(request):
    road, trips = request.road, request.trips
    with open("stations.csv", "w") as file:
        file.write("station,seconds\n" + "".join(f"{s},{seconds}\n" for s, seconds in enumerate([0, *road.running])))
    with open("trips.csv", "w") as file:
        file.write("from,to,trips\n" + "".join(f"{a},{b},{trips[a][b]}\n" for a, b in pairs(trips)))

    command = [os.environ["PROGRAM"], "stations.csv", "trips.csv"]
    command += [f"--fleet={request.fleet}", f"--limit={request.limit}", f"--restarts={request.restarts}"]
    command += [f"--dwell={road.dwell}", f"--layover={road.layover}"]
    if request.capacity is not None:
        command += [f"--capacity={request.capacity}"]
    command += [f"--express={stops}:{buses}" for stops, buses in request.expresses]
    command += [f"--stop={station}" for station in request.required]
    print(*command[1:])
    return subprocess.run(command, check=True, stdout=subprocess.PIPE, text=True).stdout


def read_report(request, text):
    opening, *sections = text.split("\n\n")
    tables = map(read_table, sections)
    plans = read_plans(request, next(tables))
    fullest_buses = None if request.capacity is None else next(tables)
    loads = {age: next(tables) for age in plans}
    return Report(opening.splitlines(), plans, fullest_buses, loads, journeys=list(tables))


def read_table(section):
    """Splits cells at two spaces or more. A table of no journeys has only a title."""
    title, *lines = section.splitlines()
    cells = [re.split(" {2,}", line.strip()) for line in lines]
    return Table(title, headings=cells[0] if cells else [], rows=cells[1:])


def read_plans(request, table):
    labels, *columns = zip(*table.rows, strict=True)
    assert labels == ("Buses", *map(str, range(len(request.trips))))
    services = [Service([mark == "stop" for mark in marks], int(buses)) for buses, *marks in columns]
    size = len(request.expresses) + 1
    plans = {"Old": services} if len(services) == size else {"Old": services[:size], "New": services[size:]}
    assert all(len(plan) == size for plan in plans.values())
    assert table.headings == [f"{age} {service_name(number)}" for age in plans for number in range(size)]
    return plans


def check_rules(request, old_plan, new_plan):
    trips = request.trips
    assert sum(service.buses for service in new_plan) == request.fleet
    assert all(any(s.buses and s.stops[a] and s.stops[b] for s in new_plan) for a, b in pairs(trips))
    assert new_plan[0].buses == 0 or all(new_plan[0].stops)
    assert not any(skips(new_plan, station) for station in request.required), "a bus passes a required stop"
    patterns_run = [tuple(service.stops) for service in new_plan if service.buses]
    assert len(set(patterns_run)) == len(patterns_run)

    changes = exact_changes(request.road, old_plan, new_plan)
    assert max(changes.values()) <= request.limit, "a journey worsens beyond the limit"
    added = sum(trips[a][b] * change for (a, b), change in changes.items())
    wins_tie = added == 0 and any(skips(old_plan, station) for station in request.required)
    saves_time = added < 0 and hours(request, new_plan) < hours(request, old_plan)
    assert saves_time or wins_tie, "the new plan saves no time"


def exact_changes(road, old_plan, new_plan):
    """Returns how much longer each journey gets, by the slow model in exact fractions."""
    journeys = itertools.permutations(range(len(road.running) + 1), 2)
    return {(a, b): best_choice(road, new_plan, a, b)[0] - best_choice(road, old_plan, a, b)[0] for a, b in journeys}


def check_old_plan_stays(request, report):
    assert report.opening[0].startswith("The old plan stays") and not report.journeys
    if request.required:
        assert report.opening[0] == "The old plan stays: no better plan was found that makes the required stops."
    check_figures(report.opening, [hours(request, report.plans["Old"])])


def check_adoption(request, report):
    before, after = (hours(request, plan) for plan in report.plans.values())
    percent = 0 if after == before else 100 * (before - after) / before
    assert report.opening[0].startswith("A new plan is adopted")
    check_figures(report.opening, [before - after, percent, after, before])

    old, new = (journey_times(request.road, plan) for plan in report.plans.values())
    losses, gains = report.journeys
    check_journeys(losses, "lose", 1, request.trips, old, new)
    check_journeys(gains, "gain", -1, request.trips, old, new)


def check_figures(lines, expected):
    printed = [figure for line in lines for figure in re.findall(r"\d+\.\d", line)]
    assert all(abs(float(figure) - exact) <= PRINTED for figure, exact in zip(printed, expected, strict=True))


def check_journeys(table, verb, sign, trips, old, new):
    listed = {(int(a), int(b)): cells for a, b, *cells in table.rows}
    assert len(listed) == len(table.rows)
    assert all((a, b) in listed for a, b in pairs(trips) if sign * (new[a][b] - old[a][b]) > ROUNDING)
    for (a, b), (riders, *printed) in listed.items():
        expected = [old[a][b], new[a][b], new[a][b] - old[a][b]]
        assert int(riders) == trips[a][b] and sign * expected[2] > 0
        assert all(abs(float(cell) - seconds) <= PRINTED for cell, seconds in zip(printed, expected, strict=True))

    changes = [sign * float(change) for *_, change in listed.values()]
    assert changes == sorted(changes, reverse=True)
    riders = sum(trips[a][b] for a, b in listed)
    title = f"Journeys that {verb}, in seconds ({riders:,} " if listed else f"No journeys {verb}."
    assert table.title.startswith(title)


def check_loads(request, table, age, plan):
    assert table.title.startswith(f"{age} plan's segment loads")
    assert table.headings == ["Segment", *(name for n in running(plan) for name in (service_name(n), "per bus"))]

    stations = range(len(request.trips))
    segments = itertools.pairwise([*stations, *reversed(stations[:-1])])
    on_board = riders_on_board(request.road, request.trips, plan)
    for (a, b), (label, *cells) in zip(segments, table.rows, strict=True):
        assert label == f"{a} > {b}"
        for number, riders, per_bus in zip(running(plan), cells[::2], cells[1::2], strict=True):
            exact = on_board[number, a, b]
            assert int(riders) == nearest(exact), f"{exact} an hour prints as {riders}"
            exact /= 3600 * frequency(request.road, plan[number])
            assert per_bus == starred(nearest(exact), request.capacity), f"{exact} a bus prints as {per_bus}"


def check_crowding(request, report):
    """Checks the overfill and the table of fullest buses against the printed load tables."""
    most = max(fullest_bus(report.loads["Old"]), request.capacity)
    assert fullest_bus(adopted_loads(report)) <= most, "the new plan is more overfull than the old one"

    needed = {service: int(cell) for service, *_, cell in report.fullest_buses.rows}
    rows = []
    for age, plan in report.plans.items():
        check_needed(request, needed, age, plan)
        loads = report.loads[age]
        for number, figures in zip(running(plan), per_bus_columns(loads), strict=True):
            service, fullest = f"{age} {service_name(number)}", max(figures)
            segment, *_ = loads.rows[figures.index(fullest)]
            per_bus = starred(fullest, request.capacity)
            rows.append([service, segment, per_bus, str(plan[number].buses), str(needed[service])])
    assert report.fullest_buses == Table("Fullest buses", ["Service", "Segment", "Per bus", "Buses", "Needed"], rows)


def check_needed(request, needed, age, plan):
    on_board = riders_on_board(request.road, request.trips, plan)

    def fits(number, buses):
        loads = [riders for (carrier, _, _), riders in on_board.items() if carrier == number and riders > 0]
        buses_an_hour = 3600 * frequency(request.road, plan[number]._replace(buses=buses))
        return all(buses > 0 and nearest(riders / buses_an_hour) <= request.capacity for riders in loads)

    for number in running(plan):
        buses = needed[f"{age} {service_name(number)}"]
        assert fits(number, buses), f"{buses} buses are too few"
        assert buses == 0 or not fits(number, buses - 1), f"{buses - 1} buses are enough"


def fit_line(request, report):
    fullest = fullest_bus(adopted_loads(report))
    verdict = "fits" if fullest <= request.capacity else "is overfull"
    return f"This plan {verdict}: its fullest bus carries {fullest}, and the capacity is {request.capacity}."


def stops_line(request, report):
    stations = sorted(set(request.required))
    listed = [f"{s} (skipped in the old plan)" if skips(report.plans["Old"], s) else str(s) for s in stations]
    return f"Required stops: {', '.join(listed)}."


def adopted_loads(report):
    return report.loads.get("New", report.loads["Old"])


def fullest_bus(loads):
    return max(max(figures) for figures in per_bus_columns(loads))


def per_bus_columns(loads):
    _, *columns = zip(*loads.rows, strict=True)
    return [[int(cell.removeprefix("*")) for cell in column] for column in columns[1::2]]


def starred(per_bus, capacity):
    return f"*{per_bus}" if capacity is not None and per_bus > capacity else str(per_bus)


def nearest(riders):
    return math.floor(riders + Fraction(1, 2))


def hours(request, plan):
    times = journey_times(request.road, plan)
    return sum(request.trips[a][b] * times[a][b] for a, b in pairs(request.trips)) / 3600


def running(plan):
    """Returns the numbers of the services that have buses."""
    return [number for number, service in enumerate(plan) if service.buses]


def skips(plan, station):
    return any(service.buses and not service.stops[station] for service in plan)


def pairs(trips):
    return itertools.permutations(range(len(trips)), 2)


def service_name(number):
    return f"express {number}" if number else "local"
