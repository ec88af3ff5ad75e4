"""The planners' old module: a time estimator, and the busiest-stations rule.

Stations are numbered along the corridor from 0. Times are in whole seconds, and trips[a][b] is the
number of riders an hour from station a to station b. Every service runs from one terminal to the
other and back, with the same stops both ways.
"""

import math
from collections import namedtuple
from itertools import accumulate, combinations

# running[s] is the time from station s to s + 1 for a bus that doesn't stop. dwell is what a stop
# on the way adds, and layover is the time that a bus stands at each terminal.
Road = namedtuple("Road", "running dwell layover")

# stops[s] says whether the service stops at station s.
Service = namedtuple("Service", "stops buses")

# A service's buses in a period, and when one reaches and leaves each station after setting out.
Timetable = namedtuple("Timetable", "number stops frequency arrives leaves")


class NoService(Exception):
    """No bus stops at both ends of a trip."""


def busiest_stations_plan(trips, fleet, expresses):
    """Returns the local service, and then one for each (stop count, buses) in expresses.

    An express stops at both terminals, and then wherever most riders get on and off. A tie goes to
    the earlier station. The local stops everywhere, and has the buses that are left.
    """
    stations = range(len(trips))
    terminals = [stations[0], stations[-1]]
    riders = [sum(trips[s]) + sum(row[s] for row in trips) for s in stations]
    ranking = terminals + sorted(stations[1:-1], key=lambda s: -riders[s])

    plan = [Service([True for _ in stations], fleet - sum(buses for _, buses in expresses))]
    for stop_count, buses in expresses:
        chosen = set(ranking[:stop_count])
        plan.append(Service([s in chosen for s in stations], buses))
    return plan


def journey_times(road, plan):
    """Returns times[a][b], the average wait plus the average ride from a to b.

    They're floats, unless the road's layover is a Fraction. Then they're exact, and slower.
    """
    period, timetables = _timetables(road, plan)
    count = len(road.running) + 1
    times = [[0.0] * count for _ in range(count)]
    for a in range(count):
        for b in range(a + 1, count):
            times[a][b] = times[b][a] = _choose(period, timetables, a, b)[0]
    return times


def segment_loads(road, trips, plan):
    """Returns parts, and each service's (outbound, inbound) loads an hour from each station s to s + 1.

    Services share riders, so to keep the loads exact, each is a whole number of 1/parts of a rider.
    """
    period, timetables = _timetables(road, plan)
    count = len(road.running) + 1
    journeys = [(a, b, *_choose(period, timetables, a, b)) for a, b in combinations(range(count), 2)]
    parts = math.lcm(*{frequency for _, _, _, _, frequency in journeys})

    # How each load differs from the one on the segment before.
    changes = [([0] * count, [0] * count) for _ in plan]
    for a, b, _, boarded, frequency in journeys:
        for timetable in boarded:
            share = parts // frequency * timetable.frequency
            going, returning = trips[a][b] * share, trips[b][a] * share
            outbound, inbound = changes[timetable.number]
            outbound[a] += going
            outbound[b] -= going
            inbound[a] += returning
            inbound[b] -= returning
    return parts, [(list(accumulate(outbound[:-1])), list(accumulate(inbound[:-1]))) for outbound, inbound in changes]


def buses_an_hour(road, plan):
    """Returns how many of each service's buses pass a station in an hour, each way.

    Like the times, they're exact if the road's layover is a Fraction.
    """
    period, timetables = _timetables(road, plan)
    frequencies = {timetable.number: timetable.frequency for timetable in timetables}
    return [3600 * frequencies.get(number, 0) / period for number in range(len(plan))]


def _timetables(road, plan):
    """Returns a period in seconds, and a Timetable for each service that has buses.

    Every round trip divides the period, so frequencies are whole numbers, and ties are exact.
    """
    running, period = [], 1
    for number, (stops, buses) in enumerate(plan):
        if buses == 0:
            continue
        arrives, leaves = [0], [0]
        for seconds, stops_here in zip(road.running, stops[1:]):
            arrives.append(leaves[-1] + seconds)
            leaves.append(arrives[-1] + (road.dwell if stops_here else 0))
        round_trip = 2 * (arrives[-1] + road.layover)
        running.append((number, stops, buses, round_trip, arrives, leaves))
        period *= round_trip
    return period, [
        Timetable(number, stops, period // round_trip * buses, arrives, leaves)
        for number, stops, buses, round_trip, arrives, leaves in running
    ]


def _choose(period, timetables, a, b):
    """Returns the time between stations a < b, the services that their riders board, and those services' frequency.

    Riders take the first bus to come from among the services worth taking, and wait half of the
    gap between those buses. A slower service is worth taking if its ride is shorter than the wait
    and the ride on the faster ones.
    """
    rides = [(t.arrives[b] - t.leaves[a], t) for t in timetables if t.stops[a] and t.stops[b]]
    if not rides:
        raise NoService(a, b)
    rides.sort()

    # So far, the wait and the ride take weighted_time / (2 * frequency).
    boarded, frequency, weighted_time = [], 0, period
    for ride, timetable in rides:
        if 2 * ride * frequency >= weighted_time:
            break
        boarded.append(timetable)
        frequency += timetable.frequency
        weighted_time += 2 * ride * timetable.frequency
    return weighted_time / (2 * frequency), boarded, frequency
