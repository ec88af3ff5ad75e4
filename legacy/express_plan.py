"""The planners' old module: a time estimator, and the busiest-stations rule.

Stations are numbered along the corridor from 0. Times are in seconds, and trips[a][b] is the
number of riders an hour from station a to station b. Every service runs from one terminal to the
other and back, with the same stops both ways.
"""

from collections import namedtuple

# running[s] is the time from station s to s + 1 for a bus that doesn't stop. dwell is what a stop
# on the way adds, and layover is the time that a bus stands at each terminal.
Road = namedtuple("Road", "running dwell layover")

# stops[s] says whether the service stops at station s.
Service = namedtuple("Service", "stops buses")

# A service's buses a second, and when one reaches and leaves each station after setting out.
Timetable = namedtuple("Timetable", "number stops frequency arrives leaves")

# A ride within this fraction of a journey's time ties with it. That's more than floats can be off
# by here, and far too little to show in a time.
_TIE = 1e-14


class NoService(Exception):
    """No bus stops at both ends of a trip."""


def busiest_stations_plan(trips, fleet, expresses):
    """Returns the local service, and then one for each (stop count, buses) in expresses.

    An express stops at both terminals, and then wherever most riders get on and off. A tie goes to
    the earlier station. The local stops everywhere, and has the buses that are left.
    """
    stations = range(len(trips))
    terminals = [stations[0], stations[-1]]
    riders = [sum(trips[s]) + sum(row[s] for row in trips) for s in stations]
    ranking = terminals + sorted(stations[1:-1], key=lambda s: -riders[s])

    plan = [Service([True for _ in stations], fleet - sum(buses for _, buses in expresses))]
    for stop_count, buses in expresses:
        chosen = set(ranking[:stop_count])
        plan.append(Service([s in chosen for s in stations], buses))
    return plan


def journey_times(road, plan):
    """Returns times[a][b], the average wait plus the average ride from a to b.

    They're floats, unless the road's layover is a Fraction. Then they're exact, and slower.
    """
    timetables = _timetables(road, plan)
    count = len(road.running) + 1
    times = [[0.0] * count for _ in range(count)]
    for a in range(count):
        for b in range(a + 1, count):
            times[a][b] = times[b][a] = _choose(timetables, a, b)[0]
    return times


def segment_loads(road, trips, plan):
    """Returns each service's (outbound, inbound) riders an hour from each station s to s + 1."""
    timetables = _timetables(road, plan)
    count = len(road.running) + 1
    loads = [([0.0] * (count - 1), [0.0] * (count - 1)) for _ in plan]
    for a in range(count):
        for b in range(a + 1, count):
            _, boarded = _choose(timetables, a, b)
            frequency = sum(timetable.frequency for timetable in boarded)
            for timetable in boarded:
                share = timetable.frequency / frequency
                outbound, inbound = loads[timetable.number]
                for segment in range(a, b):
                    outbound[segment] += trips[a][b] * share
                    inbound[segment] += trips[b][a] * share
    return loads


def buses_an_hour(road, plan):
    """Returns how many of each service's buses pass a station in an hour, each way."""
    frequencies = {timetable.number: timetable.frequency for timetable in _timetables(road, plan)}
    return [3600 * frequencies.get(number, 0.0) for number in range(len(plan))]


def _timetables(road, plan):
    """Returns a Timetable for each service that has buses."""
    timetables = []
    for number, (stops, buses) in enumerate(plan):
        if buses == 0:
            continue
        arrives, leaves = [0], [0]
        for seconds, stops_here in zip(road.running, stops[1:]):
            arrives.append(leaves[-1] + seconds)
            leaves.append(arrives[-1] + (road.dwell if stops_here else 0))
        round_trip = 2 * (arrives[-1] + road.layover)
        timetables.append(Timetable(number, stops, buses / round_trip, arrives, leaves))
    return timetables


def _choose(timetables, a, b):
    """Returns the time between stations a < b, and the services that their riders board.

    Riders take the first bus to come from among the services worth taking, and wait half of the
    gap between those buses. A slower service is worth taking if its ride is shorter than the wait
    and the ride on the faster ones.
    """
    rides = [(t.arrives[b] - t.leaves[a], t) for t in timetables if t.stops[a] and t.stops[b]]
    if not rides:
        raise NoService(a, b)
    rides.sort()

    time, boarded, frequency, weighted_rides = None, [], 0, 0
    for ride, timetable in rides:
        if boarded and ride >= time * (1 - _TIE):
            break
        boarded.append(timetable)
        frequency += timetable.frequency
        weighted_rides += timetable.frequency * ride
        time = (1 + 2 * weighted_rides) / (2 * frequency)
    return time, boarded
