import itertools
import random
import unittest
from collections import Counter
from fractions import Fraction

from express_plan import NoService, Road, Service, buses_an_hour, busiest_stations_plan, journey_times, segment_loads

# A local's round trip takes 2 * (300 + 2 * 50 + 100) = 1000 s, and a nonstop bus's takes 800 s.
ROAD = Road(running=[100, 100, 100], dwell=50, layover=100)
EVERYWHERE = [True, True, True, True]
NONSTOP = [True, False, False, True]


def no_trips(count):
    return [[0] * count for _ in range(count)]


def random_case(rng):
    count = rng.randint(2, 7)
    road = Road([rng.randint(1, 200) for _ in range(count - 1)], rng.randint(0, 90), rng.randint(0, 300))
    plan = [Service([True] * count, rng.randint(1, 40))]
    for _ in range(rng.randint(0, 3)):
        plan.append(Service([True, *(rng.random() < 0.5 for _ in range(count - 2)), True], rng.randint(0, 40)))
    trips = [[0 if a == b else rng.randint(0, 99) for b in range(count)] for a in range(count)]
    return road, trips, plan


def idle_case(rng):
    """Returns a random case with a service that has no buses, anywhere in its plan."""
    road, trips, plan = random_case(rng)
    plan.insert(rng.randint(0, len(plan)), Service(rng.choice(plan).stops, 0))
    return road, trips, plan


def loads_in_riders(road, trips, plan):
    parts, loads = segment_loads(road, trips, plan)
    return [tuple([Fraction(load, parts) for load in way] for way in ways) for ways in loads]


# What follows is a slow model of the estimator, in exact fractions. It shares no code with it.
def ride(road, service, start, end):
    return sum(road.running[start:end]) + road.dwell * sum(service.stops[start + 1 : end])


def frequency(road, service):
    return Fraction(service.buses, 2 * (ride(road, service, 0, len(road.running)) + road.layover))


def best_choice(road, plan, a, b):
    """Tries every set of services that a rider might board, and returns the best time and its set."""

    def time(numbers):
        services = [plan[number] for number in numbers]
        total = sum(frequency(road, s) for s in services)
        return 1 / total / 2 + sum(frequency(road, s) / total * ride(road, s, min(a, b), max(a, b)) for s in services)

    usable = [number for number, s in enumerate(plan) if s.buses and s.stops[a] and s.stops[b]]
    # The smaller sets come first, so nobody boards a service that saves them nothing.
    best = min((c for n in range(len(usable)) for c in itertools.combinations(usable, n + 1)), key=time)
    return time(best), best


def riders_on_board(road, trips, plan):
    """Follows each trip a station at a time, and counts riders by (service, station, next station)."""
    riders = Counter()
    for a, b in itertools.permutations(range(len(trips)), 2):
        _, boarded = best_choice(road, plan, a, b)
        total = sum(frequency(road, plan[number]) for number in boarded)
        step = 1 if a < b else -1
        for number, station in itertools.product(boarded, range(a, b, step)):
            riders[number, station, station + step] += trips[a][b] * frequency(road, plan[number]) / total
    return riders


class BusiestStations(unittest.TestCase):
    def test_no_express_skips_a_busier_station_than_one_that_it_stops_at(self):
        rng = random.Random(3)
        for _ in range(200):
            _, trips, _ = random_case(rng)
            count = len(trips)
            riders = Counter()
            for a, b in itertools.permutations(range(count), 2):
                riders[a] += trips[a][b]
                riders[b] += trips[a][b]

            stop_count = rng.randint(2, count)
            _, (stops, _) = busiest_stations_plan(trips, 10, [(stop_count, 4)])
            self.assertEqual((stops[0], stops[-1], sum(stops)), (True, True, stop_count))
            for served, skipped in itertools.permutations(range(1, count - 1), 2):
                if stops[served] and not stops[skipped]:
                    self.assertGreater((riders[served], -served), (riders[skipped], -skipped))

    def test_expresses_get_the_terminals_and_then_the_busiest(self):
        trips = no_trips(5)
        trips[0][3], trips[2][0], trips[3][1] = 4, 6, 3
        self.assertEqual(
            busiest_stations_plan(trips, 10, [(3, 2), (4, 3)]),
            [
                Service([True, True, True, True, True], 5),
                Service([True, False, False, True, True], 2),
                Service([True, False, True, True, True], 3),
            ],
        )

    def test_a_tie_goes_to_the_earlier_station(self):
        self.assertEqual(busiest_stations_plan(no_trips(4), 2, [(3, 1)])[1].stops, [True, True, False, True])


class Estimator(unittest.TestCase):
    def test_a_journey_is_half_the_gap_between_buses_plus_the_ride(self):
        times = journey_times(ROAD, [Service(EVERYWHERE, 5)])
        self.assertEqual([round(time, 6) for time in times[0]], [0, 200, 350, 500])

    def test_riders_take_the_first_bus_when_the_express_is_rare(self):
        plan = [Service(EVERYWHERE, 5), Service(NONSTOP, 2)]
        self.assertAlmostEqual(journey_times(ROAD, plan)[0][3], 200 / 3 + 400 * 2 / 3 + 300 / 3)

    def test_riders_let_the_local_pass_when_the_express_is_frequent(self):
        plan = [Service(EVERYWHERE, 5), Service(NONSTOP, 8)]
        trips = no_trips(4)
        trips[0][3], trips[2][1] = 90, 7
        self.assertAlmostEqual(journey_times(ROAD, plan)[0][3], 50 + 300)
        self.assertEqual(loads_in_riders(ROAD, trips, plan), [([0, 0, 0], [0, 7, 0]), ([90, 90, 90], [0, 0, 0])])

    def test_a_service_with_no_buses_carries_nobody(self):
        with self.assertRaises(NoService):
            journey_times(ROAD, [Service(EVERYWHERE, 0), Service(NONSTOP, 8)])

    def test_riders_choose_the_best_set_of_services(self):
        rng = random.Random(1)
        for _ in range(200):
            road, trips, plan = random_case(rng)
            times = journey_times(road, plan)
            for a, b in itertools.permutations(range(len(trips)), 2):
                self.assertAlmostEqual(times[a][b], float(best_choice(road, plan, a, b)[0]))

    def test_times_are_exact_if_the_layover_is_a_fraction(self):
        rng = random.Random(6)
        for _ in range(200):
            road, trips, plan = random_case(rng)
            times = journey_times(road._replace(layover=Fraction(road.layover)), plan)
            for a, b in itertools.permutations(range(len(trips)), 2):
                self.assertEqual(times[a][b], best_choice(road, plan, a, b)[0])

    def test_loads_account_for_every_rider(self):
        rng = random.Random(2)
        for _ in range(200):
            road, trips, plan = random_case(rng)
            loads = loads_in_riders(road, trips, plan)
            for segment in range(len(road.running)):
                crossing = list(itertools.product(range(segment + 1), range(segment + 1, len(trips))))
                self.assertEqual(sum(out[segment] for out, _ in loads), sum(trips[a][b] for a, b in crossing))
                self.assertEqual(sum(back[segment] for _, back in loads), sum(trips[b][a] for a, b in crossing))


class Loads(unittest.TestCase):
    def assert_loads_match_the_model(self, road, trips, plan):
        loads, expected = loads_in_riders(road, trips, plan), riders_on_board(road, trips, plan)
        for number, segment in itertools.product(range(len(plan)), range(len(road.running))):
            outbound, inbound = loads[number]
            self.assertEqual(outbound[segment], expected[number, segment, segment + 1])
            self.assertEqual(inbound[segment], expected[number, segment + 1, segment])

    def test_riders_divide_as_the_buses_come_in_both_directions(self):
        trips = no_trips(4)
        trips[0][3], trips[3][0] = 90, 30
        loads = loads_in_riders(ROAD, trips, [Service(EVERYWHERE, 5), Service(NONSTOP, 2)])
        self.assertEqual([[way[1] for way in service] for service in loads], [[60, 20], [30, 10]])

    def test_each_service_carries_its_share_of_each_trip(self):
        rng = random.Random(4)
        for _ in range(200):
            self.assert_loads_match_the_model(*idle_case(rng))

    # The express's wait and ride take 60 + 200 s, and the local's ride takes 260 s. In floats, the
    # first comes out a little longer.
    def test_nobody_boards_a_slower_service_that_only_ties(self):
        road, trips = Road([100, 100], dwell=60, layover=100), no_trips(3)
        trips[0][2] = 1000
        loads = loads_in_riders(road, trips, [Service([True, True, True], 10), Service([True, False, True], 5)])
        self.assertEqual(loads, [([0, 0], [0, 0]), ([1000, 1000], [0, 0])])

    # Planners give round numbers, which tie far more often than random ones do.
    def test_ties_are_settled_as_in_exact_fractions(self):
        trips = [[0, 1, 2, 900], [3, 0, 4, 50], [5, 6, 0, 7], [300, 80, 9, 0]]
        for seconds, dwell, first, second in itertools.product([60, 100, 120], [30, 60], range(13), range(13)):
            plan = [Service(EVERYWHERE, 10), Service(NONSTOP, first), Service([True, True, False, True], second)]
            self.assert_loads_match_the_model(Road([seconds] * 3, dwell, layover=120), trips, plan)

    def test_a_service_with_no_buses_keeps_its_place_among_the_frequencies(self):
        frequencies = buses_an_hour(ROAD, [Service(EVERYWHERE, 5), Service(NONSTOP, 0), Service(NONSTOP, 2)])
        self.assertEqual([round(buses, 6) for buses in frequencies], [18, 0, 9])

    def test_each_bus_comes_once_in_its_round_trip(self):
        rng = random.Random(5)
        for _ in range(200):
            road, _, plan = idle_case(rng)
            for buses, service in zip(buses_an_hour(road, plan), plan, strict=True):
                self.assertAlmostEqual(buses, float(3600 * frequency(road, service)))
            exact = buses_an_hour(road._replace(layover=Fraction(road.layover)), plan)
            self.assertEqual(exact, [3600 * frequency(road, service) for service in plan])
