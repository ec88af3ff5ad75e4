import itertools
import random
import unittest
from fractions import Fraction

from express_plan import NoService, Road, Service, busiest_stations_plan, journey_times, segment_loads

# A local's round trip takes 2 * (300 + 2 * 50 + 100) = 1000 s, and a nonstop bus's takes 800 s.
ROAD = Road(running=[100, 100, 100], dwell=50, layover=100)
EVERYWHERE = [True, True, True, True]
NONSTOP = [True, False, False, True]


def no_trips(count):
    return [[0] * count for _ in range(count)]


def random_case(rng):
    count = rng.randint(2, 7)
    road = Road([rng.randint(1, 200) for _ in range(count - 1)], rng.randint(0, 90), rng.randint(0, 300))
    plan = [Service([True] * count, rng.randint(1, 40))]
    for _ in range(rng.randint(0, 3)):
        plan.append(Service([True, *(rng.random() < 0.5 for _ in range(count - 2)), True], rng.randint(0, 40)))
    trips = [[0 if a == b else rng.randint(0, 99) for b in range(count)] for a in range(count)]
    return road, trips, plan


def best_time(road, plan, a, b):
    """Tries every set of services that a rider might board, in exact fractions."""

    def ride(service, start, end):
        return sum(road.running[start:end]) + road.dwell * sum(service.stops[start + 1 : end])

    def frequency(service):
        return Fraction(service.buses, 2 * (ride(service, 0, len(road.running)) + road.layover))

    def time(services):
        total = sum(map(frequency, services))
        return 1 / total / 2 + sum(frequency(s) / total * ride(s, min(a, b), max(a, b)) for s in services)

    usable = [s for s in plan if s.buses and s.stops[a] and s.stops[b]]
    return min(time(c) for n in range(len(usable)) for c in itertools.combinations(usable, n + 1))


class BusiestStations(unittest.TestCase):
    def test_expresses_get_the_terminals_and_then_the_busiest(self):
        trips = no_trips(5)
        trips[0][3], trips[2][0], trips[3][1] = 4, 6, 3
        self.assertEqual(
            busiest_stations_plan(trips, 10, [(3, 2), (4, 3)]),
            [
                Service([True, True, True, True, True], 5),
                Service([True, False, False, True, True], 2),
                Service([True, False, True, True, True], 3),
            ],
        )

    def test_a_tie_goes_to_the_earlier_station(self):
        self.assertEqual(busiest_stations_plan(no_trips(4), 2, [(3, 1)])[1].stops, [True, True, False, True])


class Estimator(unittest.TestCase):
    def test_a_journey_is_half_the_gap_between_buses_plus_the_ride(self):
        times = journey_times(ROAD, [Service(EVERYWHERE, 5)])
        self.assertEqual([round(time, 6) for time in times[0]], [0, 200, 350, 500])

    def test_riders_take_the_first_bus_when_the_express_is_rare(self):
        plan = [Service(EVERYWHERE, 5), Service(NONSTOP, 2)]
        self.assertAlmostEqual(journey_times(ROAD, plan)[0][3], 200 / 3 + 400 * 2 / 3 + 300 / 3)

    def test_riders_let_the_local_pass_when_the_express_is_frequent(self):
        plan = [Service(EVERYWHERE, 5), Service(NONSTOP, 8)]
        trips = no_trips(4)
        trips[0][3], trips[2][1] = 90, 7
        self.assertAlmostEqual(journey_times(ROAD, plan)[0][3], 50 + 300)
        self.assertEqual(segment_loads(ROAD, trips, plan), [([0, 0, 0], [0, 7, 0]), ([90, 90, 90], [0, 0, 0])])

    def test_a_service_with_no_buses_carries_nobody(self):
        with self.assertRaises(NoService):
            journey_times(ROAD, [Service(EVERYWHERE, 0), Service(NONSTOP, 8)])

    def test_riders_choose_the_best_set_of_services(self):
        rng = random.Random(1)
        for _ in range(200):
            road, trips, plan = random_case(rng)
            times = journey_times(road, plan)
            for a, b in itertools.permutations(range(len(trips)), 2):
                self.assertAlmostEqual(times[a][b], float(best_time(road, plan, a, b)))

    def test_loads_account_for_every_rider(self):
        rng = random.Random(2)
        for _ in range(200):
            road, trips, plan = random_case(rng)
            loads = segment_loads(road, trips, plan)
            for segment in range(len(road.running)):
                crossing = list(itertools.product(range(segment + 1), range(segment + 1, len(trips))))
                self.assertAlmostEqual(sum(out[segment] for out, _ in loads), sum(trips[a][b] for a, b in crossing))
                self.assertAlmostEqual(sum(back[segment] for _, back in loads), sum(trips[b][a] for a, b in crossing))
