"""Answers the port in old_module.stet, by converting to and from the old module's types."""

import math
from fractions import Fraction

import express_plan
import stet
from stet import ExactPlanLoads, ExactServiceLoads, Service


def busiest_stations_plan(trips, fleet, expresses):
    wanted = [(express.stop_count, express.buses) for express in expresses]
    return [Service(stops, buses) for stops, buses in express_plan.busiest_stations_plan(trips, fleet, wanted)]


def journey_times(road, services):
    times = express_plan.journey_times(_road(road), _plan(services))
    # Exact halves of a millisecond are common. Rounding from just past the half sends them all up,
    # so that the last bit of a float doesn't turn an unchanged journey into a gain or a loss.
    return [[int(seconds * 1000 + 0.500001) for seconds in row] for row in times]


def journey_changes(road, before, after):
    old, new = (express_plan.journey_times(_exact_road(road), _plan(services)) for services in (before, after))
    return [[math.ceil((now - was) * 1000) for was, now in zip(*rows)] for rows in zip(old, new)]


def segment_loads(road, trips, services):
    parts, loads = express_plan.segment_loads(_road(road), trips, _plan(services))
    frequencies = express_plan.buses_an_hour(_exact_road(road), _plan(services))
    buses = [stet.Fraction(frequency.numerator, frequency.denominator) for frequency in frequencies]
    return ExactPlanLoads(parts, [ExactServiceLoads(an_hour, *both_ways) for an_hour, both_ways in zip(buses, loads)])


def _road(road):
    return express_plan.Road(road.running, road.dwell, road.layover)


def _exact_road(road):
    """Returns a road for which the old module gives times and buses an hour as Fractions, not floats.

    The layover is part of every round trip, so making it a Fraction makes each division exact.
    That's much slower. Loads don't need it, since they're whole numbers.
    """
    return _road(road)._replace(layover=Fraction(road.layover))


def _plan(services):
    return [express_plan.Service(service.stops, service.buses) for service in services]
