// These tests call the real Python, except where `answer_next` stands in for it.
import ./samples { four_stations, fraction, nat, nats, plan_of, service, trips_of }

fn sample() -> Corridor { four_stations(trips_of(4, [(0, 3, 90), (2, 0, 7)])) }

test "the old plan gives the express the busiest stations, and the local the other buses" {
  plan = old_plan(sample(), 10, [Express { stop_count: 3, buses: 4 }])
  expect plan.services == [service("xxxx", 6), service("x.xx", 4)]
}

test "times come back in milliseconds, and are added up by rider" {
  estimate = Estimate.of(sample(), plan_of([service("xxxx", 5), service("x..x", 8)]))
  expect estimate.times[0] == [0, 200_000, 350_000, 350_000]
  expect estimate.total(sample().trips) == 97 * 350_000
}

// With 64 buses, the wait is exactly 7,812.5 ms.
test "dividing a service's buses between two names changes no time" {
  moved = u32(each(1..64))
  whole = Estimate.of(sample(), plan_of([service("xxxx", 64)]))
  divided = Estimate.of(sample(), plan_of([service("xxxx", 64 - moved), service("xxxx", moved)]))
  expect divided.times == whole.times
}

// The local's wait goes from 500/3 s to 250 s, and the express's from 400/19 s to 20 s.
test "a change is rounded up, whether it's a loss or a gain" {
  before = plan_of([service("xxxx", 3), service("x..x", 19)])
  after = plan_of([service("xxxx", 2), service("x..x", 20)])
  expect Comparison.of(sample(), before, after).changes[0] == [0, 83_334, 83_334, -1052]
  expect Comparison.of(sample(), after, before).changes[0] == [0, -83_333, -83_333, 1053]
}

test "changes that leave out a journey are refused" {
  plan = plan_of([service("xxxx", 5)])
  OldModule.journey_changes.answer_next([[0, 1, 1, 1], [1, 0, 1, 1], [1, 1, 0, 1], [1, 1, 1]])
  expect Comparison.of(sample(), plan, plan) fails :times
}

test "an old plan that loses a bus or strands a rider is refused" {
  OldModule.busiest_stations_plan.answer_next([each(service("xxxx", 9), service("x.xx", 10))])
  expect old_plan(sample(), 10, []) fails :old_plan
}

test "an old plan with other expresses than the planner gave is refused" {
  services: List<Service> = each(
    [service("xxxx", 10)],
    [service("xxxx", 5), service("x.xx", 4), service("x..x", 1)],
    [service("xxxx", 5), service("x.xx", 5)],
    [service("xxxx", 6), service("x..x", 4)],
  )

  OldModule.busiest_stations_plan.answer_next(services)
  expect old_plan(sample(), 10, [Express { stop_count: 3, buses: 4 }]) fails :expresses
}

test "times that leave out a journey are refused" {
  OldModule.journey_times.answer_next([[0, 1, 1, 1], [1, 0, 1, 1], [1, 1, 0, 1], [1, 1, 1]])
  expect Estimate.of(sample(), plan_of([service("xxxx", 5)])) fails :times
}

fn in_parts(loads: ExactPlanLoads, riders: [Int]) -> List<Nat> {
  nats(riders).map(count => count.mul(loads.parts))
}

// The local comes 18 times an hour and the express 9, and riders from A to D take either.
test "riders divide between services as their buses do" {
  loads = segment_loads(sample(), plan_of([service("xxxx", 5), service("x..x", 2)]))
  expect loads.services.map(one => one.buses) == [fraction(18), fraction(9)]
  expect loads.services.map(one => one.outbound)
    == [in_parts(loads, [60, 60, 60]), in_parts(loads, [30, 30, 30])]
  expect loads.services.map(one => one.inbound)
    == [in_parts(loads, [7, 7, 0]), in_parts(loads, [0, 0, 0])]
}

fn in_whole_riders(services: [ExactServiceLoads]) -> ExactPlanLoads {
  ExactPlanLoads { parts: nat(1), services }
}

test "loads that lose a rider, invent one or leave out a segment are refused" {
  right = ExactServiceLoads {
    buses: fraction(18),
    outbound: nats([90, 90, 90]),
    inbound: nats([7, 7, 0]),
  }

  wrong = each(
    ExactServiceLoads { ..right, outbound: nats([90, 90, 89]) },
    ExactServiceLoads { ..right, inbound: nats([7, 7, 1]) },
    ExactServiceLoads { ..right, inbound: nats([7, 7]) },
  )

  OldModule.segment_loads.answer_next(in_whole_riders([wrong]))
  expect segment_loads(sample(), plan_of([service("xxxx", 5)])) fails :loads
}

// Each segment's sum is right in all of these.
test "loads that a service couldn't carry are refused" {
  plan = plan_of([service("xxxx", 5), service("xx.x", 0), service("x..x", 2)])
  local = ExactServiceLoads {
    buses: fraction(18),
    outbound: nats([60, 60, 60]),
    inbound: nats([7, 7, 0]),
  }

  idle = ExactServiceLoads {
    buses: fraction(0),
    outbound: nats([0, 0, 0]),
    inbound: nats([0, 0, 0]),
  }

  express = ExactServiceLoads { ..idle, buses: fraction(9), outbound: nats([30, 30, 30]) }
  OldModule.segment_loads.answer_next(in_whole_riders([local, idle, express]))
  expect segment_loads(sample(), plan).services == [local, idle, express]

  wrong: List<ExactServiceLoads> = each(
    // Riders are on the service that has no buses.
    [
      local,
      ExactServiceLoads { ..idle, outbound: express.outbound },
      ExactServiceLoads { ..idle, buses: fraction(9) },
    ],
    [
      ExactServiceLoads { ..local, inbound: idle.inbound },
      ExactServiceLoads { ..idle, inbound: local.inbound },
      express,
    ],
    // Riders get on or off the express where it doesn't stop.
    [
      ExactServiceLoads { ..local, outbound: nats([61, 60, 60]) },
      idle,
      ExactServiceLoads { ..express, outbound: nats([29, 30, 30]) },
    ],
    [
      ExactServiceLoads { ..local, inbound: idle.inbound },
      idle,
      ExactServiceLoads { ..express, inbound: local.inbound },
    ],
    // Buses come that the service doesn't have, or its own never come.
    [local, ExactServiceLoads { ..idle, buses: fraction(9) }, express],
    [local, idle, ExactServiceLoads { ..express, buses: fraction(0) }],
  )

  OldModule.segment_loads.answer_next(in_whole_riders(wrong))
  expect segment_loads(sample(), plan) fails :service_loads
}
