// These tests call the real Python, except where `answer_next` stands in for it.
import ./samples { four_stations, plan_of, service, trips_of }

fn sample() -> Corridor { four_stations(trips_of(4, [(0, 3, 90), (2, 0, 7)])) }

test "the old plan gives the express the busiest stations, and the local the other buses" {
  plan = old_plan(sample(), 10, [Express { stop_count: 3, buses: 4 }])
  expect plan.services == [service("xxxx", 6), service("x.xx", 4)]
}

test "times come back in milliseconds, and are added up by rider" {
  estimate = Estimate.of(sample(), plan_of([service("xxxx", 5), service("x..x", 8)]))
  expect estimate.times[0] == [0, 200_000, 350_000, 350_000]
  expect estimate.total(sample().trips) == 97 * 350_000
}

// With 64 buses, the wait is exactly 7,812.5 ms.
test "dividing a service's buses between two names changes no time" {
  moved = u32(each(1..64))
  whole = Estimate.of(sample(), plan_of([service("xxxx", 64)]))
  divided = Estimate.of(sample(), plan_of([service("xxxx", 64 - moved), service("xxxx", moved)]))
  expect divided.times == whole.times
}

test "an old plan that loses a bus or strands a rider is refused" {
  OldModule.busiest_stations_plan.answer_next([each(service("xxxx", 9), service("x.xx", 10))])
  expect old_plan(sample(), 10, []) fails :old_plan
}

test "times that leave out a journey are refused" {
  OldModule.journey_times.answer_next([[0, 1, 1, 1], [1, 0, 1, 1], [1, 1, 0, 1], [1, 1, 1]])
  expect Estimate.of(sample(), plan_of([service("xxxx", 5)])) fails :times
}
