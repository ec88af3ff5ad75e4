import ./old_module { OldModule }
import ./samples { four_stations, plan_of, service, trips_of }

// Ten riders go from A to D, and one from B to C. The limit is a minute.
fn sample() -> Corridor { four_stations(trips_of(4, [(0, 3, 10), (1, 2, 1)])) }

fn any_plan() -> Plan { plan_of([service("xxxx", 4), service("xx.x", 1)]) }

// Makes the estimator say that every journey takes 100 s, apart from these changes in milliseconds.
fn answer_with(changes: [(Int, Int, Int)]) {
  var times: Times = List.filled(4, [100_000, 100_000, 100_000, 100_000])
  for (from, to, change) in changes { times[from][to] += change }
  OldModule.journey_times.answer_next(times)
}

fn new_choice() -> Choice {
  answer_with([])
  Choice.new(sample(), any_plan(), 60)
}

fn Choice.adopts(edit self, changes: [(Int, Int, Int)]) -> Bool {
  answer_with(changes)
  candidate = Estimate.of(sample(), plan_of([service("xxxx", 3), service("x..x", 2)]))
  _ = @consider(candidate)
  @adopted == candidate
}

test "a journey may worsen by exactly the limit, and no more" {
  var choice = new_choice()
  expect not choice.adopts([(0, 3, -50_000), (1, 2, 60_001)])
  expect choice.adopts([(0, 3, -50_000), (1, 2, 60_000)])
}

test "the limit protects a journey that nobody was counted making" {
  var choice = new_choice()
  expect not choice.adopts([(0, 3, -50_000), (2, 1, 60_001)])
}

test "a gain on one journey doesn't make up for too large a loss on another" {
  var choice = new_choice()
  answer_with([(0, 3, -90_000), (1, 2, 61_000), (3, 0, 62_000)])
  expect choice.consider(Estimate.of(sample(), any_plan()))
    == Score { excess: 3000, total: 261_000 }
  expect choice.adopted == choice.baseline
}

test "small steps can't add up to more than the limit" {
  var choice = new_choice()
  expect choice.adopts([(0, 3, -20_000), (1, 2, 40_000)])
  expect not choice.adopts([(0, 3, -60_000), (1, 2, 80_000)])
}

test "the total counts each rider, and a tie keeps the old plan" {
  var choice = new_choice()
  expect not choice.adopts([(0, 3, 1000), (1, 2, -9999)])
  expect not choice.adopts([(0, 3, 1000), (1, 2, -10_000)])
  expect choice.adopts([(0, 3, 1000), (1, 2, -10_001)])
}

test "beating the old plan isn't enough once a better one is adopted" {
  var choice = new_choice()
  expect choice.adopts([(0, 3, -2000)])
  expect not choice.adopts([(0, 3, -1000)])
}
