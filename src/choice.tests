import ./fraction as fractions { Fraction }
import ./old_module { Changes, Express, ExactServiceLoads, OldModule, ExactPlanLoads, Road }
import ./plan { Buses, Service }
import ./samples { four_stations, fraction, nat, nats, plan_of, service, trips_of }

// Ten riders go from A to D, and one from B to C. The limit is a minute.
fn sample() -> Corridor { four_stations(trips_of(4, [(0, 3, 10), (1, 2, 1)])) }

fn any_plan() -> Plan { plan_of([service("xxxx", 4), service("xx.x", 1)]) }

// Says that every journey takes 100 s, apart from these (from, to, change in milliseconds).
shared type FakeModule {
  rounded: List<(Int, Int, Int)> = [],
  exact: List<(Int, Int, Int)> = [],
  fullest: F64? = none,  // the riders on each local bus from B to C
}

FakeModule is OldModule {
  fn journey_times(self, _road: Road, _services: [Service]) -> Times {
    var times: Times = List.filled(4, [100_000, 100_000, 100_000, 100_000])
    for (from, to, change) in @rounded { times[from][to] += change }
    times
  }

  fn journey_changes(self, _road: Road, _before: [Service], _after: [Service]) -> Changes {
    var changes: Changes = List.filled(4, [0, 0, 0, 0])
    for (from, to, change) in @exact { changes[from][to] = change }
    changes
  }

  fn busiest_stations_plan(
    self,
    _trips: Trips,
    _fleet: Buses,
    _expresses: [Express],
  ) -> List<Service> {
    panic("a Choice is given its old plan")
  }

  // Loads have to add up to the sample's trips, so the fake fills a bus by running fewer of them.
  fn segment_loads(self, _road: Road, _trips: Trips, _services: [Service]) -> ExactPlanLoads {
    fullest = @fullest else panic("a Choice with no capacity doesn't look at loads")
    empty = ExactServiceLoads {
      buses: fraction(1),
      outbound: nats([0, 0, 0]),
      inbound: nats([0, 0, 0]),
    }

    local = ExactServiceLoads {
      ..empty,
      buses: buses_carrying(11, fullest),
      outbound: nats([10, 11, 10]),
    }

    ExactPlanLoads { parts: nat(1), services: [local, empty] }
  }
}

// Returns the buses an hour that share these riders at `per_bus` each, which is read to a tenth.
fn buses_carrying(riders: Int, per_bus: F64) -> Fraction {
  tenths = (10.0 * per_bus).round().to_int() else panic("a sample's load is small")
  fraction(riders).divided_by(fraction(tenths, 10))
}

with OldModule = FakeModule {}

fn answer_with(changes: [(Int, Int, Int)]) {
  OldModule.rounded = changes
  OldModule.exact = changes
}

// The old plan's express stops at B, which is station 1, and skips C. If its `fullest` bus is
// given, a bus holds 100 riders, and otherwise there's no capacity.
fn new_choice(fullest: F64? = none, required: [Size] = []) -> Choice {
  answer_with([])
  OldModule.fullest = fullest
  capacity: Capacity? = if fullest is none { none } else { 100 }
  Choice.new(sample(), any_plan(), 60, capacity, required)
}

fn Choice.adopts(edit self, changes: [(Int, Int, Int)], express: Str = "x..x") -> Bool {
  answer_with(changes)
  candidate = Estimate.of(sample(), plan_of([service("xxxx", 3), service(express, 2)]))
  _ = @consider(candidate)
  @adopted == candidate
}

fn Choice.adopts_carrying(edit self, fullest: F64, changes: [(Int, Int, Int)]) -> Bool {
  OldModule.fullest = fullest
  @adopts(changes)
}

test "a journey may worsen by exactly the limit, and no more" {
  var choice = new_choice()
  expect not choice.adopts([(0, 3, -50_000), (1, 2, 60_001)])
  expect choice.adopts([(0, 3, -50_000), (1, 2, 60_000)])
}

test "the limit protects a journey that nobody was counted making" {
  var choice = new_choice()
  expect not choice.adopts([(0, 3, -50_000), (2, 1, 60_001)])
}

test "a gain on one journey doesn't make up for too large a loss on another" {
  var choice = new_choice()
  answer_with([(0, 3, -90_000), (1, 2, 61_000), (3, 0, 62_000)])
  expect choice.consider(Estimate.of(sample(), any_plan()))
    == Score { excess: 3000, is_refused: true, overfill: :no_capacity, total: 261_000 }
  expect choice.adopted == choice.baseline
}

test "small steps can't add up to more than the limit" {
  var choice = new_choice()
  expect choice.adopts([(0, 3, -20_000), (1, 2, 40_000)])
  expect not choice.adopts([(0, 3, -60_000), (1, 2, 80_000)])
}

test "the total counts each rider, and a tie keeps the old plan" {
  var choice = new_choice()
  expect not choice.adopts([(0, 3, 1000), (1, 2, -9999)])
  expect not choice.adopts([(0, 3, 1000), (1, 2, -10_000)])
  expect choice.adopts([(0, 3, 1000), (1, 2, -10_001)])
}

test "beating the old plan isn't enough once a better one is adopted" {
  var choice = new_choice()
  expect choice.adopts([(0, 3, -2000)])
  expect not choice.adopts([(0, 3, -1000)])
}

test "a plan that only seems to keep the limit is refused, and the search is told that it's over" {
  var choice = new_choice()
  OldModule.rounded = [(0, 3, -50_000), (1, 2, 60_000)]
  OldModule.exact = [(0, 3, -50_000), (1, 2, 60_001)]
  expect choice.consider(Estimate.of(sample(), any_plan())).excess == 1
  expect choice.adopted == choice.baseline
}

test "a plan that only seems to save time is refused" {
  var choice = new_choice()
  OldModule.rounded = [(0, 3, -1001), (1, 2, 10_000)]
  OldModule.exact = [(0, 3, -1000), (1, 2, 10_000)]
  _ = choice.consider(Estimate.of(sample(), any_plan()))
  expect choice.adopted == choice.baseline
}

test "if the old plan fits, so must a new one, in whole riders" {
  var choice = new_choice(fullest: 90.0)
  expect not choice.adopts_carrying(100.6, [(0, 3, -9000)])
  expect choice.adopts_carrying(100.4, [(0, 3, -1000)])
}

test "among plans that fit, spare room counts for nothing" {
  var choice = new_choice(fullest: 90.0)
  expect choice.adopts_carrying(95.0, [(0, 3, -2000)])
  expect not choice.adopts_carrying(10.0, [(0, 3, -1000)])
  expect choice.adopts_carrying(100.0, [(0, 3, -3000)])
}

test "less overfill beats less time, and time settles a tie" {
  var choice = new_choice(fullest: 120.0)
  expect not choice.adopts_carrying(121.0, [(0, 3, -9000)])
  expect choice.adopts_carrying(120.0, [(0, 3, -8000)])
  expect choice.adopts_carrying(110.0, [(0, 3, -2000)])
  expect not choice.adopts_carrying(111.0, [(0, 3, -9000)])
  expect not choice.adopts_carrying(109.6, [(0, 3, -1000)])
  expect choice.adopts_carrying(110.4, [(0, 3, -3000)])
}

test "a plan that fits still has to save time and keep the limit" {
  var choice = new_choice(fullest: 120.0)
  expect not choice.adopts_carrying(50.0, [(0, 3, 1)])
  expect not choice.adopts_carrying(50.0, [])
  expect not choice.adopts_carrying(50.0, [(0, 3, -50_000), (1, 2, 60_001)])
}

test "a plan that only seems to keep the rules gets no credit for fitting" {
  var choice = new_choice(fullest: 120.0)
  OldModule.fullest = 50.0
  OldModule.rounded = [(0, 3, -6001), (1, 2, 60_000)]
  (gain, loss) = each((-6000, 60_000), (-6001, 60_001))
  OldModule.exact = [(0, 3, gain), (1, 2, loss)]
  score = choice.consider(Estimate.of(sample(), any_plan()))
  expect score.is_refused and score.overfill == :pending
  expect choice.adopted == choice.baseline
}

test "a plan that skips a required stop is refused, however fast it is and however well it fits" {
  var choice = new_choice(fullest: each(none, some(120.0)), required: [1, 2])
  OldModule.fullest = 50.0
  for express in ["x..x", "xx.x", "x.xx"] { expect not choice.adopts([(0, 3, -9000)], express) }

  OldModule.fullest = 120.0
  expect choice.adopts([(0, 3, -1000)], "xxxx")
}

test "a required stop excuses no loss of time, broken limit or added overfill" {
  var choice = new_choice(fullest: 120.0, required: [2])
  expect not choice.adopts([(1, 2, 1)], "x.xx")
  expect not choice.adopts([(0, 3, -50_000), (1, 2, 60_001)], "x.xx")

  OldModule.fullest = 121.0
  expect not choice.adopts([(0, 3, -9000)], "x.xx")
}

test "a tie is enough only against an old plan that skips a required stop" {
  station = each(1, 2)
  var choice = new_choice(fullest: each(none, some(120.0)), required: [station])
  expect choice.adopts([], "xxxx") == (station == 2)
  expect not choice.adopts([], "x.xx")
}

test "a plan that only seems to tie is refused, though it makes a required stop" {
  var choice = new_choice(required: [2])
  OldModule.exact = [(1, 2, 1)]
  _ = choice.consider(Estimate.of(sample(), plan_of([service("xxxx", 3), service("x.xx", 2)])))
  expect choice.adopted == choice.baseline
}
