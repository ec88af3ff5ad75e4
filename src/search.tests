import ./corridor { Corridor, Seconds, Stations }
import ./estimate { old_plan }
import ./old_module { Express, OldModule, Road, Times }
import ./samples { four_stations, plan_of, random_corridor, service, trips_of }
import ./load_table { Capacity }

fn improved(corridor: Corridor, services: [Service], limit: Seconds) -> List<Service> {
  copy improve(Choice.new(corridor, plan_of(services), limit), 20).adopted.plan.services
}

test "an express that nobody rides gives its buses to the local" {
  corridor = four_stations(trips_of(4, [(1, 2, 100)]))
  expect improved(corridor, [service("xxxx", 5), service("x..x", 5)], 600)
    == [service("xxxx", 10), service("xxxx", 0)]
}

test "the local keeps a bus even when nobody was counted who needs it" {
  corridor = four_stations(trips_of(4, [(0, 3, 100)]))
  expect improved(corridor, [service("xxxx", 5), service("xx.x", 5)], 100_000)
    == [service("xxxx", 1), service("x..x", 9)]
}

// The local's wait is 100 s with five buses, 125 s with four and 167 s with three.
test "the limit decides how many buses the local can lose" {
  corridor = four_stations(trips_of(4, [(0, 3, 100)]))
  (limit, local) = each((u32(24), u32(5)), (25, 4), (66, 4), (67, 3))
  expect improved(corridor, [service("xxxx", 5), service("x..x", 5)], limit)
    == [service("xxxx", local), service("x..x", 10 - local)]
}

test "an express that starts with no buses can be opened, with stops of its own" {
  corridor = four_stations(trips_of(4, [(0, 3, 100)]))
  expect improved(corridor, [service("xxxx", 10), service("xxxx", 0)], 100_000)
    == [service("xxxx", 1), service("x..x", 9)]
}

test "with no riders, the old plan stays" {
  services = [service("xxxx", 5), service("x..x", 5)]
  expect improved(four_stations(trips_of(4, [])), services, 600) == services
}

// What follows asks the old module directly, and uses none of the program's checks or totals.
fn road_of(corridor: Corridor) -> Road {
  Road { running: corridor.stations.running, dwell: corridor.dwell, layover: corridor.layover }
}

fn times_of(corridor: Corridor, services: [Service]) -> Times {
  OldModule.journey_times(road_of(corridor), services)
}

// Returns the passenger time, or none if a journey worsens beyond the limit.
fn cost(corridor: Corridor, before: Times, services: [Service], limit: Int) -> Int? {
  var total = 0
  for from, row in times_of(corridor, services) {
    for to, time in row {
      if time - before[from][to] > limit * 1000 { return none }
      total += time * corridor.trips[from][to]
    }
  }

  total
}

test "on a small corridor, it finds the best of all plans with one express" {
  corridor = random_corridor(u64(each(0..8)), 7)
  limit = each(u32(0), 30, 90, 600)
  baseline = old_plan(corridor, 30, [Express { stop_count: 4, buses: 10 }])
  before = times_of(corridor, baseline.services)
  var costs = List<Int>()
  for mask in 0..32 {
    middle = List.filled_by(5, bit => if ((mask >> bit) & 1) == 1 { "x" } else { "." }).join("")
    for buses in 0..30 {
      services = [service("xxxxxxx", u32(30 - buses)), service("x{middle}x", u32(buses))]
      if cost(corridor, before, services, limit) is some(total) { costs.push(total) }
    }
  }

  found = improve(Choice.new(corridor, baseline, limit), 100).adopted.plan.services
  expect cost(corridor, before, found, limit) == costs.min()
}

// Returns every stopping pattern on six stations.
fn patterns_of_six() -> List<Text> {
  List.filled_by(16, mask => "x{mask.to_radix(2, 4).replace("1", "x").replace("0", ".")}x")
}

// Two expresses can't carry every trip between them unless one is a local, so the local has a bus.
test "on a small corridor, it finds the best of all plans with two expresses" {
  set_time_limit(120s)
  corridor = random_corridor(u64(each(0..6)), 6)
  limit = each(u32(30), 600)
  expresses = [Express { stop_count: 3, buses: 3 }, Express { stop_count: 4, buses: 3 }]
  baseline = old_plan(corridor, 12, expresses)
  before = times_of(corridor, baseline.services)
  patterns = patterns_of_six()
  var costs = List<Int>()
  for at, one in patterns {
    for other in patterns[at + 1..] {
      for first in 0..12 {
        for second in 0..12 - first {
          local = service("xxxxxx", u32(12 - first - second))
          services = [local, service(one, u32(first)), service(other, u32(second))]
          if cost(corridor, before, services, limit) is some(total) { costs.push(total) }
        }
      }
    }
  }

  found = improve(Choice.new(corridor, baseline, limit), 100).adopted.plan.services
  expect cost(corridor, before, found, limit) == costs.min()
}

fn carries_every_trip(services: [Service]) -> Bool {
  stations = List.filled_by(services[0].stops.size, station => station)
  stations.all(from => stations.all(to => {
    services.any(one => one.buses > 0 and one.stops[from] and one.stops[to])
  }))
}

// Returns each way to give some of the fleet to three expresses.
fn shares_of_three(fleet: Int) -> List<[u32; 3]> {
  var shares = List<[u32; 3]>()
  for first in 0..=fleet {
    for second in 0..=fleet - first {
      for third in 0..=fleet - first - second { shares.push([u32(first), u32(second), u32(third)]) }
    }
  }

  shares
}

// Three expresses may carry every trip, so here the local can be left with no bus.
test "on a small corridor, it finds the best of all plans with three expresses" {
  set_time_limit(120s)
  corridor = random_corridor(u64(each(0..4)), 5)
  limit = each(u32(60), 600)
  expresses = List.filled_by(3, at => Express { stop_count: 2 + at, buses: 1 })
  baseline = old_plan(corridor, 8, expresses)
  before = times_of(corridor, baseline.services)
  patterns = ["x...x", "xx..x", "x.x.x", "x..xx", "xxx.x", "xx.xx", "x.xxx"]
  var costs = List<Int>()
  for first in 0..patterns.size {
    for second in 0..first {
      for third in 0..second {
        for buses in shares_of_three(8) {
          services = [
            service("xxxxx", u32(8 - buses.sum())),
            service(patterns[first], buses[0]),
            service(patterns[second], buses[1]),
            service(patterns[third], buses[2]),
          ]

          if not carries_every_trip(services) { continue }
          if cost(corridor, before, services, limit) is some(total) { costs.push(total) }
        }
      }
    }
  }

  found = improve(Choice.new(corridor, baseline, limit), 100).adopted.plan.services
  expect cost(corridor, before, found, limit) == costs.min()
}

// Returns each plan that differs by a stop, by a stop moved to another station or by a bus.
fn neighbors(services: [Service]) -> List<List<Service>> {
  var found = List<List<Service>>()
  last_station = services[0].stops.size - 1
  for express in 1..services.size {
    for one in 1..last_station {
      var toggled = copy services
      toggled[express].stops[one] = not services[express].stops[one]
      found.push(toggled)
      for other in 1..one {
        var moved = copy services
        moved[express].stops.swap(one, other)
        found.push(moved)
      }
    }
  }

  for from, giver in services {
    // The local keeps a bus, so that every trip has a time.
    if giver.buses <= (if from == 0 { 1 } else { 0 }) { continue }
    for to in 0..services.size {
      var shared_out = copy services
      shared_out[from].buses -= 1
      shared_out[to].buses += 1
      found.push(shared_out)
    }
  }

  found
}

// These corridors have too many plans to try them all.
test "with one restart or none, no small change improves the adopted plan" {
  set_time_limit(120s)
  restarts = each(0, 1)
  corridor = random_corridor(u64(each(0..16)), 11)
  limit = each(u32(20), 90)
  expresses = [Express { stop_count: 4, buses: 20 }, Express { stop_count: 7, buses: 20 }]
  baseline = old_plan(corridor, 60, expresses)
  before = times_of(corridor, baseline.services)
  found = improve(Choice.new(corridor, baseline, limit), restarts).adopted.plan.services
  expect cost(corridor, before, found, limit)
    == neighbors(found).filter_map(services => cost(corridor, before, services, limit)).min()
}

type StationCount = Int where 2 <= it <= 6
type Expresses = List<(u8, u8)> where 1 <= it.size <= 3

test "the adopted plan keeps the rules" (
  corridor_seed: u64,
  size: StationCount,
  wanted: Expresses,
  local_buses: u8,
  limit: u8,
) {
  corridor = random_corridor(corridor_seed, size)
  expresses = wanted.map(((stops, buses)) => Express { stop_count: 2 + stops % (size - 1), buses })
  fleet = u32(1 + Int(local_buses) + expresses.sum(express => Int(express.buses)))
  baseline = old_plan(corridor, fleet, expresses)
  found = improve(Choice.new(corridor, baseline, limit), 1).adopted.plan.services
  expect found.sum(one => Int(one.buses)) == fleet
  expect found.size == 1 + expresses.size and found[0].stops.all(stops => stops)

  // A new plan doesn't run the same stops under two names.
  patterns = found.filter(one => one.buses > 0).map(one => one.stops)
  expect found == baseline.services or Set.of(patterns).size == patterns.size

  // The estimator raises an error for a trip that has no service.
  before = times_of(corridor, baseline.services)
  expect cost(corridor, before, found, limit) is some(total)
    and cost(corridor, before, baseline.services, 0) is some(old_total)
    and total <= old_total
}

fn fullest_bus(corridor: Corridor, services: [Service]) -> Int {
  var fullest = 0
  exact = OldModule.segment_loads(road_of(corridor), corridor.trips, services)
  for loads in exact.services {
    if loads.buses.is_zero() { continue }
    buses = exact.parts.mul(loads.buses.numerator).to_integer()
    for riders in loads.outbound + loads.inbound {
      per_bus = riders.mul(loads.buses.denominator).to_integer().div_rounded(buses, :half_up)
      fullest = max(fullest, per_bus?.to_int() else panic("a sample's load is small"))
    }
  }

  fullest
}

// Returns the fullest bus and the passenger time of the old plan, and then of each of the others
// that saves time within the limit.
fn allowed(
  corridor: Corridor,
  baseline: Plan,
  limit: Int,
  others: [List<Service>],
) -> List<(Int, Int)> {
  before = times_of(corridor, baseline.services)
  old_total = cost(corridor, before, baseline.services, 0) else panic("no journey has changed")
  var outcomes: List<(Int, Int)> = [(fullest_bus(corridor, baseline.services), old_total)]
  for services in others {
    if cost(corridor, before, services, limit) is some(total) and total < old_total {
      outcomes.push((fullest_bus(corridor, services), total))
    }
  }

  outcomes
}

fn serves(services: [Service], stations: [Size]) -> Bool {
  services.all(one => one.buses == 0 or stations.all(station => one.stops[station]))
}

// Expects the search to keep the rules, and to do as well as the old plan and all of its rivals
// that make the required stops.
fn expect_unbeaten(choice: Choice, restarts: Size, rivals: fn([Service]) -> List<List<Service>>) {
  capacity = choice.capacity() else Int.max_value()
  baseline = choice.baseline.plan
  found = improve(choice, restarts).adopted.plan.services
  total = cost(choice.corridor, times_of(choice.corridor, baseline.services), found, choice.limit)
    else panic("the plan breaks the limit")
  expect found == baseline.services or serves(found, choice.required)

  serving = rivals(found).filter(services => serves(services, choice.required))
  best = allowed(choice.corridor, baseline, choice.limit, serving)
    .map(((fullest, time)) => (max(fullest - capacity, 0), time))
    .min()
  expect best == (max(fullest_bus(choice.corridor, found) - capacity, 0), total)
}

// Returns four stations like the ticket's, with many riders between the terminals.
fn busy_corridor(corridor_seed: u64) -> Corridor {
  var rng = random.new(corridor_seed), trips = trips_of(4, [])
  for from in 0..4 {
    for to in 0..4 {
      if from != to and rng.below(2) == 0 { trips[from][to] = u32(rng.below(1000)) }
    }
  }

  trips[0][3] = u32(rng.below(4000))
  running = List.filled_by(3, _ => u32(rng.between(60, 150)))
  stations = Stations { names: ["A", "B", "C", "D"], running }
  Corridor { stations, trips, dwell: 45, layover: 180 }
}

fn plans_of_four_stations(fleet: Int) -> List<List<Service>> {
  var plans = List<List<Service>>()
  for (one, other) in [("x..x", "xx.x"), ("x..x", "x.xx"), ("xx.x", "x.xx")] {
    for first in 0..fleet {
      for second in 0..fleet - first {
        local = service("xxxx", u32(fleet - first - second))
        plans.push([local, service(one, u32(first)), service(other, u32(second))])
      }
    }
  }

  plans
}

test "with a capacity, it finds the best of all plans on four stations, even with no restarts" {
  set_time_limit(120s)
  corridor = busy_corridor(u64(each(0..16)))
  expresses = [Express { stop_count: 2, buses: 3 }, Express { stop_count: 3, buses: 1 }]
  baseline = old_plan(corridor, 14, expresses)
  for limit in [u32(20), 120] {
    for room in [-15, -3, 0, 5] {
      capacity = max(fullest_bus(corridor, baseline.services) + room, 1)
      choice = Choice.new(corridor, baseline, limit, capacity)
      expect_unbeaten(choice, 0, _ => plans_of_four_stations(14))
    }
  }
}

// Four stations have 39,711 plans for this fleet, and descending ends a rider over the capacity.
test "with a capacity, it finds a plan that fits among three expresses and 60 buses" {
  set_time_limit(120s)
  corridor = Corridor {
    stations: Stations { names: ["A", "B", "C", "D"], running: [95, 124, 126] },
    trips: [[0, 278, 464, 4610], [0, 0, 613, 0], [961, 0, 0, 672], [84, 796, 0, 0]],
    dwell: 45,
    layover: 180,
  }

  expresses = [
    Express { stop_count: 3, buses: 2 },
    Express { stop_count: 3, buses: 3 },
    Express { stop_count: 2, buses: 10 },
  ]

  choice = Choice.new(corridor, old_plan(corridor, 60, expresses), 120, 32)
  expect fullest_bus(corridor, improve(choice, 100).adopted.plan.services) <= 32
}

test "with a capacity and too many plans to try, no small change improves the adopted one" {
  set_time_limit(120s)
  corridor = random_corridor(u64(each(0..8)), 11)
  expresses = [Express { stop_count: 4, buses: 20 }, Express { stop_count: 7, buses: 20 }]
  baseline = old_plan(corridor, 60, expresses)
  for percent in [50, 90, 100] {
    capacity = (fullest_bus(corridor, baseline.services) * percent).ceil_div(100)
    expect_unbeaten(Choice.new(corridor, baseline, 90, capacity), 1, neighbors)
  }
}

test "an express that has to stop everywhere is merged into the local" {
  corridor = four_stations(trips_of(4, [(0, 3, 100), (1, 2, 400)]))
  baseline = plan_of([service("xxxx", 5), service("x..x", 5)])
  expect improve(Choice.new(corridor, baseline, 600, required: [1, 2]), 20).adopted.plan.services
    == [service("xxxx", 10), service("xxxx", 0)]
}

fn plans_of_six_stations(fleet: Int) -> List<List<Service>> {
  patterns = patterns_of_six()
  var plans = List<List<Service>>()
  for at, one in patterns {
    for other in patterns[at + 1..] {
      for first in 0..fleet {
        for second in 0..fleet - first {
          local = service("xxxxxx", u32(fleet - first - second))
          plans.push([local, service(one, u32(first)), service(other, u32(second))])
        }
      }
    }
  }

  plans
}

test "with required stops, it finds the best of all plans on six stations, even with no restarts" {
  set_time_limit(120s)
  number = each(0..16)
  corridor = random_corridor(u64(number), 6)
  required: List<Size> = [1 + number % 4, number % 6]
  expresses = [Express { stop_count: 3, buses: 3 }, Express { stop_count: 2, buses: 0 }]
  baseline = old_plan(corridor, 8, expresses)
  for limit in [u32(60), 600] {
    for capacity in [none, Capacity.of(max(fullest_bus(corridor, baseline.services) - 3, 1))] {
      choice = Choice.new(corridor, baseline, limit, capacity, required)
      expect_unbeaten(choice, 0, _ => plans_of_six_stations(8))
    }
  }
}

test "with required stops and too many plans to try, no small change improves the adopted one" {
  set_time_limit(120s)
  var repaired = 0
  for number in 0..8 {
    corridor = random_corridor(u64(number), 11)
    expresses = [Express { stop_count: 4, buses: 20 }, Express { stop_count: 7, buses: 20 }]
    baseline = old_plan(corridor, 60, expresses)
    expect_unbeaten(Choice.new(corridor, baseline, 90, required: [3, 7]), 1, found => {
      if serves(found, [3, 7]) and not serves(baseline.services, [3, 7]) { repaired += 1 }
      neighbors(found)
    })
  }

  expect repaired > 0
}

test "with no capacity or required stop, it finds the best of all plans even with no restarts" {
  set_time_limit(120s)
  corridor = random_corridor(u64(each(0..16)), 6)
  expresses = [Express { stop_count: 3, buses: 3 }, Express { stop_count: 2, buses: 0 }]
  baseline = old_plan(corridor, 8, expresses)
  for limit in [u32(60), 600] {
    expect_unbeaten(Choice.new(corridor, baseline, limit), 0, _ => plans_of_six_stations(8))
  }
}

// The local runs alone, or with a nonstop express that has from 1 to 49,999 of the buses.
test "a corridor with exactly 50,000 plans has them all tried" {
  set_time_limit(120s)
  baseline = plan_of([service("xxx", 50_000), service("x.x", 0)])
  _ = improve(Choice.new(random_corridor(1, 3), baseline, 0), 0)
  expect Set.of(OldModule.journey_times.calls.map(call => call.args.services[1].buses)).size
    == 50_000
}

// A plan's loads take about twice as long as its times, so one in six adds a third to the run.
fn expect_few_loads() {
  expect 6 * OldModule.segment_loads.calls.size <= OldModule.journey_times.calls.size
}

test "on 40 stations, a capacity that no bus comes near asks for few loads" {
  set_time_limit(120s)
  weights = List.filled_by(40, station => if station % 4 == 0 { u32(5) } else { 1 })
  var trips = weights.map(from => weights.map(to => from * to))
  for station in 0..40 { trips[station][station] = 0 }

  names = List.filled_by(40, station => "S{station}")
  stations = Stations { names, running: List.filled(39, u32(60)) }
  corridor = Corridor { stations, trips, dwell: 45, layover: 180 }
  baseline = old_plan(corridor, 150, List.filled(2, Express { stop_count: 2, buses: 0 }))
  _ = improve(Choice.new(corridor, baseline, 300, 80), 1)
  expect_few_loads()
}

// The shortest of these corridors has few enough plans to try them all.
test "a capacity that no bus comes near changes no plan, and asks for few loads" {
  set_time_limit(120s)
  corridor = random_corridor(u64(each(0..4)), each(6, 10, 14))
  limit = each(u32(60), 600)
  baseline = old_plan(corridor, 12, List.filled(2, Express { stop_count: 2, buses: 3 }))
  roomy = improve(Choice.new(corridor, baseline, limit, 1_000_000), 10)
  expect_few_loads()
  expect roomy.adopted == improve(Choice.new(corridor, baseline, limit), 10).adopted
}
