import ./corridor { Corridor, Seconds, Stations }
import ./estimate { old_plan }
import ./old_module { Express, OldModule, Road, Times }
import ./samples { four_stations, plan_of, random_corridor, service, trips_of }
import ./load_table { Capacity }

// Corridors whose best plan can be worked out by hand

fn improved(corridor: Corridor, services: [Service], limit: Seconds) -> List<Service> {
  copy improve(Choice.new(corridor, plan_of(services), limit), 20).adopted.plan.services
}

test "an express that nobody rides gives its buses to the local" {
  corridor = four_stations(trips_of(4, [(1, 2, 100)]))
  expect improved(corridor, [service("xxxx", 5), service("x..x", 5)], 600)
    == [service("xxxx", 10), service("xxxx", 0)]
}

test "the local keeps a bus even when nobody was counted who needs it" {
  corridor = four_stations(trips_of(4, [(0, 3, 100)]))
  expect improved(corridor, [service("xxxx", 5), service("xx.x", 5)], 100_000)
    == [service("xxxx", 1), service("x..x", 9)]
}

// The local's wait is 100 s with five buses, 125 s with four and 167 s with three.
test "the limit decides how many buses the local can lose" {
  corridor = four_stations(trips_of(4, [(0, 3, 100)]))
  (limit, local) = each((u32(24), u32(5)), (25, 4), (66, 4), (67, 3))
  expect improved(corridor, [service("xxxx", 5), service("x..x", 5)], limit)
    == [service("xxxx", local), service("x..x", 10 - local)]
}

test "an express that starts with no buses can be opened, with stops of its own" {
  corridor = four_stations(trips_of(4, [(0, 3, 100)]))
  expect improved(corridor, [service("xxxx", 10), service("xxxx", 0)], 100_000)
    == [service("xxxx", 1), service("x..x", 9)]
}

test "with no riders, the old plan stays" {
  services = [service("xxxx", 5), service("x..x", 5)]
  expect improved(four_stations(trips_of(4, [])), services, 600) == services
}

test "an express that has to stop everywhere is merged into the local" {
  corridor = four_stations(trips_of(4, [(0, 3, 100), (1, 2, 400)]))
  baseline = plan_of([service("xxxx", 5), service("x..x", 5)])
  expect improve(Choice.new(corridor, baseline, 600, required: [1, 2]), 20).adopted.plan.services
    == [service("xxxx", 10), service("xxxx", 0)]
}

// A slow model of the search. It asks the old module directly, and uses none of the program's
// checks, totals, moves or lists of plans.

fn road_of(corridor: Corridor) -> Road {
  Road { running: corridor.stations.running, dwell: corridor.dwell, layover: corridor.layover }
}

fn times_of(corridor: Corridor, services: [Service]) -> Times {
  OldModule.journey_times(road_of(corridor), services)
}

// Returns the passenger time, or none if a journey worsens beyond the limit.
fn cost(corridor: Corridor, before: Times, services: [Service], limit: Int) -> Int? {
  var total = 0
  for from, row in times_of(corridor, services) {
    for to, time in row {
      if time - before[from][to] > limit * 1000 { return none }
      total += time * corridor.trips[from][to]
    }
  }

  total
}

fn fullest_bus(corridor: Corridor, services: [Service]) -> Int {
  var fullest = 0
  exact = OldModule.segment_loads(road_of(corridor), corridor.trips, services)
  for loads in exact.services {
    if loads.buses.is_zero() { continue }
    buses = exact.parts.mul(loads.buses.numerator).to_integer()
    for riders in loads.outbound + loads.inbound {
      per_bus = riders.mul(loads.buses.denominator).to_integer().div_rounded(buses, :half_up)
      fullest = max(fullest, per_bus?.to_int() else panic("a sample's load is small"))
    }
  }

  fullest
}

fn overfill(choice: Choice, services: [Service]) -> Int {
  capacity = choice.capacity() else return 0
  max(fullest_bus(choice.corridor, services) - capacity, 0)
}

fn serves(services: [Service], stations: [Size]) -> Bool {
  services.all(one => one.buses == 0 or stations.all(station => one.stops[station]))
}

fn carries_every_trip(services: [Service]) -> Bool {
  stations = List.filled_by(services[0].stops.size, station => station)
  stations.all(from => stations.all(to => {
    services.any(one => one.buses > 0 and one.stops[from] and one.stops[to])
  }))
}

// Returns every stopping pattern that has both terminals.
fn all_patterns(station_count: Size) -> List<Text> {
  between = station_count - 2
  List
    .filled_by(1 << between, mask => mask.to_radix(2, between))
    .map(bits => "x{bits.replace("1", "x").replace("0", ".")}x")
}

// Returns every plan with these services' stations and buses, and no more expresses. Each pattern
// in turn may take some of the local's buses, and an express that gets none is left out.
fn all_plans(like: [Service]) -> List<List<Service>> {
  station_count = like[0].stops.size
  fleet = u32(like.sum(one => Int(one.buses)))
  var plans: List<List<Service>> = [[service("x".repeat(station_count), fleet)]]
  for pattern in all_patterns(station_count) {
    for services in plans.filter(services => services.size < like.size) {
      for buses in 1..=services[0].buses {
        var next = services + [service(pattern, buses)]
        next[0].buses -= buses
        plans.push(next)
      }
    }
  }

  plans.filter(services => carries_every_trip(services))
}

// Four stations have four patterns. While the local keeps one of four buses, it runs alone, with
// one express in 4 * 3 ways or with two in 6 * 3. In 10 more, an express that stops everywhere
// replaces it.
expect all_plans([service("xxxx", 2), service("x..x", 1), service("xx.x", 1)]).size == 41

// Returns each plan that differs by a stop, by a stop moved to another station or by a bus.
fn neighbors(services: [Service]) -> List<List<Service>> {
  var found = List<List<Service>>()
  last_station = services[0].stops.size - 1
  for express in 1..services.size {
    for one in 1..last_station {
      var toggled = copy services
      toggled[express].stops[one] = not services[express].stops[one]
      found.push(toggled)
      for other in 1..one {
        var moved = copy services
        moved[express].stops.swap(one, other)
        found.push(moved)
      }
    }
  }

  for from, giver in services {
    // The local keeps a bus, so that every trip has a time.
    if giver.buses <= (if from == 0 { 1 } else { 0 }) { continue }
    for to in 0..services.size {
      var shared_out = copy services
      shared_out[from].buses -= 1
      shared_out[to].buses += 1
      found.push(shared_out)
    }
  }

  found
}

// Expects the search to keep the rules, and to do as well as the old plan and as each rival that
// makes the required stops and saves time within the limit. `rivals` is given the plan that's
// found.
fn expect_unbeaten(choice: Choice, restarts: Size, rivals: fn([Service]) -> List<List<Service>>) {
  baseline = choice.baseline.plan.services
  before = times_of(choice.corridor, baseline)
  found = improve(choice, restarts).adopted.plan.services
  total = cost(choice.corridor, before, found, choice.limit) else panic("the plan breaks the limit")
  expect found == baseline or serves(found, choice.required)

  old_total = cost(choice.corridor, before, baseline, 0) else panic("no journey has changed")
  var best = (overfill(choice, baseline), old_total)
  for rival in rivals(found).filter(services => serves(services, choice.required)) {
    if cost(choice.corridor, before, rival, choice.limit) is some(time) and time < old_total {
      best = min(best, (overfill(choice, rival), time))
    }
  }

  expect best == (overfill(choice, found), total)
}

// Any corridor

type StationCount = Int where 2 <= it <= 6
type Expresses = List<(u8, u8)> where 1 <= it.size <= 3

test "the adopted plan keeps the rules" (
  corridor_seed: u64,
  size: StationCount,
  wanted: Expresses,
  local_buses: u8,
  limit: u8,
) {
  corridor = random_corridor(corridor_seed, size)
  expresses = wanted.map(((stops, buses)) => Express { stop_count: 2 + stops % (size - 1), buses })
  fleet = u32(1 + Int(local_buses) + expresses.sum(express => Int(express.buses)))
  baseline = old_plan(corridor, fleet, expresses)
  found = improve(Choice.new(corridor, baseline, limit), 1).adopted.plan.services
  expect found.sum(one => Int(one.buses)) == fleet
  expect found.size == 1 + expresses.size and found[0].stops.all(stops => stops)

  // A new plan doesn't run the same stops under two names.
  patterns = found.filter(one => one.buses > 0).map(one => one.stops)
  expect found == baseline.services or Set.of(patterns).size == patterns.size

  // The estimator raises an error for a trip that has no service.
  before = times_of(corridor, baseline.services)
  expect cost(corridor, before, found, limit) is some(total)
    and cost(corridor, before, baseline.services, 0) is some(old_total)
    and total <= old_total
}

// Corridors with few enough plans to try them all

test "on a small corridor, it finds the best of all plans with one express" {
  corridor = random_corridor(u64(each(0..8)), 7)
  limit = each(u32(0), 30, 90, 600)
  baseline = old_plan(corridor, 30, [Express { stop_count: 4, buses: 10 }])
  expect_unbeaten(Choice.new(corridor, baseline, limit), 100, all_plans)
}

test "on a small corridor, it finds the best of all plans with two expresses" {
  set_time_limit(120s)
  corridor = random_corridor(u64(each(0..6)), 6)
  limit = each(u32(30), 600)
  expresses = [Express { stop_count: 3, buses: 3 }, Express { stop_count: 4, buses: 3 }]
  baseline = old_plan(corridor, 12, expresses)
  expect_unbeaten(Choice.new(corridor, baseline, limit), 100, all_plans)
}

// Three expresses may carry every trip, so here the local can be left with no bus.
test "on a small corridor, it finds the best of all plans with three expresses" {
  set_time_limit(120s)
  corridor = random_corridor(u64(each(0..4)), 5)
  limit = each(u32(60), 600)
  expresses = List.filled_by(3, at => Express { stop_count: 2 + at, buses: 1 })
  baseline = old_plan(corridor, 8, expresses)
  expect_unbeaten(Choice.new(corridor, baseline, limit), 100, all_plans)
}

test "with no capacity or required stop, it finds the best of all plans even with no restarts" {
  set_time_limit(120s)
  corridor = random_corridor(u64(each(0..16)), 6)
  expresses = [Express { stop_count: 3, buses: 3 }, Express { stop_count: 2, buses: 0 }]
  baseline = old_plan(corridor, 8, expresses)
  for limit in [u32(60), 600] {
    expect_unbeaten(Choice.new(corridor, baseline, limit), 0, all_plans)
  }
}

// Returns four stations with many riders between the terminals.
fn busy_corridor(corridor_seed: u64) -> Corridor {
  var rng = random.new(corridor_seed), trips = trips_of(4, [])
  for from in 0..4 {
    for to in 0..4 {
      if from != to and rng.below(2) == 0 { trips[from][to] = u32(rng.below(1000)) }
    }
  }

  trips[0][3] = u32(rng.below(4000))
  running = List.filled_by(3, _ => u32(rng.between(60, 150)))
  stations = Stations { names: ["A", "B", "C", "D"], running }
  Corridor { stations, trips, dwell: 45, layover: 180 }
}

test "with a capacity, it finds the best of all plans on four stations, even with no restarts" {
  set_time_limit(120s)
  corridor = busy_corridor(u64(each(0..16)))
  expresses = [Express { stop_count: 2, buses: 3 }, Express { stop_count: 3, buses: 1 }]
  baseline = old_plan(corridor, 14, expresses)
  for limit in [u32(20), 120] {
    for room in [-15, -3, 0, 5] {
      capacity = max(fullest_bus(corridor, baseline.services) + room, 1)
      choice = Choice.new(corridor, baseline, limit, capacity)
      expect_unbeaten(choice, 0, all_plans)
    }
  }
}

// Four stations have 39,711 plans for this fleet, and descending ends a rider over the capacity.
test "with a capacity, it finds a plan that fits among three expresses and 60 buses" {
  set_time_limit(120s)
  corridor = Corridor {
    stations: Stations { names: ["A", "B", "C", "D"], running: [95, 124, 126] },
    trips: [[0, 278, 464, 4610], [0, 0, 613, 0], [961, 0, 0, 672], [84, 796, 0, 0]],
    dwell: 45,
    layover: 180,
  }

  expresses = [
    Express { stop_count: 3, buses: 2 },
    Express { stop_count: 3, buses: 3 },
    Express { stop_count: 2, buses: 10 },
  ]

  choice = Choice.new(corridor, old_plan(corridor, 60, expresses), 120, 32)
  expect fullest_bus(corridor, improve(choice, 100).adopted.plan.services) <= 32
}

test "with required stops, it finds the best of all plans on six stations, even with no restarts" {
  set_time_limit(120s)
  number = each(0..16)
  corridor = random_corridor(u64(number), 6)
  required: List<Size> = [1 + number % 4, number % 6]
  expresses = [Express { stop_count: 3, buses: 3 }, Express { stop_count: 2, buses: 0 }]
  baseline = old_plan(corridor, 8, expresses)
  for limit in [u32(60), 600] {
    for capacity in [none, Capacity.of(max(fullest_bus(corridor, baseline.services) - 3, 1))] {
      choice = Choice.new(corridor, baseline, limit, capacity, required)
      expect_unbeaten(choice, 0, all_plans)
    }
  }
}

// The local runs alone, or with a nonstop express that has from 1 to 49,999 of the buses.
test "a corridor with exactly 50,000 plans has them all tried" {
  set_time_limit(120s)
  baseline = plan_of([service("xxx", 50_000), service("x.x", 0)])
  _ = improve(Choice.new(random_corridor(1, 3), baseline, 0), 0)
  expect Set.of(OldModule.journey_times.calls.map(call => call.args.services[1].buses)).size
    == 50_000
}

// Corridors with too many plans to try them all

fn plan_of_sixty_buses(corridor: Corridor) -> Plan {
  expresses = [Express { stop_count: 4, buses: 20 }, Express { stop_count: 7, buses: 20 }]
  old_plan(corridor, 60, expresses)
}

test "with one restart or none, no small change improves the adopted plan" {
  set_time_limit(120s)
  restarts = each(0, 1)
  corridor = random_corridor(u64(each(0..16)), 11)
  limit = each(u32(20), 90)
  baseline = plan_of_sixty_buses(corridor)
  expect_unbeaten(Choice.new(corridor, baseline, limit), restarts, neighbors)
}

test "with a capacity and too many plans to try, no small change improves the adopted one" {
  set_time_limit(120s)
  corridor = random_corridor(u64(each(0..8)), 11)
  baseline = plan_of_sixty_buses(corridor)
  for percent in [50, 90, 100] {
    capacity = (fullest_bus(corridor, baseline.services) * percent).ceil_div(100)
    expect_unbeaten(Choice.new(corridor, baseline, 90, capacity), 1, neighbors)
  }
}

test "with required stops and too many plans to try, no small change improves the adopted one" {
  set_time_limit(120s)
  var repaired = 0
  for number in 0..8 {
    corridor = random_corridor(u64(number), 11)
    baseline = plan_of_sixty_buses(corridor)
    expect_unbeaten(Choice.new(corridor, baseline, 90, required: [3, 7]), 1, found => {
      if serves(found, [3, 7]) and not serves(baseline.services, [3, 7]) { repaired += 1 }
      neighbors(found)
    })
  }

  expect repaired > 0
}

// What a capacity costs

// A plan's loads take about twice as long as its times, so one in six adds a third to the run.
fn expect_few_loads() {
  expect 6 * OldModule.segment_loads.calls.size <= OldModule.journey_times.calls.size
}

test "on 40 stations, a capacity that no bus comes near asks for few loads" {
  set_time_limit(120s)
  weights = List.filled_by(40, station => if station % 4 == 0 { u32(5) } else { 1 })
  var trips = weights.map(from => weights.map(to => from * to))
  for station in 0..40 { trips[station][station] = 0 }

  names = List.filled_by(40, station => "S{station}")
  stations = Stations { names, running: List.filled(39, u32(60)) }
  corridor = Corridor { stations, trips, dwell: 45, layover: 180 }
  baseline = old_plan(corridor, 150, List.filled(2, Express { stop_count: 2, buses: 0 }))
  _ = improve(Choice.new(corridor, baseline, 300, 80), 1)
  expect_few_loads()
}

// The shortest of these corridors has few enough plans to try them all.
test "a capacity that no bus comes near changes no plan, and asks for few loads" {
  set_time_limit(120s)
  corridor = random_corridor(u64(each(0..4)), each(6, 10, 14))
  limit = each(u32(60), 600)
  baseline = old_plan(corridor, 12, List.filled(2, Express { stop_count: 2, buses: 3 }))
  roomy = improve(Choice.new(corridor, baseline, limit, 1_000_000), 10)
  expect_few_loads()
  expect roomy.adopted == improve(Choice.new(corridor, baseline, limit), 10).adopted
}
