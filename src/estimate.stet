// What the old module says about plans. Nothing is proved about Python, so its answers are checked
// here on their way in.
import big { Nat }
import ./corridor { Corridor, Trips, is_square }
import ./old_module { Changes, Express, ExactServiceLoads, OldModule, ExactPlanLoads, Road, Times }
import ./plan { Buses, Plan, Service }

pub table WrongAnswer | message: Str {
  old_plan            | "the old module's plan strands riders or doesn't match the fleet"
  expresses           | "the old module's plan doesn't have the expresses that were given"
  times               | "the old module didn't give one time for each journey"
  loads               | "the old module's loads don't add up to the trips"
  service_loads       | "the old module's loads don't fit a service's buses and stops"
}

// Returns the plan that gives expresses the busiest stations.
pub fn old_plan(corridor: Corridor, fleet: Buses, expresses: [Express]) -> Plan {
  // The old rule is asked about these trips, this fleet and these expresses.
  claim before OldModule.busiest_stations_plan(trips, buses, wanted) {
    trips == corridor.trips and buses == fleet and wanted == expresses
  }

  claim if succeeds {
    result.fleet == fleet
      and has_expresses(result.services, expresses)
      and result.station_count == corridor.size()
      and last OldModule.busiest_stations_plan returned services
      and result.services == services
  }

  services = OldModule.busiest_stations_plan(corridor.trips, fleet, expresses)
  plan = Plan.checked(services, corridor.size(), fleet) else fail WrongAnswer.old_plan
  if plan.services[1..].map(as_express) != expresses { fail WrongAnswer.expresses }
  plan
}

// After the local come just these expresses, in order, each with its buses and number of stops.
pub spec fn has_expresses(services: [Service], expresses: [Express]) -> Bool {
  services.size == 1 + expresses.size and every at, express in expresses {
    services[at + 1].buses == express.buses
      and services[at + 1].stops.count(stops_here => stops_here) == express.stop_count
  }
}

fn as_express(service: Service) -> Express {
  Express { stop_count: service.stops.count(stops_here => stops_here), buses: service.buses }
}

// A plan with its journeys' times. Only `Estimate.of` makes one, so a plan can't be paired with
// another plan's times.
pub type Estimate { pub readonly plan: Plan, pub readonly times: Times }
  claim is_square(@times, @plan.station_count)

pub fn Estimate.of(corridor: Corridor, plan: Plan) -> Estimate {
  require plan.station_count == corridor.size()

  // The times are the old estimator's, for this plan on this corridor.
  claim before OldModule.journey_times(road, services) {
    is_road_of(road, corridor) and services == plan.services
  }

  claim if succeeds {
    result.plan == plan and last OldModule.journey_times returned times and result.times == times
  }

  times = OldModule.journey_times(road_of(corridor), plan.services)
  if not is_square(times, plan.station_count) { fail WrongAnswer.times }
  Estimate { plan, times }
}

// How each journey changes from one plan to another. Two Estimates can't settle a close call, since
// their times are rounded, and this can. It's much slower to make.
pub type Comparison {
  pub readonly before: Plan,
  pub readonly after: Plan,
  pub readonly changes: Changes,
}
  claim is_square(@changes, @after.station_count)

pub fn Comparison.of(corridor: Corridor, before: Plan, after: Plan) -> Comparison {
  require before.station_count == corridor.size(), after.station_count == corridor.size()

  // The changes are the old estimator's, from the first plan to the second on this corridor.
  claim before OldModule.journey_changes(road, from, to) {
    is_road_of(road, corridor) and from == before.services and to == after.services
  }

  claim if succeeds {
    result.before == before
      and result.after == after
      and last OldModule.journey_changes returned changes
      and result.changes == changes
  }

  changes = OldModule.journey_changes(road_of(corridor), before.services, after.services)
  if not is_square(changes, after.station_count) { fail WrongAnswer.times }
  Comparison { before, after, changes }
}

// Returns each service's loads, once it has checked that they account for every rider, and put
// none where no bus could carry them.
pub fn segment_loads(corridor: Corridor, plan: Plan) -> ExactPlanLoads {
  require plan.station_count == corridor.size()

  // The loads are the old estimator's, for this plan, this corridor and its trips.
  claim before OldModule.segment_loads(road, trips, services) {
    is_road_of(road, corridor) and trips == corridor.trips and services == plan.services
  }

  claim if succeeds {
    last OldModule.segment_loads returned loads and result == loads
  }

  // No rider is lost or invented, and none is put where no bus could carry them.
  claim if succeeds {
    are_possible(result.services, plan) and count_every_rider(result, corridor.trips)
  }

  loads = OldModule.segment_loads(road_of(corridor), corridor.trips, plan.services)
  segments = corridor.size() - 1
  if loads.services.size != plan.services.size
      or loads.services.any(one => one.outbound.size != segments or one.inbound.size != segments) {
    fail WrongAnswer.loads
  }

  for number, service in plan.services {
    if not matches_service(loads.services[number], service) { fail WrongAnswer.service_loads }
  }

  for segment in 0..segments {
    if not segment_adds_up(loads, corridor, segment) { fail WrongAnswer.loads }
  }

  loads
}

spec fn are_possible(loads: [ExactServiceLoads], plan: Plan) -> Bool {
  loads.size == plan.services.size
    and every number, service in plan.services { is_possible(loads[number], service) }
}

spec fn is_possible(loads: ExactServiceLoads, service: Service) -> Bool {
  (loads.buses.numerator.value() > 0) == (service.buses >= 1)
    and could_ride(service, loads.outbound)
    and could_ride(service, loads.inbound)
}

// A service with no buses carries nobody, and nobody gets on or off where it doesn't stop.
spec fn could_ride(service: Service, riders: [Nat]) -> Bool {
  riders.size == service.stops.size - 1
    and if service.buses == 0 {
      every load in riders { load.value() == 0 }
    } else {
      every station in 1..riders.size {
        service.stops[station] or riders[station - 1] == riders[station]
      }
    }
}

spec fn count_every_rider(loads: ExactPlanLoads, trips: Trips) -> Bool {
  every segment in 0..trips.size - 1 { count_segment(loads, trips, segment) }
}

spec fn count_segment(loads: ExactPlanLoads, trips: Trips, segment: Int) -> Bool {
  loads.services.sum(one => load_at(one.outbound, segment))
      == loads.parts.value() * outbound_riders(trips, segment)
    and loads.services.sum(one => load_at(one.inbound, segment))
      == loads.parts.value() * inbound_riders(trips, segment)
}

spec fn load_at(loads: [Nat], segment: Int) -> Int {
  if loads.get(segment) is some(load) { load.value() } else { 0 }
}

// A segment runs from the station of the same number to the next.
spec fn outbound_riders(trips: Trips, segment: Int) -> Int {
  range_list(0, segment + 1).sum(from => leaving(trips, from, segment, trips.size))
}

spec fn inbound_riders(trips: Trips, segment: Int) -> Int {
  range_list(0, segment + 1).sum(to => arriving(trips, to, segment, trips.size))
}

// The trips from one station to those that are past the segment and before `end`.
spec fn leaving(trips: Trips, from: Int, segment: Int, end: Int) -> Int {
  range_list(segment + 1, end).sum(to => trip_count(trips, from, to))
}

// The same trips, the other way.
spec fn arriving(trips: Trips, to: Int, segment: Int, end: Int) -> Int {
  range_list(segment + 1, end).sum(from => trip_count(trips, from, to))
}

spec fn trip_count(trips: Trips, from: Int, to: Int) -> Int {
  (trips.get(from) else []).get(to) else 0
}

// Says whether these loads are possible with the service's buses and stops.
fn matches_service(loads: ExactServiceLoads, service: Service) -> Bool {
  require loads.outbound.size == service.stops.size - 1, loads.inbound.size == loads.outbound.size
  claim result == is_possible(loads, service)

  if loads.buses.is_zero() != (service.buses == 0) { return false }
  can_carry(service, loads.outbound) and can_carry(service, loads.inbound)
}

fn can_carry(service: Service, riders: [Nat]) -> Bool {
  if service.buses == 0 { return riders.all(load => load.is_zero()) }
  for station in 1..riders.size {
    if not service.stops[station] and riders[station - 1] != riders[station] { return false }
  }

  true
}

fn segment_adds_up(loads: ExactPlanLoads, corridor: Corridor, segment: Size) -> Bool {
  require loads.services.all(one => segment < one.outbound.size and segment < one.inbound.size)
  require segment < corridor.size() - 1
  claim result == count_segment(loads, corridor.trips, segment)

  var outbound = 0, inbound = 0
  for behind in 0..segment + 1 {
    invariant outbound
      == range_list(0, behind).sum(from => leaving(corridor.trips, from, segment, corridor.size()))
    invariant inbound
      == range_list(0, behind).sum(to => arriving(corridor.trips, to, segment, corridor.size()))

    spec before = (outbound, inbound)
    for ahead in segment + 1..corridor.size() {
      invariant outbound == before.0 + leaving(corridor.trips, behind, segment, ahead)
      invariant inbound == before.1 + arriving(corridor.trips, behind, segment, ahead)

      outbound += corridor.trips[behind][ahead]
      inbound += corridor.trips[ahead][behind]
    }
  }

  prove outbound >= 0 and inbound >= 0
  prove outbound == outbound_riders(corridor.trips, segment)
  prove inbound == inbound_riders(corridor.trips, segment)

  var carried_out = Nat.zero(), carried_in = Nat.zero()
  for at, service in loads.services {
    invariant carried_out.value() == loads.services[..at].sum(one => load_at(one.outbound, segment))
    invariant carried_in.value() == loads.services[..at].sum(one => load_at(one.inbound, segment))

    carried_out = carried_out.add(service.outbound[segment])
    carried_in = carried_in.add(service.inbound[segment])
  }

  carried_out.compare(loads.parts.mul(Nat.from_u64(u64(outbound)))) == 0
    and carried_in.compare(loads.parts.mul(Nat.from_u64(u64(inbound)))) == 0
}

fn road_of(corridor: Corridor) -> Road {
  Road { running: corridor.stations.running, dwell: corridor.dwell, layover: corridor.layover }
}

pub spec fn is_road_of(road: Road, corridor: Corridor) -> Bool {
  road.running == corridor.stations.running
    and road.dwell == corridor.dwell
    and road.layover == corridor.layover
}

// Every journey's time, once for each of its riders.
pub spec fn passenger_time(trips: Trips, times: [List<Int>]) -> Int {
  range_list(0, trips.size).sum(from => time_from(trips[from], times.get(from) else []))
}

spec fn time_from(trips: [u32], times: [Int]) -> Int {
  range_list(0, trips.size).sum(to => Int(trips[to]) * (times.get(to) else 0))
}

// Returns the milliseconds that an hour's riders spend waiting and riding.
pub fn Estimate.total(self, trips: Trips) -> i128 {
  require is_square(trips, @plan.station_count)
  claim result == passenger_time(trips, @times)

  total_by_rider(trips, (from, to) => @times[from][to])
}

// Returns the most that the second plan adds to that total, which is negative if it saves time.
pub fn Comparison.total(self, trips: Trips) -> i128 {
  require is_square(trips, @after.station_count)
  claim result == passenger_time(trips, @changes)

  total_by_rider(trips, (from, to) => @changes[from][to])
}

// This takes a function, since Times and Changes are tables of different types.
inline fn total_by_rider(trips: Trips, time_of: pure fn(Int, Int) -> Int) -> i128 {
  var total: i128 = 0
  for from, row in trips {
    invariant total == range_list(0, from).sum(done => {
      range_list(0, trips[done].size).sum(to => Int(trips[done][to]) * time_of(done, to))
    })

    var from_here: i128 = 0
    for to, riders in row {
      invariant from_here == range_list(0, to).sum(done => Int(row[done]) * time_of(from, done))

      from_here += i128(riders) * time_of(from, to)
    }

    total += from_here
  }

  total
}
