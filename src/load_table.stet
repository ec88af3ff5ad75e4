// A plan's loads in whole riders. They're rounded just once, here, so that crowding is judged by
// the same figures that the report prints.
import big { Nat }
import ./corridor { Corridor }
import ./estimate { segment_loads }
import ./fraction { Denominator, Fraction, rounds_to }
import ./old_module { ExactServiceLoads }
import ./plan { Buses, Plan }

// With the largest counts and times that are allowed, the riders on one bus don't fit in an Int.
pub type Riders = i128

// The most riders that one bus holds.
pub type Capacity = Int where it >= 1

// What one service carries on one segment, in an hour and on each bus, in whole riders. The exact
// figure is kept only to work out how many buses are needed.
pub data RoundedLoad { riders: Riders, per_bus: Riders, exact_per_bus: Fraction }

// One service's loads, with a row for each segment of a round trip.
pub data Column { service: Size, buses: Buses, loads: List<RoundedLoad> }
  where buses >= 1 and not loads.is_empty()

// It has a column for each service that has buses. Only `LoadTable.of` makes one, so a plan can't
// be paired with another plan's loads.
pub type LoadTable { pub readonly plan: Plan, pub readonly columns: List<Column> }
  where not columns.is_empty()

pub fn LoadTable.of(corridor: Corridor, plan: Plan) -> LoadTable {
  require plan.station_count == corridor.size()

  // The loads are this plan's, and have passed their check.
  claim before segment_loads(on, of) { on == corridor and of == plan }
  claim if succeeds {
    result.plan == plan
      and last segment_loads returned checked
      and every service, loads in checked.services {
        plan.services[service].buses == 0 or any column in result.columns {
          column.service == service
            and column.buses == plan.services[service].buses
            and is_round_trip(column.loads, loads, checked.parts)
        }
      }
  }

  exact = segment_loads(corridor, plan)
  var columns = List<Column>()
  for service, loads in exact.services {
    buses = plan.services[service].buses
    if buses > 0 {
      columns.push(Column { service, buses, loads: round_trip(loads, exact.parts) })
    }
  }

  LoadTable { plan, columns }
}

// Returns the row with the most riders per bus, and the first of them on a tie.
pub fn Column.fullest_row(self) -> Size {
  claim result < @loads.size
  claim every load in @loads { load.per_bus <= @loads[result].per_bus }
  claim every earlier in 0..result { @loads[earlier].per_bus < @loads[result].per_bus }

  @loads.find_max_by(load => load.per_bus) else panic("a column has a row")
}

// Returns the fewest buses on which the service would fit, with the same stops and riders.
pub fn Column.buses_needed(self, capacity: Capacity) -> i128 {
  claim result >= 0 and every load in @loads { would_fit(load, @buses, result, capacity) }
  claim any load in @loads {
    every fewer in 0..result { not would_fit(load, @buses, fewer, capacity) }
  }

  needs = @loads.map(load => load.buses_needed(@buses, capacity))
  busiest = needs.find_max_by(need => need) else panic("a column has a row")
  needs[busiest]
}

fn RoundedLoad.buses_needed(self, buses: Buses, capacity: Capacity) -> i128 {
  require buses >= 1
  claim is_fewest(self, buses, result, capacity)

  if @exact_per_bus.is_zero() { return 0 }

  // With this many on each of its buses now, a single bus would be over by exactly half a rider.
  overfills_one = Fraction {
    numerator: Nat.from_u64(2 * u64(capacity) + 1),
    denominator: Nat.from_u64(2 * u64(buses)),
  }

  @exact_per_bus.divided_by(overfills_one).floor() + 1
}

spec fn is_fewest(load: RoundedLoad, buses: Int, fewest: Int, capacity: Int) -> Bool {
  fewest >= 0
    and would_fit(load, buses, fewest, capacity)
    and (fewest == 0 or not would_fit(load, buses, fewest - 1, capacity))
}

// With `other` buses in place of `buses`, the load per bus would be under the capacity plus a half,
// and so would round to no more than the capacity.
spec fn would_fit(load: RoundedLoad, buses: Int, other: Int, capacity: Int) -> Bool {
  riders = load.exact_per_bus.numerator.value() * buses
  riders == 0 or 2 * riders < (2 * capacity + 1) * load.exact_per_bus.denominator.value() * other
}

// Returns the riders on the plan's fullest bus.
pub fn LoadTable.fullest(self) -> Riders {
  claim carries_at_most(self, result)
  claim any column in @columns {
    any load in column.loads { load.per_bus == result }
  }

  @columns.map(column => column.loads[column.fullest_row()].per_bus).max()
    else panic("a plan has a bus")
}

// No per bus figure is above this, for any service, segment or direction.
pub spec fn carries_at_most(figures: LoadTable, riders: Int) -> Bool {
  every column in figures.columns {
    every load in column.loads { load.per_bus <= riders }
  }
}

pub fn LoadTable.overfill(self, capacity: Capacity) -> Riders {
  claim result >= 0 and carries_at_most(self, capacity + result)
  claim result == 0 or not carries_at_most(self, capacity + result - 1)

  max(@fullest(), capacity) - capacity
}

fn round_trip(loads: ExactServiceLoads, parts: Denominator) -> List<RoundedLoad> {
  require not loads.buses.is_zero()
  claim is_round_trip(result, loads, parts)

  (loads.outbound + loads.inbound.reversed()).map(
    carried => RoundedLoad.of(carried, parts, loads.buses)
  )
}

spec fn is_round_trip(rows: [RoundedLoad], loads: ExactServiceLoads, parts: Nat) -> Bool {
  exact = loads.outbound + loads.inbound.reversed()
  rows.size == exact.size
    and every at, row in rows { is_load_of(row, exact[at], parts, loads.buses) }
}

fn RoundedLoad.of(carried: Nat, parts: Denominator, buses: Fraction) -> RoundedLoad {
  require not buses.is_zero()
  claim is_load_of(result, carried, parts, buses)

  riders = Fraction { numerator: carried, denominator: parts }
  exact_per_bus = riders.divided_by(buses)
  RoundedLoad { riders: riders.rounded(), per_bus: exact_per_bus.rounded(), exact_per_bus }
}

// Each figure is the exact load, rounded to the nearest rider, with halves up.
spec fn is_load_of(load: RoundedLoad, carried: Nat, parts: Nat, buses: Fraction) -> Bool {
  exact = load.exact_per_bus
  exact.numerator.value() == carried.value() * buses.denominator.value()
    and exact.denominator.value() == parts.value() * buses.numerator.value()
    and rounds_to(exact.numerator.value(), exact.denominator.value(), load.per_bus)
    and rounds_to(carried.value(), parts.value(), load.riders)
}
