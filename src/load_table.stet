// A plan's loads in whole riders. They're rounded just once, here, so that crowding is judged by
// the same figures that the report prints.
import ./corridor { Corridor }
import ./estimate { segment_loads }
import ./old_module { Loads }
import ./plan { Plan }

// With the largest counts and times that are allowed, the riders on one bus don't fit in an Int.
pub type Riders = i128

// What one service carries on one segment, in an hour and on each bus.
pub data Load { riders: Riders, per_bus: Riders }

// One service's loads, with a row for each segment of a round trip.
pub data Column { service: Size, loads: List<Load> }

// It has a column for each service that has buses. Only `LoadTable.of` makes one, so a plan can't
// be paired with another plan's loads.
pub type LoadTable { pub readonly plan: Plan, pub readonly columns: List<Column> }

pub fn LoadTable.of(corridor: Corridor, plan: Plan) -> LoadTable {
  require plan.station_count == corridor.size()

  // The loads are this plan's, and have passed their check.
  claim before segment_loads(on, of) { on == corridor and of == plan }
  claim if succeeds { result.plan == plan and segment_loads returned _ }

  var columns = List<Column>()
  for service, loads in segment_loads(corridor, plan) {
    if plan.services[service].buses > 0 {
      columns.push(Column { service, loads: round_trip(loads) })
    }
  }

  LoadTable { plan, columns }
}

fn round_trip(loads: Loads) -> List<Load> {
  (loads.outbound + loads.inbound.reversed()).map(riders => Load {
    riders: whole(riders),
    per_bus: whole(riders / loads.buses),
  })
}

fn whole(riders: F64) -> Riders { i128(riders.round()) }
