// The calls to the planners' old module, legacy/express_plan.py. old_module.py answers the port.
import big { Nat }
import ./corridor { Seconds, Trips }
import ./fraction { Denominator, Fraction }
import ./plan { Buses, Service }

pub type Milliseconds = Int where it >= 0

// The average wait plus the average ride, as `times[from][to]`.
pub type Times = List<List<Milliseconds>>

// How much longer each journey gets, as `changes[from][to]`, which is negative for a gain. These
// are exact milliseconds rounded up, so a loss is never understated, and a gain is never
// overstated.
pub type Changes = List<List<Int>>

pub data Road { running: List<Seconds>, dwell: Seconds, layover: Seconds }

// What the planner tells the old rule about an express.
pub data Express { stop_count: Size, buses: Buses }

pub Express is Shown {
  fn text(self) -> Text { "{@stop_count}:{@buses}" }
}

pub Express is FromText {
  misfit = "must be two whole numbers, such as 7:30"

  fn read(text: Str) -> Express? {
    (stops, some(buses)) = text.cut(':') else return none
    Express { stop_count: try Size.of(try stops.to_int()), buses: try Buses.of(try buses.to_int()) }
  }
}

// One service's buses an hour each way, and its riders an hour between each station and the next.
// The riders are counted in the `parts` of their plan.
pub data ExactServiceLoads { buses: Fraction, outbound: List<Nat>, inbound: List<Nat> }

// A whole plan's loads, before a LoadTable rounds them. Services share riders, so to stay exact,
// loads are counted in parts, and `parts` of them make one rider.
pub data ExactPlanLoads { parts: Denominator, services: List<ExactServiceLoads> }

pub port OldModule {
  busiest_stations_plan(trips: Trips, fleet: Buses, expresses: [Express]) readonly -> List<Service>
  journey_times(road: Road, services: [Service]) readonly -> Times
  journey_changes(road: Road, before: [Service], after: [Service]) readonly -> Changes
  segment_loads(road: Road, trips: Trips, services: [Service]) readonly -> ExactPlanLoads
}
