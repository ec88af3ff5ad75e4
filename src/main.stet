// express-stops STATIONS TRIPS --fleet BUSES --express STOPS:BUSES --limit SECONDS
import cli
import io
import system
import ./choice { Choice }
import ./corridor { Corridor, Seconds, find_station, parse_stations, parse_trips }
import ./estimate { Comparison, Estimate, has_expresses, is_road_of, old_plan, segment_loads }
import ./load_table { Capacity }
import ./old_module { Express, OldModule }
import ./plan { Buses }
import ./report
import ./search

// Whoever calls the old module, it's only ever asked about what the planner gave.
claim before OldModule.busiest_stations_plan(trips, fleet, expresses) {
  last read_corridor(options) returned corridor
    and trips == corridor.trips
    and fleet == options.fleet
    and expresses == options.expresses
}

claim before OldModule.journey_times(road, _) {
  last read_corridor returned corridor and is_road_of(road, corridor)
}

claim before OldModule.journey_changes(road, _, _) {
  last read_corridor returned corridor and is_road_of(road, corridor)
}

claim before OldModule.segment_loads(road, trips, _) {
  last read_corridor returned corridor and is_road_of(road, corridor) and trips == corridor.trips
}

// Loads are slow to work out. With no capacity, they're only asked for once the plan is chosen.
claim before OldModule.segment_loads(_, _, services) {
  (last read_corridor(options) returned _ and options.capacity is not none)
    or (last choose returned choice
      and (services == choice.baseline.plan.services or services == choice.adopted.plan.services))
}

// Its answers only come in through the functions that check them.
claim never uses OldModule except [old_plan, Estimate.of, Comparison.of, segment_loads]

// The plan is chosen for the command line's options, and the corridor that they name.
claim before read_corridor(options) {
  any cli.read<Options>(_, _, _, _, _) returned given { given == options }
}

claim before choose(corridor, options, _) {
  last read_corridor(given) returned as_read and corridor == as_read and options == given
}

// Chooses where a corridor's express buses stop, and how to share its fleet, by riders' total time.
data Options {
  stations: cli.File,    // a CSV file with the columns station and seconds, in order
  trips: cli.File,       // a CSV file with the columns from, to and trips (an hour)
  fleet: Buses,          // the buses of all services together
  expresses: Expresses,  // an express of the old plan, such as 7:30
  limit: Seconds,        // the most that any journey may get longer
  // the most that one bus holds; times don't count waiting for a bus with room
  capacity: Capacity?,
  stops: List<Text>,       // a station where every express of a new plan has to stop
  dwell: Seconds = 45,     // what a stop on the way adds to a ride
  layover: Seconds = 180,  // how long a bus stands at each terminal
  restarts: u32 = 100,     // how many times to shake the best plan and search again
}
  where expresses.sum(express => Int(express.buses)) < fleet,
    "the expresses leave no bus for the local"

type Expresses = List<Express> where not it.is_empty()

Options is cli.Cli {
  stations as "STATIONS",
  trips as "TRIPS",
  fleet as "--fleet BUSES",
  expresses as "--express STOPS:BUSES",
  limit as "--limit SECONDS",
  capacity as "--capacity RIDERS",
  stops as "--stop STATION",
  dwell as "--dwell SECONDS",
  layover as "--layover SECONDS"
}

type Failure { exit_code: u8, message: Text }

fn bad_input(message: Str) -> Failure { Failure { exit_code: 2, message } }

fn read_text(file: cli.File) -> Text {
  io.read_text(file.path()) catch e { fail bad_input(e.unquoted()) }
}

fn read_corridor(options: Options) -> Corridor {
  claim if succeeds {
    result.dwell == options.dwell
      and result.layover == options.layover
      and last parse_stations returned stations
      and result.stations == stations
      and last parse_trips returned trips
      and result.trips == trips
  }

  // Each file is the one that was named for it, and the trips are between those stations.
  claim before parse_stations(text) { is_text_of(options.stations, text) }
  claim before parse_trips(text, names) {
    is_text_of(options.trips, text)
      and last parse_stations returned stations
      and names == stations.names
  }

  stations_text = read_text(options.stations)
  trips_text = read_text(options.trips)
  stations = parse_stations(stations_text) catch e {
    fail bad_input("{options.stations.text()}: {e}")
  }

  trips = parse_trips(trips_text, stations.names) catch e {
    fail bad_input("{options.trips.text()}: {e}")
  }

  Corridor { stations, trips, dwell: options.dwell, layover: options.layover }
}

spec fn is_text_of(file: cli.File, text: Str) -> Bool {
  any read_text(named) returned contents { named == file and contents == text }
}

fn check_stop_counts(expresses: [Express], station_count: Size) {
  for express in expresses {
    if not (2 <= express.stop_count <= station_count) {
      fail bad_input(
        "--express {express}: an express has from 2 to {station_count} stops, with the terminals"
      )
    }
  }
}

fn find_stops(wanted: [Text], names: [Text]) -> List<Size> {
  claim succeeds == every name in wanted { find_station(names, name) is not none }
  claim if succeeds {
    result.size == wanted.size
      and every at, name in wanted { find_station(names, name) == result[at] }
  }

  var stations = List<Size>()
  for name in wanted {
    station =
      find_station(names, name) else fail bad_input("--stop: there is no station named \"{name}\"")
    stations.push(station)
  }

  stations
}

fn choose(corridor: Corridor, options: Options, required: [Size]) -> Choice {
  // A Choice keeps its rules for its own fleet, limit, capacity, required stops and old plan, so
  // those must be the planner's.
  claim if succeeds {
    result.corridor == corridor
      and result.limit == options.limit
      and result.capacity() == options.capacity
      and result.required == required
      and result.adopted.plan.fleet == options.fleet
      and last old_plan returned plan
      and result.baseline.plan == plan
  }

  // The old plan has the planner's expresses, and the new one has no more.
  claim if succeeds {
    has_expresses(result.baseline.plan.services, options.expresses)
      and result.adopted.plan.services.size == 1 + options.expresses.size
  }

  claim before search.improve(_, restarts) { restarts == options.restarts }
  claim if succeeds { last search.improve returned improved and result == improved }

  baseline = old_plan(corridor, options.fleet, options.expresses)
  start = Choice.new(corridor, baseline, options.limit, options.capacity, required)
  search.improve(start, options.restarts)
}

fn run(options: Options) {
  // What's printed is the whole report on the plan that was chosen, and nothing else.
  claim before report.render(choice) { last choose returned chosen and choice == chosen }
  claim if succeeds {
    last report.render returned text and io.printed() == text.bytes
  }

  // The required stops are the ones that the planner named, and no others.
  claim before choose(corridor, _, required) {
    last find_stops(wanted, names) returned found
      and wanted == options.stops
      and names == corridor.stations.names
      and required == found
  }

  // In a new plan, no bus passes a station that the planner named without stopping.
  claim before report.render(choice) {
    choice.adopted == choice.baseline or every name in options.stops {
      find_station(choice.corridor.stations.names, name) is some(station)
        and every service in choice.adopted.plan.services {
          service.buses == 0 or service.stops.get(station) == true
        }
    }
  }

  corridor = read_corridor(options)
  check_stop_counts(options.expresses, corridor.size())
  required = find_stops(options.stops, corridor.stations.names)
  text = report.render(choose(corridor, options, required)) catch e {
    fail Failure { exit_code: 1, message: e.message }
  }

  io.with_stdout(add => add(text)) catch e {
    fail Failure { exit_code: 3, message: "the output is incomplete: {e}" }
  }
}

fn main() -> u8 {
  options = cli.read<Options>("express-stops") catch e { return cli.report(e) }
  run(options) catch failure {
    return io.report(failure.exit_code, "express-stops: {system.unquoted_line(failure.message)}")
  }

  0
}
