// The small changes that the search makes to a plan's services. The local's stops never change, and
// an express's change only at the `skippable` stations.
import ./plan { Buses, Plan, Service }

pub type Move =
  | toggle(express: Size, station: Size)  // add a stop, or drop it
  // stop at one of two stations in place of the other
  | trade(express: Size, one: Size, other: Size)
  | give(from: Size, to: Size, count: Buses)  // move buses between services

// Returns the stations that an express may skip: all but the terminals and the required stops.
pub fn skippable_stations(station_count: Size, required: [Size]) -> List<Size> {
  var stations = List<Size>()
  for station in 1..station_count - 1 {
    if not required.has(station) { stations.push(station) }
  }

  stations
}

// Adds these stops to every service, even one with no buses, since it may be given some later.
pub fn with_stops(take services: List<Service>, stations: [Size]) -> List<Service> {
  for edit service in services {
    for station in stations { service.stops[station] = true }
  }

  services
}

// Returns each way to add a stop, to drop one or to move buses. Buses move in powers of two, so
// that a large fleet is shared out in a few steps.
pub fn simple_moves(service_count: Size, skippable: [Size], fleet: Buses) -> List<Move> {
  var moves = List<Move>()
  for express in 1..service_count {
    for station in skippable { moves.push(:toggle(express, station)) }
  }

  for from in 0..service_count {
    for to in 0..service_count {
      var count = 1
      while from != to and count <= fleet {
        moves.push(:give(from, to, Buses(count)))
        count *= 2
      }
    }
  }

  moves
}

pub fn trades(service_count: Size, skippable: [Size]) -> List<Move> {
  var moves = List<Move>()
  for express in 1..service_count {
    for at, one in skippable {
      for other in skippable[at + 1..] { moves.push(:trade(express, one, other)) }
    }
  }

  moves
}

// Returns the services after this move, or none if it doesn't apply to them.
pub fn Move.applied_to(self, take services: List<Service>) -> List<Service>? {
  match self {
    :toggle(express, station) => {
      edit stops = services[express].stops
      stops[station] = not stops[station]
    }
    :trade(express, one, other) => {
      edit stops = services[express].stops
      if stops[one] == stops[other] { return none }
      stops.swap(one, other)
    }
    :give(from, to, count) => {
      if services[from].buses < count { return none }
      services[from].buses -= count
      services[to].buses += count
    }
  }

  services
}

// Returns the same buses in a standard form. Services with the same stops become the first of them,
// so an express that stops everywhere is reported as more local buses. A service with no buses gets
// the local's stops, so plans that riders can't tell apart are estimated just once.
pub fn tidied(take services: List<Service>) -> List<Service> {
  for later in 1..services.size {
    first = services.find_where(service => service.stops == services[later].stops)
      else panic("a service has its own stops")
    buses = replace(edit services[later].buses, 0)
    services[first].buses += buses
    if services[later].buses == 0 { services[later].stops = copy services[0].stops }
  }

  services
}

// Returns every way to share the fleet between the local and expresses with different stops that
// leaves each trip possible, or none if there are more than `most`. The expresses come in just one
// of their orders.
pub fn every_plan(
  service_count: Size,
  station_count: Size,
  skippable: [Size],
  fleet: Buses,
  most: Size,
) -> List<List<Service>>? {
  patterns = try every_pattern(station_count, skippable, most)
  idle = Service { stops: List.filled(station_count, true), buses: 0 }
  var plans: List<List<Service>> = [[Service { ..idle, buses: fleet }]]
  for express in 1..service_count {
    var longer = plans.map(services => services + [idle])
    for services in plans {
      previous = services[express - 1]

      // It takes three expresses to carry every trip without the local.
      spare = Int(services[0].buses) - if express < 3 { 1 } else { 0 }
      if previous.buses == 0 or spare == 0 { continue }
      for stops in patterns.filter(stops => stops < previous.stops) {
        for buses in 1..=Buses(spare) {
          var next = services + [Service { stops, buses }]
          next[0].buses -= buses
          if next[0].buses == 0 and Plan.checked(next, station_count, fleet) is none { continue }
          if longer.size >= most { return none }
          longer.push(next)
        }
      }
    }

    plans = longer
  }

  plans
}

// Returns every choice of stops, or none if there are more than `most`.
fn every_pattern(station_count: Size, skippable: [Size], most: Size) -> List<List<Bool>>? {
  var patterns: List<List<Bool>> = [List.filled(station_count, true)]
  for station in skippable {
    patterns = patterns.flat_map(stops => {
      var skipping = copy stops
      skipping[station] = false
      [skipping, stops]
    })

    if patterns.size > most { return none }
  }

  patterns
}
