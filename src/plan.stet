// Where each service stops, and how many buses it has. The old rule and the search both propose
// services, and only those that pass the check here become a Plan.

pub type Buses = u32

// `stops` says, for each station, whether the service stops there.
pub data Service { stops: List<Bool>, buses: Buses }

// The first service is the local, and the others are the expresses.
pub type Plan {
  pub readonly services: List<Service>,
  pub readonly station_count: Size,
  pub readonly fleet: Buses,
}
  claim every service in @services { runs_end_to_end(service, @station_count) }
  claim starts_with_local(@services)

  // The buses assigned add up exactly to the fleet.
  claim @services.sum(service => Int(service.buses)) == @fleet

  // Every trip remains possible on at least one service.
  claim connects_all(@services, @station_count)

spec fn runs_end_to_end(service: Service, station_count: Int) -> Bool {
  service.stops.size == station_count
    and service.stops.first() == true
    and service.stops.last() == true
}

spec fn starts_with_local(services: [Service]) -> Bool {
  services.first() is some(local) and every stops_here in local.stops { stops_here }
}

spec fn connects_all(services: [Service], station_count: Int) -> Bool {
  every from in 0..station_count {
    every to in 0..station_count {
      any service in services {
        service.buses >= 1 and service.stops.get(from) == true and service.stops.get(to) == true
      }
    }
  }
}

pub fn Plan.checked(take services: List<Service>, station_count: Size, fleet: Buses) -> Plan? {
  claim if result is some(plan) {
    plan.services == old services and plan.station_count == station_count and plan.fleet == fleet
  }

  // Nothing that keeps the rules is refused.
  claim (result is not none)
    == old ((every service in services { runs_end_to_end(service, station_count) })
      and starts_with_local(services)
      and services.sum(service => Int(service.buses)) == fleet
      and connects_all(services, station_count))

  if not services.all(service => service.spans(station_count)) { return none }
  if services.is_empty() or services[0].stops.has(false) { return none }
  if services.sum(service => Int(service.buses)) != fleet { return none }
  for from in 0..station_count {
    for to in 0..station_count {
      if not services.any(service => service.carries(from, to)) { return none }
    }
  }

  Plan { services, station_count, fleet }
}

// Says whether some bus passes this station without stopping.
pub fn Plan.skips(self, station: Size) -> Bool {
  require station < @station_count
  claim result == not all_stop_at(@services, station)

  @services.any(service => service.buses > 0 and not service.stops[station])
}

pub fn Plan.skips_any(self, stations: [Size]) -> Bool {
  claim result == not makes_stops(self, stations)

  stations.any(station => @skips(station))
}

pub spec fn all_stop_at(services: [Service], station: Int) -> Bool {
  every service in services { service.buses == 0 or service.stops.get(station) == true }
}

pub spec fn makes_stops(plan: Plan, stations: [Size]) -> Bool {
  every station in stations { all_stop_at(plan.services, station) }
}

fn Service.spans(self, station_count: Size) -> Bool {
  @stops.size == station_count and station_count > 0 and @stops[0] and @stops[station_count - 1]
}

fn Service.carries(self, from: Size, to: Size) -> Bool {
  @buses > 0 and @stops[from] and @stops[to]
}
