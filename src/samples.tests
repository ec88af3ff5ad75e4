// Helpers that the tests share.
import ./plan { Buses, Plan, Service }

// In a pattern such as "x.x", an x is a stop.
pub fn service(pattern: Str, buses: Buses) -> Service {
  Service { stops: pattern.bytes.map(mark => mark == 'x'), buses }
}

pub fn plan_of(services: [Service]) -> Plan {
  fleet = Buses(services.sum(one => Int(one.buses)))
  Plan.checked(services, services[0].stops.size, fleet) else panic("the sample isn't a plan")
}
