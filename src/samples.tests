// Helpers that the tests share.
import big { Nat }
import random
import ./corridor { Corridor, Stations, Trips }
import ./fraction { Fraction }
import ./plan { Buses, Plan, Service }

// In a pattern such as "x.x", an x is a stop.
pub fn service(pattern: Str, buses: Buses) -> Service {
  Service { stops: pattern.bytes.map(mark => mark == 'x'), buses }
}

pub fn plan_of(services: [Service]) -> Plan {
  fleet = Buses(services.sum(one => Int(one.buses)))
  Plan.checked(services, services[0].stops.size, fleet) else panic("the sample isn't a plan")
}

// A local's round trip takes 1,000 s here, and a nonstop bus's takes 800 s.
pub fn four_stations(trips: Trips) -> Corridor {
  stations = Stations { names: ["A", "B", "C", "D"], running: [100, 100, 100] }
  Corridor { stations, trips, dwell: 50, layover: 100 }
}

// Returns the table for these (from, to, riders).
pub fn trips_of(station_count: Size, counts: [(Int, Int, Int)]) -> Trips {
  var trips = List.filled(station_count, List.filled(station_count, u32(0)))
  for (from, to, riders) in counts { trips[from][to] = u32(riders) }
  trips
}

// Returns a corridor with a few busy stations among quiet ones.
pub fn random_corridor(seed: u64, size: Size) -> Corridor {
  var rng = random.new(seed)
  names = List.filled_by(size, station => "S{station}")
  running = List.filled_by(size - 1, _ => u32(rng.between(40, 120)))
  weights = List.filled_by(size, _ => rng.below(4).pow(3))
  var trips = trips_of(size, [])
  for from in 0..size {
    for to in 0..size {
      if from != to {
        trips[from][to] = u32(rng.below(weights[from] * weights[to] + 3))
      }
    }
  }

  Corridor { stations: Stations { names, running }, trips, dwell: 60, layover: 120 }
}

pub fn nat(number: Int) -> Nat { Nat.from_u64(u64(number)) }

pub fn nats(numbers: [Int]) -> List<Nat> { numbers.map(nat) }

pub fn fraction(numerator: Int, denominator: Int = 1) -> Fraction {
  Fraction { numerator: nat(numerator), denominator: nat(denominator) }
}
