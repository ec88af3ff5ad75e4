import ./samples { service }

fn sample() -> List<Service> { [service("xxxxx", 5), service("xx..x", 2)] }

test "a stop is added, dropped or traded" {
  expect Move.toggle(1, 2).applied_to(sample()) == [service("xxxxx", 5), service("xxx.x", 2)]
  expect Move.toggle(1, 1).applied_to(sample()) == [service("xxxxx", 5), service("x...x", 2)]
  expect Move.trade(1, 1, 3).applied_to(sample()) == [service("xxxxx", 5), service("x..xx", 2)]
  expect Move.trade(1, 2, 3).applied_to(sample()) is none
}

test "a service can give only the buses that it has" {
  expect Move.give(1, 0, 2).applied_to(sample()) == [service("xxxxx", 7), service("xx..x", 0)]
  expect Move.give(1, 0, 4).applied_to(sample()) is none
}

test "services with the same stops are merged, and one with no buses loses its pattern" {
  expect tidied([service("xxxx", 1), service("xxxx", 2), service("x..x", 4), service("x..x", 8)])
    == [service("xxxx", 3), service("xxxx", 0), service("x..x", 12), service("xxxx", 0)]
  expect tidied([service("xxxx", 1), service("x..x", 0), service("x..x", 4)])
    == [service("xxxx", 1), service("xxxx", 0), service("x..x", 4)]
}

test "moves keep the fleet, the local's stops and the terminals" (picks: List<u8>) {
  skippable = skippable_stations(5, [])
  moves = simple_moves(3, skippable, 9) + trades(3, skippable)
  var services = sample() + [service("x.x.x", 2)]
  for pick in picks {
    services = moves[pick % moves.size].applied_to(services) else continue
    for form in [services, tidied(services)] {
      expect form.sum(one => Int(one.buses)) == 9
      expect form[0].stops.all(stops => stops)
      expect form.all(one => one.stops[0] and one.stops[4])
    }
  }
}

// Four stations allow three expresses. With five buses, the local runs alone in one plan, with one
// express in 3 * 4, and with two in 3 * 6.
test "every plan is listed once, unless there are too many" {
  plans = every_plan(3, 4, [1, 2], 5, 31) else panic("there are 31")
  expect plans.size == 31
  expect Set.of(plans.map(services => services.sorted_by(one => one.stops))).size == 31
  expect plans.all(services => tidied(services) == services)
  expect plans.all(services => services.sum(one => Int(one.buses)) == 5)
  expect every_plan(3, 4, [1, 2], 5, 30) is none
  expect every_plan(2, 100, skippable_stations(100, []), 5, 31) is none
  expect every_plan(2, 3, [1], Buses.max_value(), 31) is none
}

// Five stations allow seven expresses. With three buses, the local runs alone in one plan, with one
// express in 7 * 2, and with two in 21. Only one set of three can do without it.
test "a plan with no local is listed only if it leaves every trip possible" {
  plans = every_plan(4, 5, [1, 2, 3], 3, 37) else panic("there are 37")
  expect plans.size == 37
  expect plans.filter(services => services[0].buses == 0)
    == [[service("xxxxx", 0), service("xxx.x", 1), service("xx.xx", 1), service("x.xxx", 1)]]
}

test "a required stop is added to every service, and no move or listed plan drops it" {
  services = with_stops(sample() + [service("x...x", 0)], [2, 4])
  expect services == [service("xxxxx", 5), service("xxx.x", 2), service("x.x.x", 0)]

  skippable = skippable_stations(5, [4, 2, 2])
  expect skippable == [1, 3]

  moves = simple_moves(3, skippable, 7) + trades(3, skippable)
  listed = every_plan(3, 5, skippable, 5, 31) else panic("there are as many as on four stations")
  expect listed.size == 31
  for plan in listed + moves.filter_map(move => move.applied_to(services)) {
    expect plan.all(one => one.stops[2])
  }
}
