import ./samples { service }

fn is_plan(services: [Service], fleet: Buses) -> Bool {
  Plan.checked(services, 4, fleet) is not none
}

test "the buses have to add up exactly to the fleet" {
  fleet = each(u32(4), 5, 6)
  expect is_plan([service("xxxx", 3), service("x..x", 2)], fleet) == (fleet == 5)
}

test "an express may have no buses" { expect is_plan([service("xxxx", 5), service("x..x", 0)], 5) }

test "a stop on a service with no buses connects nothing" {
  expect not is_plan([service("xxxx", 0), service("xx.x", 5)], 5)
}

test "serving every station isn't enough, since one bus has to stop at both ends of a trip" {
  expect not is_plan([service("xxxx", 0), service("xx.x", 2), service("x.xx", 3)], 5)
}

test "the local has to stop everywhere, even if an express does" {
  expect not is_plan([service("xx.x", 2), service("xxxx", 3)], 5)
}

test "the local may have no buses if the expresses carry every trip" {
  expresses = ["xxx.x", "xx.xx", "x.xxx"].map(pattern => service(pattern, 1))
  expect Plan.checked([service("xxxxx", 0)] + expresses, 5, 3) is not none
}

test "a service has to run from terminal to terminal" {
  pattern = each(".xxx", "xxx.", "xxx", "xxxxx", "")
  expect not is_plan([service("xxxx", 3), service(pattern, 2)], 5)
}

test "there is no plan without a service" { expect not is_plan([], 0) }

test "a station is skipped if any express that has buses passes it" {
  services = [service("xxxx", 1), service("x..x", 0), service("xxxx", 1), service("xx.x", 1)]
  plan = Plan.checked(services, 4, 3) else panic("it's a plan")
  expect List.filled_by(4, station => plan.skips(station)) == [false, false, true, false]
  expect plan.skips_any([1, 2]) and not plan.skips_any([0, 1]) and not plan.skips_any([])
}
