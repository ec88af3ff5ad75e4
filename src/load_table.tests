import ./samples { four_stations, plan_of, service, trips_of }

// The local comes 18 times an hour. The express comes 36, and takes every trip between the
// terminals.
test "the fullest bus may be on any service, in either direction" {
  (from, to, fullest) = each((0, 3, 100), (3, 0, 100), (2, 3, 200), (1, 0, 200))
  plan = plan_of([service("xxxx", 5), service("xx.x", 0), service("x..x", 8)])
  figures = LoadTable.of(four_stations(trips_of(4, [(from, to, 3600), (1, 2, 180)])), plan)
  expect figures.fullest() == fullest
  expect figures.overfill(fullest - 1) == 1
  expect figures.overfill(fullest) == 0 and figures.overfill(fullest + 1) == 0
}

// Each bus comes 3.6 times an hour, so 189 riders are exactly 10.5 a bus on five buses.
test "the buses needed go by the exact riders, and are 0 only for nobody" {
  (riders, needed) = each((0, 0), (1, 1), (188, 5), (189, 6))
  figures =
    LoadTable.of(four_stations(trips_of(4, [(2, 1, riders)])), plan_of([service("xxxx", 200)]))
  expect figures.fullest() == 0 and figures.columns[0].buses_needed(10) == needed
}
