import ./samples { four_stations, plan_of, service, trips_of }

// The local comes 18 times an hour. The express comes 36, and takes every trip between the
// terminals.
test "the fullest bus may be on any service, in either direction" {
  (from, to, fullest) = each((0, 3, 100), (3, 0, 100), (2, 3, 200), (1, 0, 200))
  plan = plan_of([service("xxxx", 5), service("xx.x", 0), service("x..x", 8)])
  figures = LoadTable.of(four_stations(trips_of(4, [(from, to, 3600), (1, 2, 180)])), plan)
  expect figures.fullest() == fullest
  expect figures.overfill(fullest - 1) == 1
  expect figures.overfill(fullest) == 0 and figures.overfill(fullest + 1) == 0
}
