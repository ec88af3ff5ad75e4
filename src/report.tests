import ./estimate { Estimate }
import ./samples { four_stations, plan_of, service, trips_of }

// The local comes 18 times an hour and express 2 comes 9, so they share the trips between the
// terminals two to one. No two of the local's rows are alike.
test "each load is printed on its own segment, in its own direction, under its own service" {
  trips = trips_of(4, [(0, 3, 540), (3, 0, 270), (0, 1, 18), (1, 2, 36), (2, 0, 54), (1, 0, 72)])
  plan = plan_of([service("xxxx", 5), service("xx.x", 0), service("x..x", 2)])
  expect loads(:old_plan, LoadTable.of(four_stations(trips), plan), ["A", "B", "C", "D"], none)
    == """
      Old plan's segment loads, in riders an hour
      Segment  local  per bus  express 2  per bus
      A > B      378       21        180       20
      B > C      396       22        180       20
      C > D      360       20        180       20
      D > C      180       10         90       10
      C > B      234       13         90       10
      B > A      306       17         90       10

      """
}

test "journeys are listed with the largest change first" {
  listed = [
    Journey { from: 0, to: 1, riders: 1, before: 90_000, after: 89_990 },
    Journey { from: 1, to: 0, riders: 0, before: 90_000, after: 30_050 },
  ]

  expect journey_table("gain", listed, ["A", "B"]) == """
    Journeys that gain, in seconds (1 rider an hour)
    From  To  Riders   Old   New  Change
    B     A        0  90.0  30.1   -60.0
    A     B        1  90.0  90.0    -0.0

    """
}

expect journey_table("lose", [], ["A", "B"]) == "No journeys lose.\n"

test "with no riders, a plan that's adopted for its stops saves nothing" {
  corridor = four_stations(trips_of(4, []))
  baseline = plan_of([service("xxxx", 5), service("x..x", 2)])
  var choice = Choice.new(corridor, baseline, 600, required: [1])
  _ = choice.consider(Estimate.of(corridor, plan_of([service("xxxx", 5), service("xx.x", 2)])))
  expect what_new_plan_saves(choice) == """
    A new plan is adopted. It saves an hour's riders 0.0 hours (0.0%).
    They spend 0.0 hours waiting and riding, against 0.0 before.

    """
}
