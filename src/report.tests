test "journeys are listed with the largest change first" {
  listed = [
    Journey { from: 0, to: 1, riders: 1, before: 90_000, after: 89_990 },
    Journey { from: 1, to: 0, riders: 0, before: 90_000, after: 30_050 },
  ]

  expect journey_table("gain", listed, ["A", "B"]) == """
    Journeys that gain, in seconds (1 rider an hour)
    From  To  Riders   Old   New  Change
    B     A        0  90.0  30.1   -60.0
    A     B        1  90.0  90.0    -0.0

    """
}

expect journey_table("lose", [], ["A", "B"]) == "No journeys lose.\n"
