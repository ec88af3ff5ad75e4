// These tests run the real main, and the real Python, on a simulated machine. Those that spell out
// a whole report are in whole_reports/.
import server/scenarios { CommandResult, run_command }
import ./old_module { OldModule, PlanLoads }
import ./samples { nat }

// The text of a planner's two files.
pub data Sample { stations: Text, trips: Text }

// Runs the scene on a machine that has the command, stations.csv and trips.csv.
fn with_files(sample: Sample, scene: fn()) {
  scenarios.run(
    main,
    autostart: false,
    files: [("stations.csv", sample.stations), ("trips.csv", sample.trips)],
    scene,
  )
}

fn run_with(options: Str) -> CommandResult { run_command("stations.csv trips.csv {options}") }

pub fn expect_report(sample: Sample, options: Str, stdout: Str) {
  with_files(sample, () => { expect run_with(options) == CommandResult { stdout } })
}

fn refusal(message: Str) -> CommandResult {
  CommandResult { exit_code: 2, stderr: "express-stops: {message}\n" }
}

const through_riders = Sample {
  stations: "station,seconds\nHéroes,\nVirrey,100\nPrado,100\nAlcalá,100\n",
  trips: "from,to,trips\nHéroes,Alcalá,900\nAlcalá,Héroes,300\nVirrey,Prado,36\n",
}

// With these, a local's round trip there takes 1,000 s, and a nonstop bus's takes 800 s.
const round_times = "--dwell 50 --layover 100"

test "the old plan stays if every change would break the limit" with scenarios {
  expect_report(
    through_riders,
    "{round_times} --fleet 13 --express 2:8 --limit 0",
    """
      The old plan stays: no plan was found that saves time within the limit.
      An hour's riders spend 118.7 hours waiting and riding.

      Stopping patterns
              Old local  Old express 1
      Buses           5              8
      Héroes       stop           stop
      Virrey       stop              -
      Prado        stop              -
      Alcalá       stop           stop

      Old plan's segment loads, in riders an hour
      Segment          local  per bus  express 1  per bus
      Héroes > Virrey      0        0        900       25
      Virrey > Prado      36        2        900       25
      Prado > Alcalá       0        0        900       25
      Alcalá > Prado       0        0        300        8
      Prado > Virrey       0        0        300        8
      Virrey > Héroes      0        0        300        8

      """,
  )
}

// With four buses, the local's wait is 125 s, up from 100 s. With nine, the express's is 44.4 s,
// down from 50 s. Taking another bus from the local would cost its riders 67 s in all.
test "a new plan is printed with its loads, and the journeys that gain or lose" with scenarios {
  expect_report(
    through_riders,
    "{round_times} --fleet 13 --express 2:8 --limit 30",
    """
      A new plan is adopted. It saves an hour's riders 1.6 hours (1.4%).
      They spend 117.1 hours waiting and riding, against 118.7 before.

      Stopping patterns
              Old local  Old express 1  New local  New express 1
      Buses           5              8          4              9
      Héroes       stop           stop       stop           stop
      Virrey       stop              -       stop              -
      Prado        stop              -       stop              -
      Alcalá       stop           stop       stop           stop

      Old plan's segment loads, in riders an hour
      Segment          local  per bus  express 1  per bus
      Héroes > Virrey      0        0        900       25
      Virrey > Prado      36        2        900       25
      Prado > Alcalá       0        0        900       25
      Alcalá > Prado       0        0        300        8
      Prado > Virrey       0        0        300        8
      Virrey > Héroes      0        0        300        8

      New plan's segment loads, in riders an hour
      Segment          local  per bus  express 1  per bus
      Héroes > Virrey      0        0        900       22
      Virrey > Prado      36        3        900       22
      Prado > Alcalá       0        0        900       22
      Alcalá > Prado       0        0        300        7
      Prado > Virrey       0        0        300        7
      Virrey > Héroes      0        0        300        7

      Journeys that lose, in seconds (36 riders an hour)
      From    To      Riders    Old    New  Change
      Héroes  Virrey       0  200.0  225.0   +25.0
      Héroes  Prado        0  350.0  375.0   +25.0
      Virrey  Héroes       0  200.0  225.0   +25.0
      Virrey  Prado       36  200.0  225.0   +25.0
      Virrey  Alcalá       0  350.0  375.0   +25.0
      Prado   Héroes       0  350.0  375.0   +25.0
      Prado   Virrey       0  200.0  225.0   +25.0
      Prado   Alcalá       0  200.0  225.0   +25.0
      Alcalá  Virrey       0  350.0  375.0   +25.0
      Alcalá  Prado        0  200.0  225.0   +25.0

      Journeys that gain, in seconds (1,200 riders an hour)
      From    To      Riders    Old    New  Change
      Héroes  Alcalá     900  350.0  344.4    -5.6
      Alcalá  Héroes     300  350.0  344.4    -5.6

      """,
  )
}

// Moving a bus to the express costs the local's riders just what it saves the express's in the
// first case, and 0.35 s more in the second. With each time rounded to a millisecond, both seem to
// save.
test "a plan that only saves time after rounding isn't adopted" with scenarios {
  (local, express, short_trips, long_trips) = each((2, 11, 10, 825), (3, 19, 20, 1583))
  trips = "from,to,trips\nVirrey,Prado,{short_trips}\nHéroes,Alcalá,{long_trips}\n"
  with_files(Sample { ..through_riders, trips }, () => {
    outcome = run_with("{round_times} --fleet {local + express} --express 2:{express} --limit 600")
    expect outcome.stdout.starts_with("The old plan stays")
  })
}

// The local's wait is 648 s divided by its buses. From 37 buses to 35, it grows by 1.0008 s.
test "a plan that's only within the limit after rounding gives way to one that is" with scenarios {
  sample = Sample {
    stations: "station,seconds\nA,\nB,118\nC,116\nD,144\n",
    trips: "from,to,trips\nA,D,900\n",
  }

  with_files(sample, () => {
    printed = run_with("--fleet 47 --express 2:10 --limit 1").stdout
    expect printed.lines().any(line => line.words().list() == ["Buses", "37", "10", "36", "11"])
  })
}

test "a withdrawn express has no stops and no loads" with scenarios {
  with_files(Sample { ..through_riders, trips: "from,to,trips\nVirrey,Prado,36\n" }, () => {
    printed = run_with("{round_times} --fleet 10 --express 2:5 --limit 600").stdout
    expect printed.contains("\nBuses           5              5         10              0\n")
    expect printed.contains("\nHéroes       stop           stop       stop              -\n")
    expect printed.contains("\nSegment          local  per bus\n")
  })
}

// There are too many plans to try them all, and no one move from the old plan helps, so only a
// restart finds the better plan.
test "--restarts decides whether the search looks past the nearest plans" with scenarios {
  rows = List.filled_by(15, at => "S{at + 1},100\n").join("")
  sample = Sample {
    stations: "station,seconds\nS0,\n{rows}",
    trips: "from,to,trips\nS0,S15,30\nS14,S15,900\n",
  }

  with_files(sample, () => {
    options = "{round_times} --fleet 10 --express 2:0 --limit 60"
    expect run_with("{options} --restarts 0").stdout.starts_with("The old plan stays")
    for restarts in ["--restarts 20", ""] {
      printed = run_with("{options} {restarts}").stdout
      expect printed.contains("\nBuses         10              0          8              2\n")
    }
  })
}

test "expresses that don't fit the fleet or the corridor are refused" with scenarios {
  with_files(through_riders, () => {
    expect run_with("{round_times} --fleet 9 --express 2:4 --express 3:5 --limit 0")
      == refusal("the expresses leave no bus for the local (see --help)")
    for stops in [1, 5] {
      expect run_with("{round_times} --fleet 9 --express {stops}:4 --limit 0")
        == refusal("--express {stops}:4: an express has from 2 to 4 stops, with the terminals")
    }
  })
}

test "a missing or malformed option is refused" with scenarios {
  with_files(through_riders, () => {
    for (options, name) in [
      ("--express 2:4 --limit 0", "--fleet"),
      ("--fleet 9 --limit 0", "--express"),
      ("--fleet 9 --express 2 --limit 0", "--express"),
      ("--fleet 9 --express 2:-4 --limit 0", "--express"),
      ("--fleet 9 --express 2:4", "--limit"),
      ("--fleet 9 --express 2:4 --limit -1", "--limit"),
    ] {
      outcome = run_with("{round_times} {options}")
      expect outcome.exit_code == 2 and outcome.stdout == "" and outcome.stderr.contains(name)
    }
  })
}

test "the defaults are the README's" with scenarios {
  with_files(through_riders, () => {
    help = run_command("--help").stdout.lines()
    for (option, value) in [("--dwell", 45), ("--layover", 180), ("--restarts", 100)] {
      expect help.any(line => line.contains(option) and line.ends_with("({value} by default)"))
    }
  })
}

test "a missing file is refused by name" with scenarios {
  with_files(through_riders, () => {
    expect run_command("stations.csv lost.csv --fleet 9 --express 2:4 --limit 0")
      == refusal("lost.csv: no such file or folder")
  })
}

test "each mistake in the stations file is explained, with the file's name" with scenarios {
  (rows, message) = each(
    ("A,\n", "line 2: a corridor needs at least two stations"),
    ("A,\n,5\n", "line 3: the station has no name"),
    ("Prado,\nPrado,5\n", "line 3: Prado is listed twice"),
    ("A,5\n", "line 2: no station comes before the first, so its seconds must be empty or 0"),
    ("A,\nB,0\n", "line 3: the seconds from the station before must be at least 1"),
  )

  with_files(Sample { ..through_riders, stations: "station,seconds\n{rows}" }, () => {
    expect run_with("{round_times} --fleet 9 --express 2:4 --limit 0")
      == refusal("stations.csv: {message}")
  })
}

test "each mistake in the trips file is explained, with the file's name" with scenarios {
  (rows, message) = each(
    ("Prado,Suba,1\n", "line 2: there is no station named \"Suba\""),
    (
      "Prado,Virrey,1\nPrado,Virrey,2\n",
      "line 3: trips from this station to that one are already counted",
    ),
    ("Prado,Prado,1\n", "line 2: a trip can't end at the station where it starts"),
    ("", "line 1: the file has no trip counts"),
  )

  with_files(Sample { ..through_riders, trips: "from,to,trips\n{rows}" }, () => {
    expect run_with("{round_times} --fleet 9 --express 2:4 --limit 0")
      == refusal("trips.csv: {message}")
  })
}

test "a wrong answer from the old module ends the run with no report" with scenarios {
  with_files(through_riders, () => {
    OldModule.journey_times.answer_next([])
    expect run_with("{round_times} --fleet 9 --express 2:4 --limit 0") == CommandResult {
      exit_code: 1,
      stderr: "express-stops: the old module didn't give one time for each journey\n",
    }
  })
}

test "wrong loads end the run with no report, though the plan is chosen" with scenarios {
  with_files(through_riders, () => {
    OldModule.segment_loads.answer_next(PlanLoads { parts: nat(1), services: [] })
    expect run_with("{round_times} --fleet 9 --express 2:4 --limit 0") == CommandResult {
      exit_code: 1,
      stderr: "express-stops: the old module's loads don't add up to the trips\n",
    }
  })
}

test "a capacity is a whole number from 1 up" with scenarios {
  with_files(through_riders, () => {
    options = "{round_times} --fleet 9 --express 2:4 --limit 0 --capacity"
    expect run_with("{options} 1").exit_code == 0
    for capacity in ["0", "-1", "1.5", "many", ""] {
      outcome = run_with("{options}={capacity}")
      expect outcome.exit_code == 2
        and outcome.stdout == ""
        and outcome.stderr.contains("--capacity")
    }
  })
}

test "the help shows the capacity, and what it leaves out" with scenarios {
  with_files(through_riders, () => {
    help = run_command("--help").stdout
    expect help.contains("--capacity RIDERS") and help.contains("waiting for a bus with room")
  })
}

test "the help shows --stop" with scenarios {
  with_files(through_riders, () => {
    help = run_command("--help").stdout.lines()
    expect help.any(line => line.contains("--stop STATION") and line.contains("can be repeated"))
  })
}

test "a stop that isn't a station is refused by name" with scenarios {
  with_files(through_riders, () => {
    for name in ["Alcala", "prado", "Prado,Virrey", ""] {
      expect run_with("{round_times} --fleet 9 --express 2:4 --limit 0 --stop Prado --stop={name}")
        == refusal("--stop: there is no station named \"{name}\"")
    }
  })
}

test "an old plan that skips a required stop stays if stopping costs time" with scenarios {
  with_files(through_riders, () => {
    outcome = run_with("{round_times} --fleet 13 --express 2:11 --limit 600 --stop Prado")
    expect outcome.exit_code == 0
    expect outcome.stdout.lines()[..4] == [
      "The old plan stays: no better plan was found that makes the required stops.",
      "An hour's riders spend 115.6 hours waiting and riding.",
      "Required stops: Prado (skipped in the old plan).",
      "",
    ]
  })
}

test "ditto marks are refused, and don't hide the rows between them" with scenarios {
  plain = Sample {
    stations: "station,seconds\nA,\nB,60\nC,60\n",
    trips: "from,to,trips\nA,B,10\nA,E,100\n",
  }

  stations = "station,seconds,note\nA,,portal\nB,60,timed\nC,60,\"\nD,60,\"\nE,60,guessed\n"
  trips = "from,to,trips,note\nA,B,10,counted\nA,C,10,\"\nB,C,5000,\"\n"
  (sample, place) = each(
    (Sample { ..plain, trips }, "trips.csv: line 3"),
    (Sample { ..plain, stations }, "stations.csv: line 4"),
  )

  with_files(sample, () => {
    expect run_with("--fleet 4 --express 2:0 --limit 60 --capacity 80")
      == refusal("{place}: a quoted cell has to end on the line where it starts")
  })
}

test "quotes that close on their own line hide no row" with scenarios {
  sample = Sample {
    stations: "station,seconds\nA,\nB,60\nC,60\n",
    trips: "from,to,trips,note\r\nA,B,10,\"counted, twice\"\r\n\"A\",C,10,\"\"\"\"\r\nB,C,5000,\"\"\"\"\r\n",
  }

  expect_report(
    sample,
    "--fleet 4 --express 2:0 --limit 60 --capacity 80",
    """
      The old plan stays: no better plan was found for this limit and capacity.
      An hour's riders spend 204.2 hours waiting and riding.
      This plan is overfull: its fullest bus carries 240, and the capacity is 80.

      Stopping patterns
             Old local  Old express 1
      Buses          4              0
      A           stop              -
      B           stop              -
      C           stop              -

      Fullest buses
      Service    Segment  Per bus  Buses  Needed
      Old local  B > C       *240      4      12

      Old plan's segment loads, in riders an hour
      Segment  local  per bus
      A > B       20        1
      B > C     5010     *240
      C > B        0        0
      B > A        0        0

      """,
  )
}

test "a small corridor gets its best plan with no capacity or required stop" with scenarios {
  sample = Sample {
    stations: "station,seconds\nA,\nB,90\nC,90\nD,90\nE,180\nF,90\nG,180\nH,60\n",
    trips: "from,to,trips\nA,B,300\nB,A,600\nC,E,100\nC,F,300\nD,A,50\nE,A,300\nF,G,300\nH,E,50\n",
  }

  expect_report(
    sample,
    "--fleet 35 --express 4:18 --limit 120",
    """
      A new plan is adopted. It saves an hour's riders 16.4 hours (9.5%).
      They spend 157.1 hours waiting and riding, against 173.5 before.

      Stopping patterns
             Old local  Old express 1  New local  New express 1
      Buses         17             18          7             28
      A           stop           stop       stop           stop
      B           stop           stop       stop           stop
      C           stop              -       stop           stop
      D           stop              -       stop              -
      E           stop              -       stop           stop
      F           stop           stop       stop           stop
      G           stop              -       stop           stop
      H           stop           stop       stop           stop

      Old plan's segment loads, in riders an hour
      Segment  local  per bus  express 1  per bus
      A > B      134        5        166        5
      B > C        0        0          0        0
      C > D      400       16          0        0
      D > E      400       16          0        0
      E > F      300       12          0        0
      F > G      300       12          0        0
      G > H        0        0          0        0
      H > G       50        2          0        0
      G > F       50        2          0        0
      F > E       50        2          0        0
      E > D      300       12          0        0
      D > C      350       14          0        0
      C > B      350       14          0        0
      B > A      618       25        332       11

      New plan's segment loads, in riders an hour
      Segment  local  per bus  express 1  per bus
      A > B       58        6        242        6
      B > C        0        0          0        0
      C > D        0        0        400        9
      D > E        0        0        400        9
      E > F        0        0        300        7
      F > G       58        6        242        6
      G > H        0        0          0        0
      H > G       10        1         40        1
      G > F       10        1         40        1
      F > E       10        1         40        1
      E > D        0        0        300        7
      D > C       50        5        300        7
      C > B       50        5        300        7
      B > A      166       16        784       18

      Journeys that lose, in seconds (950 riders an hour)
      From  To  Riders    Old     New  Change
      A     H        0  928.3  1047.3  +119.0
      B     H        0  793.3   912.3  +119.0
      H     A        0  928.3  1047.3  +119.0
      H     B        0  793.3   912.3  +119.0
      A     D        0  432.4   535.7  +103.4
      B     D        0  297.4   400.7  +103.4
      C     D        0  162.4   265.7  +103.4
      D     A       50  432.4   535.7  +103.4
      D     B        0  297.4   400.7  +103.4
      D     C        0  162.4   265.7  +103.4
      D     E        0  252.4   355.7  +103.4
      D     F        0  387.4   490.7  +103.4
      D     G        0  612.4   715.7  +103.4
      D     H        0  717.4   820.7  +103.4
      E     D        0  252.4   355.7  +103.4
      F     D        0  387.4   490.7  +103.4
      G     D        0  612.4   715.7  +103.4
      H     D        0  717.4   820.7  +103.4
      A     F        0  643.3   717.3   +74.0
      B     F        0  508.3   582.3   +74.0
      F     A        0  643.3   717.3   +74.0
      F     B        0  508.3   582.3   +74.0
      F     H        0  292.4   319.1   +26.7
      H     F        0  292.4   319.1   +26.7
      A     B      300  122.3   124.1    +1.8
      B     A      600  122.3   124.1    +1.8

      Journeys that gain, in seconds (1,050 riders an hour)
      From  To  Riders     Old    New  Change
      A     E        0   657.4  582.3   -75.0
      A     G        0  1017.4  942.3   -75.0
      B     E        0   522.4  447.3   -75.0
      B     G        0   882.4  807.3   -75.0
      C     E      100   387.4  312.3   -75.0
      C     F      300   522.4  447.3   -75.0
      C     G        0   747.4  672.3   -75.0
      C     H        0   852.4  777.3   -75.0
      E     A      300   657.4  582.3   -75.0
      E     B        0   522.4  447.3   -75.0
      E     C        0   387.4  312.3   -75.0
      F     C        0   522.4  447.3   -75.0
      G     A        0  1017.4  942.3   -75.0
      G     B        0   882.4  807.3   -75.0
      G     C        0   747.4  672.3   -75.0
      H     C        0   852.4  777.3   -75.0
      A     C        0   297.4  259.1   -38.2
      B     C        0   162.4  124.1   -38.2
      C     A        0   297.4  259.1   -38.2
      C     B        0   162.4  124.1   -38.2
      E     F        0   162.4  124.1   -38.2
      E     G        0   387.4  349.1   -38.2
      E     H        0   492.4  454.1   -38.2
      F     E        0   162.4  124.1   -38.2
      F     G      300   252.4  214.1   -38.2
      G     E        0   387.4  349.1   -38.2
      G     F        0   252.4  214.1   -38.2
      G     H        0   132.4   94.1   -38.2
      H     E       50   492.4  454.1   -38.2
      H     G        0   132.4   94.1   -38.2

      """,
  )
}
