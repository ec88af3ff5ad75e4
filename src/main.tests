// These tests run the real main, and the real Python, on a simulated machine. Those that spell out
// a whole report are in whole_reports/.
import server/scenarios { CommandResult, run_command }
import ./old_module { OldModule, ExactPlanLoads }
import ./samples { nat }

// The text of a planner's two files.
pub data Sample { stations: Text, trips: Text }

// Runs the scene on a machine that has the command, stations.csv and trips.csv.
fn with_files(sample: Sample, scene: fn()) {
  scenarios.run(
    main,
    autostart: false,
    files: [("stations.csv", sample.stations), ("trips.csv", sample.trips)],
    scene,
  )
}

fn run_with(options: Str) -> CommandResult { run_command("stations.csv trips.csv {options}") }

pub fn expect_report(sample: Sample, options: Str, stdout: Str) {
  with_files(sample, () => { expect run_with(options) == CommandResult { stdout } })
}

fn refusal(message: Str) -> CommandResult {
  CommandResult { exit_code: 2, stderr: "express-stops: {message}\n" }
}

pub const through_riders = Sample {
  stations: "station,seconds\nHéroes,\nVirrey,100\nPrado,100\nAlcalá,100\n",
  trips: "from,to,trips\nHéroes,Alcalá,900\nAlcalá,Héroes,300\nVirrey,Prado,36\n",
}

// With these, a local's round trip there takes 1,000 s, and a nonstop bus's takes 800 s.
pub const round_times = "--dwell 50 --layover 100"

// Which plan is adopted

// Moving a bus to the express costs the local's riders just what it saves the express's in the
// first case, and 0.35 s more in the second. With each time rounded to a millisecond, both seem to
// save.
test "a plan that only saves time after rounding isn't adopted" with scenarios {
  (local, express, short_trips, long_trips) = each((2, 11, 10, 825), (3, 19, 20, 1583))
  trips = "from,to,trips\nVirrey,Prado,{short_trips}\nHéroes,Alcalá,{long_trips}\n"
  with_files(Sample { ..through_riders, trips }, () => {
    outcome = run_with("{round_times} --fleet {local + express} --express 2:{express} --limit 600")
    expect outcome.stdout.starts_with("The old plan stays")
  })
}

// The local's wait is 648 s divided by its buses. From 37 buses to 35, it grows by 1.0008 s.
test "a plan that's only within the limit after rounding gives way to one that is" with scenarios {
  sample = Sample {
    stations: "station,seconds\nA,\nB,118\nC,116\nD,144\n",
    trips: "from,to,trips\nA,D,900\n",
  }

  with_files(sample, () => {
    printed = run_with("--fleet 47 --express 2:10 --limit 1").stdout
    expect printed.lines().any(line => line.words().list() == ["Buses", "37", "10", "36", "11"])
  })
}

test "a withdrawn express has no stops and no loads" with scenarios {
  with_files(Sample { ..through_riders, trips: "from,to,trips\nVirrey,Prado,36\n" }, () => {
    printed = run_with("{round_times} --fleet 10 --express 2:5 --limit 600").stdout
    expect printed.contains("\nBuses           5              5         10              0\n")
    expect printed.contains("\nHéroes       stop           stop       stop              -\n")
    expect printed.contains("\nSegment          local  per bus\n")
  })
}

// There are too many plans to try them all, and no one move from the old plan helps, so only a
// restart finds the better plan.
test "--restarts decides whether the search looks past the nearest plans" with scenarios {
  rows = List.filled_by(15, at => "S{at + 1},100\n").join("")
  sample = Sample {
    stations: "station,seconds\nS0,\n{rows}",
    trips: "from,to,trips\nS0,S15,30\nS14,S15,900\n",
  }

  with_files(sample, () => {
    options = "{round_times} --fleet 10 --express 2:0 --limit 60"
    expect run_with("{options} --restarts 0").stdout.starts_with("The old plan stays")
    for restarts in ["--restarts 20", ""] {
      printed = run_with("{options} {restarts}").stdout
      expect printed.contains("\nBuses         10              0          8              2\n")
    }
  })
}

test "an old plan that skips a required stop stays if stopping costs time" with scenarios {
  with_files(through_riders, () => {
    outcome = run_with("{round_times} --fleet 13 --express 2:11 --limit 600 --stop Prado")
    expect outcome.exit_code == 0
    expect outcome.stdout.lines()[..4] == [
      "The old plan stays: no better plan was found that makes the required stops.",
      "An hour's riders spend 115.6 hours waiting and riding.",
      "Required stops: Prado (skipped in the old plan).",
      "",
    ]
  })
}

// The help

test "the defaults are the README's" with scenarios {
  with_files(through_riders, () => {
    help = run_command("--help").stdout.lines()
    for (option, value) in [("--dwell", 45), ("--layover", 180), ("--restarts", 100)] {
      expect help.any(line => line.contains(option) and line.ends_with("({value} by default)"))
    }
  })
}

test "the help shows the capacity, and what it leaves out" with scenarios {
  with_files(through_riders, () => {
    help = run_command("--help").stdout
    expect help.contains("--capacity RIDERS") and help.contains("waiting for a bus with room")
  })
}

test "the help shows --stop" with scenarios {
  with_files(through_riders, () => {
    help = run_command("--help").stdout.lines()
    expect help.any(line => line.contains("--stop STATION") and line.contains("can be repeated"))
  })
}

// Options that are refused

test "a missing or malformed option is refused" with scenarios {
  with_files(through_riders, () => {
    for (options, name) in [
      ("--express 2:4 --limit 0", "--fleet"),
      ("--fleet 9 --limit 0", "--express"),
      ("--fleet 9 --express 2 --limit 0", "--express"),
      ("--fleet 9 --express 2:-4 --limit 0", "--express"),
      ("--fleet 9 --express 2:4", "--limit"),
      ("--fleet 9 --express 2:4 --limit -1", "--limit"),
    ] {
      outcome = run_with("{round_times} {options}")
      expect outcome.exit_code == 2 and outcome.stdout == "" and outcome.stderr.contains(name)
    }
  })
}

test "expresses that don't fit the fleet or the corridor are refused" with scenarios {
  with_files(through_riders, () => {
    expect run_with("{round_times} --fleet 9 --express 2:4 --express 3:5 --limit 0")
      == refusal("the expresses leave no bus for the local (see --help)")
    for stops in [1, 5] {
      expect run_with("{round_times} --fleet 9 --express {stops}:4 --limit 0")
        == refusal("--express {stops}:4: an express has from 2 to 4 stops, with the terminals")
    }
  })
}

test "old expresses that take the whole fleet are refused, wherever they're given" with scenarios {
  sample = Sample {
    stations: "station,seconds\nPortal Norte,\nToberín,120\nPrado,90\nHéroes,150\n",
    trips: """
      from,to,trips
      Portal Norte,Toberín,40
      Portal Norte,Héroes,1500
      Héroes,Portal Norte,400

      """,
  }

  with_files(sample, () => {
    expect run_with("--fleet 14 --express 2:8 --limit 20 --express 3:6")
      == refusal("the expresses leave no bus for the local (see --help)")
  })
}

test "a capacity is a whole number from 1 up" with scenarios {
  with_files(through_riders, () => {
    options = "{round_times} --fleet 9 --express 2:4 --limit 0 --capacity"
    expect run_with("{options} 1").exit_code == 0
    for capacity in ["0", "-1", "1.5", "many", ""] {
      outcome = run_with("{options}={capacity}")
      expect outcome.exit_code == 2
        and outcome.stdout == ""
        and outcome.stderr.contains("--capacity")
    }
  })
}

test "a stop that isn't a station is refused by name" with scenarios {
  with_files(through_riders, () => {
    for name in ["Alcala", "prado", "Prado,Virrey", ""] {
      expect run_with("{round_times} --fleet 9 --express 2:4 --limit 0 --stop Prado --stop={name}")
        == refusal("--stop: there is no station named \"{name}\"")
    }
  })
}

// Files that are refused

test "a missing file is refused by name" with scenarios {
  with_files(through_riders, () => {
    expect run_command("stations.csv lost.csv --fleet 9 --express 2:4 --limit 0")
      == refusal("lost.csv: no such file or folder")
  })
}

test "each mistake in the stations file is explained, with the file's name" with scenarios {
  (rows, message) = each(
    ("A,\n", "line 2: a corridor needs at least two stations"),
    ("A,\n,5\n", "line 3: the station has no name"),
    ("Prado,\nPrado,5\n", "line 3: Prado is listed twice"),
    ("A,5\n", "line 2: no station comes before the first, so its seconds must be empty or 0"),
    ("A,\nB,0\n", "line 3: the seconds from the station before must be at least 1"),
  )

  with_files(Sample { ..through_riders, stations: "station,seconds\n{rows}" }, () => {
    expect run_with("{round_times} --fleet 9 --express 2:4 --limit 0")
      == refusal("stations.csv: {message}")
  })
}

test "each mistake in the trips file is explained, with the file's name" with scenarios {
  (rows, message) = each(
    ("Prado,Suba,1\n", "line 2: there is no station named \"Suba\""),
    (
      "Prado,Virrey,1\nPrado,Virrey,2\n",
      "line 3: trips from this station to that one are already counted",
    ),
    ("Prado,Prado,1\n", "line 2: a trip can't end at the station where it starts"),
    ("", "line 1: the file has no trip counts"),
  )

  with_files(Sample { ..through_riders, trips: "from,to,trips\n{rows}" }, () => {
    expect run_with("{round_times} --fleet 9 --express 2:4 --limit 0")
      == refusal("trips.csv: {message}")
  })
}

test "a pair that's counted twice is refused, even with other rows between" with scenarios {
  sample = Sample {
    stations: "station,seconds\nPortal Norte,\nToberín,120\nPrado,90\nHéroes,150\n",
    trips: """
      from,to,trips
      Portal Norte,Toberín,40
      Portal Norte,Héroes,1500
      Héroes,Portal Norte,400
      Portal Norte,Héroes,200

      """,
  }

  with_files(sample, () => {
    expect run_with("--fleet 14 --express 2:8 --limit 20")
      == refusal("trips.csv: line 5: trips from this station to that one are already counted")
  })
}

test "ditto marks are refused, and don't hide the rows between them" with scenarios {
  plain = Sample {
    stations: "station,seconds\nA,\nB,60\nC,60\n",
    trips: "from,to,trips\nA,B,10\nA,E,100\n",
  }

  stations = "station,seconds,note\nA,,portal\nB,60,timed\nC,60,\"\nD,60,\"\nE,60,guessed\n"
  trips = "from,to,trips,note\nA,B,10,counted\nA,C,10,\"\nB,C,5000,\"\n"
  (sample, place) = each(
    (Sample { ..plain, trips }, "trips.csv: line 3"),
    (Sample { ..plain, stations }, "stations.csv: line 4"),
  )

  with_files(sample, () => {
    expect run_with("--fleet 4 --express 2:0 --limit 60 --capacity 80")
      == refusal("{place}: a quoted cell has to end on the line where it starts")
  })
}

// Answers from the old module that are refused

test "a wrong answer from the old module ends the run with no report" with scenarios {
  with_files(through_riders, () => {
    OldModule.journey_times.answer_next([])
    expect run_with("{round_times} --fleet 9 --express 2:4 --limit 0") == CommandResult {
      exit_code: 1,
      stderr: "express-stops: the old module didn't give one time for each journey\n",
    }
  })
}

test "wrong loads end the run with no report, though the plan is chosen" with scenarios {
  with_files(through_riders, () => {
    OldModule.segment_loads.answer_next(ExactPlanLoads { parts: nat(1), services: [] })
    expect run_with("{round_times} --fleet 9 --express 2:4 --limit 0") == CommandResult {
      exit_code: 1,
      stderr: "express-stops: the old module's loads don't add up to the trips\n",
    }
  })
}
