// How loads are rounded, and how many buses they need.
import server/scenarios
import ../main { Sample, expect_report }

test "a load of exactly a half rounds up, and may then be overfull" with scenarios {
  sample = Sample { stations: "station,seconds\nA,\nB,1920\n", trips: "from,to,trips\nA,B,1800\n" }

  expect_report(
    sample,
    "--fleet 40 --express 2:0 --limit 60 --capacity 52",
    """
      The old plan stays: no better plan was found for this limit and capacity.
      An hour's riders spend 986.3 hours waiting and riding.
      This plan is overfull: its fullest bus carries 53, and the capacity is 52.

      Stopping patterns
             Old local  Old express 1
      Buses         40              0
      A           stop              -
      B           stop              -

      Fullest buses
      Service    Segment  Per bus  Buses  Needed
      Old local  A > B        *53     40      41

      Old plan's segment loads, in riders an hour
      Segment  local  per bus
      A > B     1800      *53
      B > A        0        0

      """,
  )
}

test "services with the same stops round the same half alike" with scenarios {
  sample = Sample {
    stations: "station,seconds\nA,\nB,160\nC,140\n",
    trips: "from,to,trips\nA,B,300\nA,C,600\n",
  }

  expect_report(
    sample,
    "--fleet 21 --express 3:10 --limit 0 --capacity 12",
    """
      The old plan stays: no better plan was found for this limit and capacity.
      An hour's riders spend 77.1 hours waiting and riding.
      This plan is overfull: its fullest bus carries 13, and the capacity is 12.

      Stopping patterns
             Old local  Old express 1
      Buses         11             10
      A           stop           stop
      B           stop           stop
      C           stop           stop

      Fullest buses
      Service        Segment  Per bus  Buses  Needed
      Old local      A > B        *13     11      12
      Old express 1  A > B        *13     10      11

      Old plan's segment loads, in riders an hour
      Segment  local  per bus  express 1  per bus
      A > B      471      *13        429      *13
      B > C      314        8        286        8
      C > B        0        0          0        0
      B > A        0        0          0        0

      """,
  )
}

test "a plan that's over the capacity by exactly a half isn't chosen" with scenarios {
  sample = Sample {
    stations: "station,seconds\nPortal,\nToberín,120\nPrado,60\nHéroes,180\n",
    trips: "from,to,trips\nPortal,Toberín,0\nPortal,Héroes,1200\nToberín,Héroes,900\nHéroes,Portal,1200\n",
  }

  expect_report(
    sample,
    "--fleet 16 --express 2:7 --limit 60 --capacity 52",
    """
      A new plan is adopted. It saves an hour's riders 6.4 hours (1.7%).
      They spend 373.8 hours waiting and riding, against 380.2 before.
      This plan fits: its fullest bus carries 45, and the capacity is 52.

      Stopping patterns
               Old local  Old express 1  New local  New express 1
      Buses            9              7          7              9
      Portal        stop           stop       stop           stop
      Toberín       stop              -       stop              -
      Prado         stop              -       stop              -
      Héroes        stop           stop       stop           stop

      Fullest buses
      Service        Segment           Per bus  Buses  Needed
      Old local      Toberín > Prado        35      9       7
      Old express 1  Portal > Toberín       51      7       7
      New local      Toberín > Prado        45      7       7
      New express 1  Portal > Toberín       40      9       7

      Old plan's segment loads, in riders an hour
      Segment           local  per bus  express 1  per bus
      Portal > Toberín      0        0       1200       51
      Toberín > Prado     900       35       1200       51
      Prado > Héroes      900       35       1200       51
      Héroes > Prado        0        0       1200       51
      Prado > Toberín       0        0       1200       51
      Toberín > Portal      0        0       1200       51

      New plan's segment loads, in riders an hour
      Segment           local  per bus  express 1  per bus
      Portal > Toberín      0        0       1200       40
      Toberín > Prado     900       45       1200       40
      Prado > Héroes      900       45       1200       40
      Héroes > Prado        0        0       1200       40
      Prado > Toberín       0        0       1200       40
      Toberín > Portal      0        0       1200       40

      Journeys that lose, in seconds (900 riders an hour)
      From     To       Riders    Old    New  Change
      Portal   Toberín       0  190.0  210.0   +20.0
      Portal   Prado         0  295.0  315.0   +20.0
      Toberín  Portal        0  190.0  210.0   +20.0
      Toberín  Prado         0  130.0  150.0   +20.0
      Toberín  Héroes      900  355.0  375.0   +20.0
      Prado    Portal        0  295.0  315.0   +20.0
      Prado    Toberín       0  130.0  150.0   +20.0
      Prado    Héroes        0  250.0  270.0   +20.0
      Héroes   Toberín       0  355.0  375.0   +20.0
      Héroes   Prado         0  250.0  270.0   +20.0

      Journeys that gain, in seconds (2,400 riders an hour)
      From    To      Riders    Old    New  Change
      Portal  Héroes    1200  437.1  420.0   -17.1
      Héroes  Portal    1200  437.1  420.0   -17.1

      """,
  )
}

test "Needed counts the riders that rounding leaves out" with scenarios {
  sample = Sample { stations: "station,seconds\nA,\nB,1620\n", trips: "from,to,trips\nA,B,816\n" }

  expect_report(
    sample,
    "--fleet 40 --express 2:0 --limit 60 --capacity 80",
    """
      The old plan stays: no better plan was found for this limit and capacity.
      An hour's riders spend 377.4 hours waiting and riding.
      This plan fits: its fullest bus carries 20, and the capacity is 80.

      Stopping patterns
             Old local  Old express 1
      Buses         40              0
      A           stop              -
      B           stop              -

      Fullest buses
      Service    Segment  Per bus  Buses  Needed
      Old local  A > B         20     40      11

      Old plan's segment loads, in riders an hour
      Segment  local  per bus
      A > B      816       20
      B > A        0        0

      """,
  )
}

test "after a tie in the old rule, an empty express needs 0 buses and is withdrawn" with scenarios {
  sample = Sample {
    stations: "station,seconds\nPortal Norte,\nToberín,90\nPrado,120\nHéroes,90\n",
    trips: "from,to,trips\nPortal Norte,Toberín,0\nToberín,Prado,600\nPrado,Toberín,250\n",
  }

  expect_report(
    sample,
    "--fleet 10 --express 3:4 --limit 300 --capacity 40",
    """
      A new plan is adopted. It saves an hour's riders 9.0 hours (17.7%).
      They spend 41.8 hours waiting and riding, against 50.8 before.
      This plan fits: its fullest bus carries 19, and the capacity is 40.

      Stopping patterns
                    Old local  Old express 1  New local  New express 1
      Buses                 6              4         10              0
      Portal Norte       stop           stop       stop              -
      Toberín            stop           stop       stop              -
      Prado              stop              -       stop              -
      Héroes             stop           stop       stop              -

      Fullest buses
      Service        Segment                 Per bus  Buses  Needed
      Old local      Toberín > Prado              32      6       5
      Old express 1  Portal Norte > Toberín        0      4       0
      New local      Toberín > Prado              19     10       5

      Old plan's segment loads, in riders an hour
      Segment                 local  per bus  express 1  per bus
      Portal Norte > Toberín      0        0          0        0
      Toberín > Prado           600       32          0        0
      Prado > Héroes              0        0          0        0
      Héroes > Prado              0        0          0        0
      Prado > Toberín           250       13          0        0
      Toberín > Portal Norte      0        0          0        0

      New plan's segment loads, in riders an hour
      Segment                 local  per bus
      Portal Norte > Toberín      0        0
      Toberín > Prado           600       19
      Prado > Héroes              0        0
      Héroes > Prado              0        0
      Prado > Toberín           250        8
      Toberín > Portal Norte      0        0

      Journeys that lose, in seconds (0 riders an hour)
      From          To            Riders    Old    New  Change
      Portal Norte  Héroes             0  426.2  447.0   +20.8
      Toberín       Héroes             0  291.2  312.0   +20.8
      Héroes        Portal Norte       0  426.2  447.0   +20.8
      Héroes        Toberín            0  291.2  312.0   +20.8
      Portal Norte  Toberín            0  145.1  147.0    +1.9
      Toberín       Portal Norte       0  145.1  147.0    +1.9

      Journeys that gain, in seconds (850 riders an hour)
      From          To            Riders    Old    New  Change
      Portal Norte  Prado              0  350.0  312.0   -38.0
      Toberín       Prado            600  215.0  177.0   -38.0
      Prado         Portal Norte       0  350.0  312.0   -38.0
      Prado         Toberín          250  215.0  177.0   -38.0
      Prado         Héroes             0  185.0  147.0   -38.0
      Héroes        Prado              0  185.0  147.0   -38.0

      """,
  )
}
