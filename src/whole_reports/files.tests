// Files as spreadsheets save them.
import server/scenarios
import ../main { Sample, expect_report }

test "quotes that close on their own line hide no row" with scenarios {
  sample = Sample {
    stations: "station,seconds\nA,\nB,60\nC,60\n",
    trips: "from,to,trips,note\r\nA,B,10,\"counted, twice\"\r\n\"A\",C,10,\"\"\"\"\r\nB,C,5000,\"\"\"\"\r\n",
  }

  expect_report(
    sample,
    "--fleet 4 --express 2:0 --limit 60 --capacity 80",
    """
      The old plan stays: no better plan was found for this limit and capacity.
      An hour's riders spend 204.2 hours waiting and riding.
      This plan is overfull: its fullest bus carries 240, and the capacity is 80.

      Stopping patterns
             Old local  Old express 1
      Buses          4              0
      A           stop              -
      B           stop              -
      C           stop              -

      Fullest buses
      Service    Segment  Per bus  Buses  Needed
      Old local  B > C       *240      4      12

      Old plan's segment loads, in riders an hour
      Segment  local  per bus
      A > B       20        1
      B > C     5010     *240
      C > B        0        0
      B > A        0        0

      """,
  )
}

test "semicolons and tabs are read, and an express is opened from 0 buses" with scenarios {
  sample = Sample {
    stations: """
      \u{feff}seconds;station;zone\r
      ; Portal Norte ;Norte\r
      100; Calle 85, sur ;Norte\r
      140; Prado ;Norte\r
      110; Héroes ;Norte\r

      """,
    trips: """
      from\tto\ttrips
      Portal Norte\tCalle 85, sur\t30
      Portal Norte\tPrado\t900
      Portal Norte\tHéroes\t2400
      Calle 85, sur\tPrado\t20
      Héroes\tPortal Norte\t500

      """,
  }

  expect_report(
    sample,
    "--fleet 24 --express 2:0 --limit 90",
    """
      A new plan is adopted. It saves an hour's riders 53.5 hours (11.8%).
      They spend 401.4 hours waiting and riding, against 454.9 before.

      Stopping patterns
                     Old local  Old express 1  New local  New express 1
      Buses                 24              0          9             15
      Portal Norte        stop              -       stop           stop
      Calle 85, sur       stop              -       stop              -
      Prado               stop              -       stop              -
      Héroes              stop              -       stop           stop

      Old plan's segment loads, in riders an hour
      Segment                       local  per bus
      Portal Norte > Calle 85, sur   3330       48
      Calle 85, sur > Prado          3320       48
      Prado > Héroes                 2400       34
      Héroes > Prado                  500        7
      Prado > Calle 85, sur           500        7
      Calle 85, sur > Portal Norte    500        7

      New plan's segment loads, in riders an hour
      Segment                       local  per bus  express 1  per bus
      Portal Norte > Calle 85, sur    930       36       2400       47
      Calle 85, sur > Prado           920       35       2400       47
      Prado > Héroes                    0        0       2400       47
      Héroes > Prado                    0        0        500       10
      Prado > Calle 85, sur             0        0        500       10
      Calle 85, sur > Portal Norte      0        0        500       10

      Journeys that lose, in seconds (950 riders an hour)
      From           To             Riders    Old    New  Change
      Portal Norte   Calle 85, sur      30  125.8  168.9   +43.1
      Portal Norte   Prado             900  310.8  353.9   +43.1
      Calle 85, sur  Portal Norte        0  125.8  168.9   +43.1
      Calle 85, sur  Prado              20  165.8  208.9   +43.1
      Calle 85, sur  Héroes              0  320.8  363.9   +43.1
      Prado          Portal Norte        0  310.8  353.9   +43.1
      Prado          Calle 85, sur       0  165.8  208.9   +43.1
      Prado          Héroes              0  135.8  178.9   +43.1
      Héroes         Calle 85, sur       0  320.8  363.9   +43.1
      Héroes         Prado               0  135.8  178.9   +43.1

      Journeys that gain, in seconds (2,900 riders an hour)
      From          To            Riders    Old    New  Change
      Portal Norte  Héroes          2400  465.8  385.3   -80.5
      Héroes        Portal Norte     500  465.8  385.3   -80.5

      """,
  )
}
