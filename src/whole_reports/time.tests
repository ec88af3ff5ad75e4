// Which plan saves the most time within the limit.
import server/scenarios
import ../main { Sample, expect_report, round_times, through_riders }

test "the old plan stays if every change would break the limit" with scenarios {
  expect_report(
    through_riders,
    "{round_times} --fleet 13 --express 2:8 --limit 0",
    """
      The old plan stays: no plan was found that saves time within the limit.
      An hour's riders spend 118.7 hours waiting and riding.

      Stopping patterns
              Old local  Old express 1
      Buses           5              8
      Héroes       stop           stop
      Virrey       stop              -
      Prado        stop              -
      Alcalá       stop           stop

      Old plan's segment loads, in riders an hour
      Segment          local  per bus  express 1  per bus
      Héroes > Virrey      0        0        900       25
      Virrey > Prado      36        2        900       25
      Prado > Alcalá       0        0        900       25
      Alcalá > Prado       0        0        300        8
      Prado > Virrey       0        0        300        8
      Virrey > Héroes      0        0        300        8

      """,
  )
}

// With four buses, the local's wait is 125 s, up from 100 s. With nine, the express's is 44.4 s,
// down from 50 s. Taking another bus from the local would cost its riders 67 s in all.
test "a new plan is printed with its loads, and the journeys that gain or lose" with scenarios {
  expect_report(
    through_riders,
    "{round_times} --fleet 13 --express 2:8 --limit 30",
    """
      A new plan is adopted. It saves an hour's riders 1.6 hours (1.4%).
      They spend 117.1 hours waiting and riding, against 118.7 before.

      Stopping patterns
              Old local  Old express 1  New local  New express 1
      Buses           5              8          4              9
      Héroes       stop           stop       stop           stop
      Virrey       stop              -       stop              -
      Prado        stop              -       stop              -
      Alcalá       stop           stop       stop           stop

      Old plan's segment loads, in riders an hour
      Segment          local  per bus  express 1  per bus
      Héroes > Virrey      0        0        900       25
      Virrey > Prado      36        2        900       25
      Prado > Alcalá       0        0        900       25
      Alcalá > Prado       0        0        300        8
      Prado > Virrey       0        0        300        8
      Virrey > Héroes      0        0        300        8

      New plan's segment loads, in riders an hour
      Segment          local  per bus  express 1  per bus
      Héroes > Virrey      0        0        900       22
      Virrey > Prado      36        3        900       22
      Prado > Alcalá       0        0        900       22
      Alcalá > Prado       0        0        300        7
      Prado > Virrey       0        0        300        7
      Virrey > Héroes      0        0        300        7

      Journeys that lose, in seconds (36 riders an hour)
      From    To      Riders    Old    New  Change
      Héroes  Virrey       0  200.0  225.0   +25.0
      Héroes  Prado        0  350.0  375.0   +25.0
      Virrey  Héroes       0  200.0  225.0   +25.0
      Virrey  Prado       36  200.0  225.0   +25.0
      Virrey  Alcalá       0  350.0  375.0   +25.0
      Prado   Héroes       0  350.0  375.0   +25.0
      Prado   Virrey       0  200.0  225.0   +25.0
      Prado   Alcalá       0  200.0  225.0   +25.0
      Alcalá  Virrey       0  350.0  375.0   +25.0
      Alcalá  Prado        0  200.0  225.0   +25.0

      Journeys that gain, in seconds (1,200 riders an hour)
      From    To      Riders    Old    New  Change
      Héroes  Alcalá     900  350.0  344.4    -5.6
      Alcalá  Héroes     300  350.0  344.4    -5.6

      """,
  )
}

test "a small corridor gets its best plan with no capacity or required stop" with scenarios {
  sample = Sample {
    stations: "station,seconds\nA,\nB,90\nC,90\nD,90\nE,180\nF,90\nG,180\nH,60\n",
    trips: "from,to,trips\nA,B,300\nB,A,600\nC,E,100\nC,F,300\nD,A,50\nE,A,300\nF,G,300\nH,E,50\n",
  }

  expect_report(
    sample,
    "--fleet 35 --express 4:18 --limit 120",
    """
      A new plan is adopted. It saves an hour's riders 16.4 hours (9.5%).
      They spend 157.1 hours waiting and riding, against 173.5 before.

      Stopping patterns
             Old local  Old express 1  New local  New express 1
      Buses         17             18          7             28
      A           stop           stop       stop           stop
      B           stop           stop       stop           stop
      C           stop              -       stop           stop
      D           stop              -       stop              -
      E           stop              -       stop           stop
      F           stop           stop       stop           stop
      G           stop              -       stop           stop
      H           stop           stop       stop           stop

      Old plan's segment loads, in riders an hour
      Segment  local  per bus  express 1  per bus
      A > B      134        5        166        5
      B > C        0        0          0        0
      C > D      400       16          0        0
      D > E      400       16          0        0
      E > F      300       12          0        0
      F > G      300       12          0        0
      G > H        0        0          0        0
      H > G       50        2          0        0
      G > F       50        2          0        0
      F > E       50        2          0        0
      E > D      300       12          0        0
      D > C      350       14          0        0
      C > B      350       14          0        0
      B > A      618       25        332       11

      New plan's segment loads, in riders an hour
      Segment  local  per bus  express 1  per bus
      A > B       58        6        242        6
      B > C        0        0          0        0
      C > D        0        0        400        9
      D > E        0        0        400        9
      E > F        0        0        300        7
      F > G       58        6        242        6
      G > H        0        0          0        0
      H > G       10        1         40        1
      G > F       10        1         40        1
      F > E       10        1         40        1
      E > D        0        0        300        7
      D > C       50        5        300        7
      C > B       50        5        300        7
      B > A      166       16        784       18

      Journeys that lose, in seconds (950 riders an hour)
      From  To  Riders    Old     New  Change
      A     H        0  928.3  1047.3  +119.0
      B     H        0  793.3   912.3  +119.0
      H     A        0  928.3  1047.3  +119.0
      H     B        0  793.3   912.3  +119.0
      A     D        0  432.4   535.7  +103.4
      B     D        0  297.4   400.7  +103.4
      C     D        0  162.4   265.7  +103.4
      D     A       50  432.4   535.7  +103.4
      D     B        0  297.4   400.7  +103.4
      D     C        0  162.4   265.7  +103.4
      D     E        0  252.4   355.7  +103.4
      D     F        0  387.4   490.7  +103.4
      D     G        0  612.4   715.7  +103.4
      D     H        0  717.4   820.7  +103.4
      E     D        0  252.4   355.7  +103.4
      F     D        0  387.4   490.7  +103.4
      G     D        0  612.4   715.7  +103.4
      H     D        0  717.4   820.7  +103.4
      A     F        0  643.3   717.3   +74.0
      B     F        0  508.3   582.3   +74.0
      F     A        0  643.3   717.3   +74.0
      F     B        0  508.3   582.3   +74.0
      F     H        0  292.4   319.1   +26.7
      H     F        0  292.4   319.1   +26.7
      A     B      300  122.3   124.1    +1.8
      B     A      600  122.3   124.1    +1.8

      Journeys that gain, in seconds (1,050 riders an hour)
      From  To  Riders     Old    New  Change
      A     E        0   657.4  582.3   -75.0
      A     G        0  1017.4  942.3   -75.0
      B     E        0   522.4  447.3   -75.0
      B     G        0   882.4  807.3   -75.0
      C     E      100   387.4  312.3   -75.0
      C     F      300   522.4  447.3   -75.0
      C     G        0   747.4  672.3   -75.0
      C     H        0   852.4  777.3   -75.0
      E     A      300   657.4  582.3   -75.0
      E     B        0   522.4  447.3   -75.0
      E     C        0   387.4  312.3   -75.0
      F     C        0   522.4  447.3   -75.0
      G     A        0  1017.4  942.3   -75.0
      G     B        0   882.4  807.3   -75.0
      G     C        0   747.4  672.3   -75.0
      H     C        0   852.4  777.3   -75.0
      A     C        0   297.4  259.1   -38.2
      B     C        0   162.4  124.1   -38.2
      C     A        0   297.4  259.1   -38.2
      C     B        0   162.4  124.1   -38.2
      E     F        0   162.4  124.1   -38.2
      E     G        0   387.4  349.1   -38.2
      E     H        0   492.4  454.1   -38.2
      F     E        0   162.4  124.1   -38.2
      F     G      300   252.4  214.1   -38.2
      G     E        0   387.4  349.1   -38.2
      G     F        0   252.4  214.1   -38.2
      G     H        0   132.4   94.1   -38.2
      H     E       50   492.4  454.1   -38.2
      H     G        0   132.4   94.1   -38.2

      """,
  )
}
