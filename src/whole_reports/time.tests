// Which plan saves the most time within the limit.
import server/scenarios
import ../main { Sample, expect_report, round_times, through_riders }

test "the old plan stays if every change would break the limit" with scenarios {
  expect_report(
    through_riders,
    "{round_times} --fleet 13 --express 2:8 --limit 0",
    """
      The old plan stays: no plan was found that saves time within the limit.
      An hour's riders spend 118.7 hours waiting and riding.

      Stopping patterns
              Old local  Old express 1
      Buses           5              8
      Héroes       stop           stop
      Virrey       stop              -
      Prado        stop              -
      Alcalá       stop           stop

      Old plan's segment loads, in riders an hour
      Segment          local  per bus  express 1  per bus
      Héroes > Virrey      0        0        900       25
      Virrey > Prado      36        2        900       25
      Prado > Alcalá       0        0        900       25
      Alcalá > Prado       0        0        300        8
      Prado > Virrey       0        0        300        8
      Virrey > Héroes      0        0        300        8

      """,
  )
}

// With four buses, the local's wait is 125 s, up from 100 s. With nine, the express's is 44.4 s,
// down from 50 s. Taking another bus from the local would cost its riders 67 s in all.
test "a new plan is printed with its loads, and the journeys that gain or lose" with scenarios {
  expect_report(
    through_riders,
    "{round_times} --fleet 13 --express 2:8 --limit 30",
    """
      A new plan is adopted. It saves an hour's riders 1.6 hours (1.4%).
      They spend 117.1 hours waiting and riding, against 118.7 before.

      Stopping patterns
              Old local  Old express 1  New local  New express 1
      Buses           5              8          4              9
      Héroes       stop           stop       stop           stop
      Virrey       stop              -       stop              -
      Prado        stop              -       stop              -
      Alcalá       stop           stop       stop           stop

      Old plan's segment loads, in riders an hour
      Segment          local  per bus  express 1  per bus
      Héroes > Virrey      0        0        900       25
      Virrey > Prado      36        2        900       25
      Prado > Alcalá       0        0        900       25
      Alcalá > Prado       0        0        300        8
      Prado > Virrey       0        0        300        8
      Virrey > Héroes      0        0        300        8

      New plan's segment loads, in riders an hour
      Segment          local  per bus  express 1  per bus
      Héroes > Virrey      0        0        900       22
      Virrey > Prado      36        3        900       22
      Prado > Alcalá       0        0        900       22
      Alcalá > Prado       0        0        300        7
      Prado > Virrey       0        0        300        7
      Virrey > Héroes      0        0        300        7

      Journeys that lose, in seconds (36 riders an hour)
      From    To      Riders    Old    New  Change
      Héroes  Virrey       0  200.0  225.0   +25.0
      Héroes  Prado        0  350.0  375.0   +25.0
      Virrey  Héroes       0  200.0  225.0   +25.0
      Virrey  Prado       36  200.0  225.0   +25.0
      Virrey  Alcalá       0  350.0  375.0   +25.0
      Prado   Héroes       0  350.0  375.0   +25.0
      Prado   Virrey       0  200.0  225.0   +25.0
      Prado   Alcalá       0  200.0  225.0   +25.0
      Alcalá  Virrey       0  350.0  375.0   +25.0
      Alcalá  Prado        0  200.0  225.0   +25.0

      Journeys that gain, in seconds (1,200 riders an hour)
      From    To      Riders    Old    New  Change
      Héroes  Alcalá     900  350.0  344.4    -5.6
      Alcalá  Héroes     300  350.0  344.4    -5.6

      """,
  )
}

test "a small corridor gets its best plan with no capacity or required stop" with scenarios {
  sample = Sample {
    stations: "station,seconds\nA,\nB,90\nC,90\nD,90\nE,180\nF,90\nG,180\nH,60\n",
    trips: "from,to,trips\nA,B,300\nB,A,600\nC,E,100\nC,F,300\nD,A,50\nE,A,300\nF,G,300\nH,E,50\n",
  }

  expect_report(
    sample,
    "--fleet 35 --express 4:18 --limit 120",
    """
      A new plan is adopted. It saves an hour's riders 16.4 hours (9.5%).
      They spend 157.1 hours waiting and riding, against 173.5 before.

      Stopping patterns
             Old local  Old express 1  New local  New express 1
      Buses         17             18          7             28
      A           stop           stop       stop           stop
      B           stop           stop       stop           stop
      C           stop              -       stop           stop
      D           stop              -       stop              -
      E           stop              -       stop           stop
      F           stop           stop       stop           stop
      G           stop              -       stop           stop
      H           stop           stop       stop           stop

      Old plan's segment loads, in riders an hour
      Segment  local  per bus  express 1  per bus
      A > B      134        5        166        5
      B > C        0        0          0        0
      C > D      400       16          0        0
      D > E      400       16          0        0
      E > F      300       12          0        0
      F > G      300       12          0        0
      G > H        0        0          0        0
      H > G       50        2          0        0
      G > F       50        2          0        0
      F > E       50        2          0        0
      E > D      300       12          0        0
      D > C      350       14          0        0
      C > B      350       14          0        0
      B > A      618       25        332       11

      New plan's segment loads, in riders an hour
      Segment  local  per bus  express 1  per bus
      A > B       58        6        242        6
      B > C        0        0          0        0
      C > D        0        0        400        9
      D > E        0        0        400        9
      E > F        0        0        300        7
      F > G       58        6        242        6
      G > H        0        0          0        0
      H > G       10        1         40        1
      G > F       10        1         40        1
      F > E       10        1         40        1
      E > D        0        0        300        7
      D > C       50        5        300        7
      C > B       50        5        300        7
      B > A      166       16        784       18

      Journeys that lose, in seconds (950 riders an hour)
      From  To  Riders    Old     New  Change
      A     H        0  928.3  1047.3  +119.0
      B     H        0  793.3   912.3  +119.0
      H     A        0  928.3  1047.3  +119.0
      H     B        0  793.3   912.3  +119.0
      A     D        0  432.4   535.7  +103.4
      B     D        0  297.4   400.7  +103.4
      C     D        0  162.4   265.7  +103.4
      D     A       50  432.4   535.7  +103.4
      D     B        0  297.4   400.7  +103.4
      D     C        0  162.4   265.7  +103.4
      D     E        0  252.4   355.7  +103.4
      D     F        0  387.4   490.7  +103.4
      D     G        0  612.4   715.7  +103.4
      D     H        0  717.4   820.7  +103.4
      E     D        0  252.4   355.7  +103.4
      F     D        0  387.4   490.7  +103.4
      G     D        0  612.4   715.7  +103.4
      H     D        0  717.4   820.7  +103.4
      A     F        0  643.3   717.3   +74.0
      B     F        0  508.3   582.3   +74.0
      F     A        0  643.3   717.3   +74.0
      F     B        0  508.3   582.3   +74.0
      F     H        0  292.4   319.1   +26.7
      H     F        0  292.4   319.1   +26.7
      A     B      300  122.3   124.1    +1.8
      B     A      600  122.3   124.1    +1.8

      Journeys that gain, in seconds (1,050 riders an hour)
      From  To  Riders     Old    New  Change
      A     E        0   657.4  582.3   -75.0
      A     G        0  1017.4  942.3   -75.0
      B     E        0   522.4  447.3   -75.0
      B     G        0   882.4  807.3   -75.0
      C     E      100   387.4  312.3   -75.0
      C     F      300   522.4  447.3   -75.0
      C     G        0   747.4  672.3   -75.0
      C     H        0   852.4  777.3   -75.0
      E     A      300   657.4  582.3   -75.0
      E     B        0   522.4  447.3   -75.0
      E     C        0   387.4  312.3   -75.0
      F     C        0   522.4  447.3   -75.0
      G     A        0  1017.4  942.3   -75.0
      G     B        0   882.4  807.3   -75.0
      G     C        0   747.4  672.3   -75.0
      H     C        0   852.4  777.3   -75.0
      A     C        0   297.4  259.1   -38.2
      B     C        0   162.4  124.1   -38.2
      C     A        0   297.4  259.1   -38.2
      C     B        0   162.4  124.1   -38.2
      E     F        0   162.4  124.1   -38.2
      E     G        0   387.4  349.1   -38.2
      E     H        0   492.4  454.1   -38.2
      F     E        0   162.4  124.1   -38.2
      F     G      300   252.4  214.1   -38.2
      G     E        0   387.4  349.1   -38.2
      G     F        0   252.4  214.1   -38.2
      G     H        0   132.4   94.1   -38.2
      H     E       50   492.4  454.1   -38.2
      H     G        0   132.4   94.1   -38.2

      """,
  )
}

test "with --dwell and --layover, a journey may lose exactly the limit" with scenarios {
  sample = Sample {
    stations: "station,seconds\nPortal Norte,\nToberín,120\nPrado,90\nHéroes,150\n",
    trips: """
      from,to,trips
      Portal Norte,Toberín,40
      Portal Norte,Héroes,1500
      Toberín,Prado,60
      Héroes,Portal Norte,400

      """,
  }

  expect_report(
    sample,
    "--fleet 14 --express 2:8 --limit 20 --dwell 60 --layover 120",
    """
      A new plan is adopted. It saves an hour's riders 3.0 hours (1.3%).
      They spend 224.3 hours waiting and riding, against 227.3 before.

      Stopping patterns
                    Old local  Old express 1  New local  New express 1
      Buses                 6              8          5              9
      Portal Norte       stop           stop       stop           stop
      Toberín            stop              -       stop              -
      Prado              stop              -       stop              -
      Héroes             stop           stop       stop           stop

      Old plan's segment loads, in riders an hour
      Segment                 local  per bus  express 1  per bus
      Portal Norte > Toberín     40        2       1500       50
      Toberín > Prado            60        3       1500       50
      Prado > Héroes              0        0       1500       50
      Héroes > Prado              0        0        400       13
      Prado > Toberín             0        0        400       13
      Toberín > Portal Norte      0        0        400       13

      New plan's segment loads, in riders an hour
      Segment                 local  per bus  express 1  per bus
      Portal Norte > Toberín     40        3       1500       44
      Toberín > Prado            60        4       1500       44
      Prado > Héroes              0        0       1500       44
      Héroes > Prado              0        0        400       12
      Prado > Toberín             0        0        400       12
      Toberín > Portal Norte      0        0        400       12

      Journeys that lose, in seconds (100 riders an hour)
      From          To            Riders    Old    New  Change
      Portal Norte  Toberín           40  220.0  240.0   +20.0
      Portal Norte  Prado              0  370.0  390.0   +20.0
      Toberín       Portal Norte       0  220.0  240.0   +20.0
      Toberín       Prado             60  190.0  210.0   +20.0
      Toberín       Héroes             0  400.0  420.0   +20.0
      Prado         Portal Norte       0  370.0  390.0   +20.0
      Prado         Toberín            0  190.0  210.0   +20.0
      Prado         Héroes             0  250.0  270.0   +20.0
      Héroes        Toberín            0  400.0  420.0   +20.0
      Héroes        Prado              0  250.0  270.0   +20.0

      Journeys that gain, in seconds (1,900 riders an hour)
      From          To            Riders    Old    New  Change
      Portal Norte  Héroes          1500  420.0  413.3    -6.7
      Héroes        Portal Norte     400  420.0  413.3    -6.7

      """,
  )
}

test "three expresses may leave the local no buses" with scenarios {
  sample = Sample {
    stations: "station,seconds\nPortal Norte,\nToberín,100\nPrado,100\nCalle 100,100\nHéroes,100\n",
    trips: """
      from,to,trips
      Portal Norte,Toberín,900
      Portal Norte,Prado,300
      Toberín,Prado,100
      Toberín,Calle 100,900
      Toberín,Héroes,100
      Calle 100,Héroes,300

      """,
  }

  expect_report(
    sample,
    "--fleet 30 --express 4:0 --express 4:0 --express 4:0 --limit 600 --dwell 60 --layover 100",
    """
      A new plan is adopted. It saves an hour's riders 10.7 hours (7.1%).
      They spend 140.1 hours waiting and riding, against 150.8 before.

      Stopping patterns
                    Old local  Old express 1  Old express 2  Old express 3  New local  New express 1  New express 2  New express 3
      Buses                30              0              0              0          0              7             19              4
      Portal Norte       stop              -              -              -          -           stop           stop           stop
      Toberín            stop              -              -              -          -           stop           stop              -
      Prado              stop              -              -              -          -           stop              -           stop
      Calle 100          stop              -              -              -          -              -           stop           stop
      Héroes             stop              -              -              -          -           stop           stop           stop

      Old plan's segment loads, in riders an hour
      Segment                 local  per bus
      Portal Norte > Toberín   1200       15
      Toberín > Prado          1400       18
      Prado > Calle 100        1000       13
      Calle 100 > Héroes        400        5
      Héroes > Calle 100          0        0
      Calle 100 > Prado           0        0
      Prado > Toberín             0        0
      Toberín > Portal Norte      0        0

      New plan's segment loads, in riders an hour
      Segment                 express 1  per bus  express 2  per bus  express 3  per bus
      Portal Norte > Toberín        433       21        658       12        109        9
      Toberín > Prado               318       16        973       18        109        9
      Prado > Calle 100              27        1        973       18          0        0
      Calle 100 > Héroes             27        1        321        6         52        4
      Héroes > Calle 100              0        0          0        0          0        0
      Calle 100 > Prado               0        0          0        0          0        0
      Prado > Toberín                 0        0          0        0          0        0
      Toberín > Portal Norte          0        0          0        0          0        0

      Journeys that lose, in seconds (1,600 riders an hour)
      From          To            Riders    Old    New  Change
      Prado         Calle 100          0  122.7  255.0  +132.3
      Calle 100     Prado              0  122.7  255.0  +132.3
      Toberín       Prado            100  122.7  188.6   +65.9
      Prado         Toberín            0  122.7  188.6   +65.9
      Portal Norte  Prado            300  282.7  294.5   +11.9
      Prado         Portal Norte       0  282.7  294.5   +11.9
      Calle 100     Héroes           300  122.7  127.0    +4.3
      Héroes        Calle 100          0  122.7  127.0    +4.3
      Portal Norte  Toberín          900  122.7  123.8    +1.2
      Toberín       Portal Norte       0  122.7  123.8    +1.2

      Journeys that gain, in seconds (1,000 riders an hour)
      From          To            Riders    Old    New  Change
      Portal Norte  Héroes             0  602.7  540.7   -62.0
      Héroes        Portal Norte       0  602.7  540.7   -62.0
      Toberín       Héroes           100  442.7  383.8   -58.8
      Héroes        Toberín            0  442.7  383.8   -58.8
      Portal Norte  Calle 100          0  442.7  387.0   -55.7
      Calle 100     Portal Norte       0  442.7  387.0   -55.7
      Toberín       Calle 100        900  282.7  232.6   -50.0
      Calle 100     Toberín            0  282.7  232.6   -50.0
      Prado         Héroes             0  282.7  278.2    -4.5
      Héroes        Prado              0  282.7  278.2    -4.5

      """,
  )
}
