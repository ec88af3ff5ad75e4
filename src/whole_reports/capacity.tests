// How --capacity changes which plan is adopted.
import server/scenarios
import ../main { Sample, expect_report }

const outbound_peak = Sample {
  stations: "station,seconds\nNorte,\nPrado,120\nVirrey,120\nCentro,120\n",
  trips: """
    from,to,trips
    Norte,Prado,200
    Norte,Centro,3000
    Prado,Virrey,100
    Virrey,Centro,300
    Centro,Norte,600
    """,
}

const inbound_peak = Sample {
  stations: "station,seconds\nNorte,\nPrado,100\nVirrey,140\nCentro,90\n",
  trips: """
    from,to,trips
    Norte,Prado,0
    Norte,Centro,410
    Prado,Norte,930
    Virrey,Prado,170
    Centro,Norte,2410
    Centro,Prado,620
    Centro,Virrey,310
    """,
}

test "with no capacity, the fastest plan is adopted however full it is" with scenarios {
  expect_report(
    outbound_peak,
    "--fleet 12 --express 3:4 --limit 120",
    """
      A new plan is adopted. It saves an hour's riders 38.1 hours (7.4%).
      They spend 478.1 hours waiting and riding, against 516.3 before.

      Stopping patterns
              Old local  Old express 1  New local  New express 1
      Buses           8              4          5              7
      Norte        stop           stop       stop           stop
      Prado        stop              -       stop              -
      Virrey       stop           stop       stop              -
      Centro       stop           stop       stop           stop

      Old plan's segment loads, in riders an hour
      Segment          local  per bus  express 1  per bus
      Norte > Prado     2150       94       1050       85
      Prado > Virrey    2050       90       1050       85
      Virrey > Centro   2145       94       1155       94
      Centro > Virrey    390       17        210       17
      Virrey > Prado     390       17        210       17
      Prado > Norte      390       17        210       17

      New plan's segment loads, in riders an hour
      Segment          local  per bus  express 1  per bus
      Norte > Prado      200       14       3000      129
      Prado > Virrey     100        7       3000      129
      Virrey > Centro    300       21       3000      129
      Centro > Virrey      0        0        600       26
      Virrey > Prado       0        0        600       26
      Prado > Norte        0        0        600       26

      Journeys that lose, in seconds (600 riders an hour)
      From    To      Riders    Old    New  Change
      Norte   Virrey       0  320.4  411.0   +90.6
      Virrey  Norte        0  320.4  411.0   +90.6
      Virrey  Centro     300  171.2  246.0   +74.8
      Centro  Virrey       0  171.2  246.0   +74.8
      Norte   Prado      200  198.8  246.0   +47.3
      Prado   Norte        0  198.8  246.0   +47.3
      Prado   Virrey     100  198.8  246.0   +47.3
      Prado   Centro       0  363.8  411.0   +47.3
      Virrey  Prado        0  198.8  246.0   +47.3
      Centro  Prado        0  363.8  411.0   +47.3

      Journeys that gain, in seconds (3,600 riders an hour)
      From    To      Riders    Old    New  Change
      Norte   Centro    3000  485.4  437.1   -48.3
      Centro  Norte      600  485.4  437.1   -48.3

      """,
  )
}

test "a plan that fits is adopted in place of a faster one" with scenarios {
  expect_report(
    outbound_peak,
    "--fleet 12 --express 3:4 --limit 120 --capacity 100",
    """
      A new plan is adopted. It saves an hour's riders 23.1 hours (4.5%).
      They spend 493.2 hours waiting and riding, against 516.3 before.
      This plan fits: its fullest bus carries 97, and the capacity is 100.

      Stopping patterns
              Old local  Old express 1  New local  New express 1
      Buses           8              4          7              5
      Norte        stop           stop       stop           stop
      Prado        stop              -       stop              -
      Virrey       stop           stop       stop              -
      Centro       stop           stop       stop           stop

      Fullest buses
      Service        Segment          Per bus  Buses  Needed
      Old local      Norte > Prado         94      8       8
      Old express 1  Virrey > Centro       94      4       4
      New local      Virrey > Centro       97      7       7
      New express 1  Norte > Prado         82      5       5

      Old plan's segment loads, in riders an hour
      Segment          local  per bus  express 1  per bus
      Norte > Prado     2150       94       1050       85
      Prado > Virrey    2050       90       1050       85
      Virrey > Centro   2145       94       1155       94
      Centro > Virrey    390       17        210       17
      Virrey > Prado     390       17        210       17
      Prado > Norte      390       17        210       17

      New plan's segment loads, in riders an hour
      Segment          local  per bus  express 1  per bus
      Norte > Prado     1836       92       1364       82
      Prado > Virrey    1736       87       1364       82
      Virrey > Centro   1936       97       1364       82
      Centro > Virrey    327       16        273       16
      Virrey > Prado     327       16        273       16
      Prado > Norte      327       16        273       16

      Journeys that lose, in seconds (600 riders an hour)
      From    To      Riders    Old    New  Change
      Norte   Virrey       0  320.4  375.0   +54.6
      Virrey  Norte        0  320.4  375.0   +54.6
      Virrey  Centro     300  171.2  210.0   +38.8
      Centro  Virrey       0  171.2  210.0   +38.8
      Norte   Prado      200  198.8  210.0   +11.3
      Prado   Norte        0  198.8  210.0   +11.3
      Prado   Virrey     100  198.8  210.0   +11.3
      Prado   Centro       0  363.8  375.0   +11.3
      Virrey  Prado        0  198.8  210.0   +11.3
      Centro  Prado        0  363.8  375.0   +11.3

      Journeys that gain, in seconds (3,600 riders an hour)
      From    To      Riders    Old    New  Change
      Norte   Centro    3000  485.4  458.2   -27.3
      Centro  Norte      600  485.4  458.2   -27.3

      """,
  )
}

test "an old plan that just fits stays if no faster one does" with scenarios {
  expect_report(
    outbound_peak,
    "--fleet 12 --express 3:4 --limit 120 --capacity 94",
    """
      The old plan stays: no better plan was found for this limit and capacity.
      An hour's riders spend 516.3 hours waiting and riding.
      This plan fits: its fullest bus carries 94, and the capacity is 94.

      Stopping patterns
              Old local  Old express 1
      Buses           8              4
      Norte        stop           stop
      Prado        stop              -
      Virrey       stop           stop
      Centro       stop           stop

      Fullest buses
      Service        Segment          Per bus  Buses  Needed
      Old local      Norte > Prado         94      8       8
      Old express 1  Virrey > Centro       94      4       4

      Old plan's segment loads, in riders an hour
      Segment          local  per bus  express 1  per bus
      Norte > Prado     2150       94       1050       85
      Prado > Virrey    2050       90       1050       85
      Virrey > Centro   2145       94       1155       94
      Centro > Virrey    390       17        210       17
      Virrey > Prado     390       17        210       17
      Prado > Norte      390       17        210       17

      """,
  )
}

test "a new plan may fill its buses exactly" with scenarios {
  expect_report(
    inbound_peak,
    "--fleet 14 --express 2:3 --limit 90 --capacity 85",
    """
      A new plan is adopted. It saves an hour's riders 10.2 hours (2.2%).
      They spend 452.4 hours waiting and riding, against 462.5 before.
      This plan fits: its fullest bus carries 85, and the capacity is 85.

      Stopping patterns
              Old local  Old express 1  New local  New express 1
      Buses          11              3          6              8
      Norte        stop           stop       stop           stop
      Prado        stop              -       stop              -
      Virrey       stop              -       stop              -
      Centro       stop           stop       stop           stop

      Fullest buses
      Service        Segment          Per bus  Buses  Needed
      Old local      Centro > Virrey       83     11      11
      Old express 1  Centro > Virrey       55      3       2
      New local      Centro > Virrey       52      6       4
      New express 1  Centro > Virrey       85      8       8

      Old plan's segment loads, in riders an hour
      Segment          local  per bus  express 1  per bus
      Norte > Prado      310        9        100        9
      Prado > Virrey     310        9        100        9
      Virrey > Centro    310        9        100        9
      Centro > Virrey   2755       83        585       55
      Virrey > Prado    2615       79        585       55
      Prado > Norte     2755       83        585       55

      New plan's segment loads, in riders an hour
      Segment          local  per bus  express 1  per bus
      Norte > Prado        0        0        410       15
      Prado > Virrey       0        0        410       15
      Virrey > Centro      0        0        410       15
      Centro > Virrey    930       52       2410       85
      Virrey > Prado     790       44       2410       85
      Prado > Norte      930       52       2410       85

      Journeys that lose, in seconds (2,030 riders an hour)
      From    To      Riders    Old    New  Change
      Norte   Prado        0  154.5  200.0   +45.5
      Norte   Virrey       0  339.5  385.0   +45.5
      Prado   Norte      930  154.5  200.0   +45.5
      Prado   Virrey       0  194.5  240.0   +45.5
      Prado   Centro       0  329.5  375.0   +45.5
      Virrey  Norte        0  339.5  385.0   +45.5
      Virrey  Prado      170  194.5  240.0   +45.5
      Virrey  Centro       0  144.5  190.0   +45.5
      Centro  Prado      620  329.5  375.0   +45.5
      Centro  Virrey     310  144.5  190.0   +45.5

      Journeys that gain, in seconds (2,820 riders an hour)
      From    To      Riders    Old    New  Change
      Norte   Centro     410  439.4  393.8   -45.7
      Centro  Norte     2410  439.4  393.8   -45.7

      """,
  )
}

test "an overfull old plan gives way to one that fits" with scenarios {
  expect_report(
    inbound_peak,
    "--fleet 14 --express 2:3 --limit 90 --capacity 80",
    """
      A new plan is adopted. It saves an hour's riders 4.4 hours (1.0%).
      They spend 458.1 hours waiting and riding, against 462.5 before.
      This plan fits: its fullest bus carries 76, and the capacity is 80.

      Stopping patterns
              Old local  Old express 1  New local  New express 1
      Buses          11              3          5              9
      Norte        stop           stop       stop           stop
      Prado        stop              -       stop              -
      Virrey       stop              -       stop              -
      Centro       stop           stop       stop           stop

      Fullest buses
      Service        Segment          Per bus  Buses  Needed
      Old local      Centro > Virrey      *83     11      12
      Old express 1  Centro > Virrey       55      3       3
      New local      Centro > Virrey       62      5       4
      New express 1  Centro > Virrey       76      9       9

      Old plan's segment loads, in riders an hour
      Segment          local  per bus  express 1  per bus
      Norte > Prado      310        9        100        9
      Prado > Virrey     310        9        100        9
      Virrey > Centro    310        9        100        9
      Centro > Virrey   2755      *83        585       55
      Virrey > Prado    2615       79        585       55
      Prado > Norte     2755      *83        585       55

      New plan's segment loads, in riders an hour
      Segment          local  per bus  express 1  per bus
      Norte > Prado        0        0        410       13
      Prado > Virrey       0        0        410       13
      Virrey > Centro      0        0        410       13
      Centro > Virrey    930       62       2410       76
      Virrey > Prado     790       53       2410       76
      Prado > Norte      930       62       2410       76

      Journeys that lose, in seconds (2,030 riders an hour)
      From    To      Riders    Old    New  Change
      Norte   Prado        0  154.5  220.0   +65.5
      Norte   Virrey       0  339.5  405.0   +65.5
      Prado   Norte      930  154.5  220.0   +65.5
      Prado   Virrey       0  194.5  260.0   +65.5
      Prado   Centro       0  329.5  395.0   +65.5
      Virrey  Norte        0  339.5  405.0   +65.5
      Virrey  Prado      170  194.5  260.0   +65.5
      Virrey  Centro       0  144.5  210.0   +65.5
      Centro  Prado      620  329.5  395.0   +65.5
      Centro  Virrey     310  144.5  210.0   +65.5

      Journeys that gain, in seconds (2,820 riders an hour)
      From    To      Riders    Old    New  Change
      Norte   Centro     410  439.4  386.7   -52.8
      Centro  Norte     2410  439.4  386.7   -52.8

      """,
  )
}

test "if no plan fits, the least overfull is adopted" with scenarios {
  expect_report(
    inbound_peak,
    "--fleet 14 --express 2:3 --limit 60 --capacity 80",
    """
      A new plan is adopted. It saves an hour's riders 0.1 hours (0.0%).
      They spend 462.4 hours waiting and riding, against 462.5 before.
      This plan is overfull: its fullest bus carries 81, and the capacity is 80.

      Stopping patterns
              Old local  Old express 1  New local  New express 1
      Buses          11              3         10              4
      Norte        stop           stop       stop           stop
      Prado        stop              -       stop           stop
      Virrey       stop              -       stop              -
      Centro       stop           stop       stop           stop

      Fullest buses
      Service        Segment          Per bus  Buses  Needed
      Old local      Centro > Virrey      *83     11      12
      Old express 1  Centro > Virrey       55      3       3
      New local      Centro > Virrey      *81     10      11
      New express 1  Prado > Norte         78      4       4

      Old plan's segment loads, in riders an hour
      Segment          local  per bus  express 1  per bus
      Norte > Prado      310        9        100        9
      Prado > Virrey     310        9        100        9
      Virrey > Centro    310        9        100        9
      Centro > Virrey   2755      *83        585       55
      Virrey > Prado    2615       79        585       55
      Prado > Norte     2755      *83        585       55

      New plan's segment loads, in riders an hour
      Segment          local  per bus  express 1  per bus
      Norte > Prado      286       10        124       10
      Prado > Virrey     286       10        124       10
      Virrey > Centro    286       10        124       10
      Centro > Virrey   2425      *81        915       71
      Virrey > Prado    2285       76        915       71
      Prado > Norte     2332       78       1008       78

      Journeys that lose, in seconds (3,300 riders an hour)
      From    To      Riders    Old    New  Change
      Norte   Centro     410  439.4  448.3    +8.9
      Centro  Norte     2410  439.4  448.3    +8.9
      Norte   Virrey       0  339.5  345.0    +5.5
      Prado   Virrey       0  194.5  200.0    +5.5
      Virrey  Norte        0  339.5  345.0    +5.5
      Virrey  Prado      170  194.5  200.0    +5.5
      Virrey  Centro       0  144.5  150.0    +5.5
      Centro  Virrey     310  144.5  150.0    +5.5

      Journeys that gain, in seconds (1,550 riders an hour)
      From    To      Riders    Old    New  Change
      Prado   Centro       0  329.5  303.3   -26.2
      Centro  Prado      620  329.5  303.3   -26.2
      Norte   Prado        0  154.5  141.9   -12.7
      Prado   Norte      930  154.5  141.9   -12.7

      """,
  )
}

test "an overfull old plan stays if the limit allows no better one" with scenarios {
  expect_report(
    inbound_peak,
    "--fleet 14 --express 2:3 --express 2:0 --limit 3 --capacity 80",
    """
      The old plan stays: no better plan was found for this limit and capacity.
      An hour's riders spend 462.5 hours waiting and riding.
      This plan is overfull: its fullest bus carries 83, and the capacity is 80.

      Stopping patterns
              Old local  Old express 1  Old express 2
      Buses          11              3              0
      Norte        stop           stop              -
      Prado        stop              -              -
      Virrey       stop              -              -
      Centro       stop           stop              -

      Fullest buses
      Service        Segment          Per bus  Buses  Needed
      Old local      Centro > Virrey      *83     11      12
      Old express 1  Centro > Virrey       55      3       3

      Old plan's segment loads, in riders an hour
      Segment          local  per bus  express 1  per bus
      Norte > Prado      310        9        100        9
      Prado > Virrey     310        9        100        9
      Virrey > Centro    310        9        100        9
      Centro > Virrey   2755      *83        585       55
      Virrey > Prado    2615       79        585       55
      Prado > Norte     2755      *83        585       55

      """,
  )
}

test "a corridor with more than 50,000 plans gets one that fits" with scenarios {
  sample = Sample {
    stations: """
      station,seconds
      Portal Norte,
      Toberín,90
      Alcalá,70
      Prado,110
      Calle 100,80
      Héroes,130

      """,
    trips: """
      from,to,trips
      Portal Norte,Toberín,60
      Portal Norte,Alcalá,700
      Portal Norte,Prado,80
      Portal Norte,Calle 100,1500
      Portal Norte,Héroes,2200
      Toberín,Prado,40
      Toberín,Héroes,90
      Alcalá,Calle 100,300
      Alcalá,Héroes,800
      Prado,Toberín,30
      Prado,Héroes,70
      Calle 100,Portal Norte,300
      Calle 100,Héroes,150
      Héroes,Portal Norte,500

      """,
  }

  expect_report(
    sample,
    "--fleet 36 --express 3:10 --express 4:10 --limit 20 --capacity 80",
    """
      A new plan is adopted. It saves an hour's riders 1.5 hours (0.2%).
      They spend 840.3 hours waiting and riding, against 841.8 before.
      This plan fits: its fullest bus carries 80, and the capacity is 80.

      Stopping patterns
                    Old local  Old express 1  Old express 2  New local  New express 1  New express 2
      Buses                16             10             10         12              8             16
      Portal Norte       stop           stop           stop       stop           stop           stop
      Toberín            stop              -              -       stop              -              -
      Alcalá             stop              -           stop       stop              -           stop
      Prado              stop              -              -       stop              -              -
      Calle 100          stop           stop           stop       stop           stop           stop
      Héroes             stop           stop           stop       stop           stop           stop

      Fullest buses
      Service        Segment                 Per bus  Buses  Needed
      Old local      Alcalá > Prado               25     16       5
      Old express 1  Portal Norte > Toberín       75     10      10
      Old express 2  Alcalá > Prado              *94     10      12
      New local      Alcalá > Prado               25     12       4
      New express 1  Portal Norte > Toberín       63      8       7
      New express 2  Alcalá > Prado               80     16      16

      Old plan's segment loads, in riders an hour
      Segment                 local  per bus  express 1  per bus  express 2  per bus
      Portal Norte > Toberín    552       16       1907       75       2081      *87
      Toberín > Alcalá          622       18       1907       75       2081      *87
      Alcalá > Prado            857       25       1907       75       2246      *94
      Prado > Calle 100         807       24       1907       75       2246      *94
      Calle 100 > Héroes        692       20       1180       46       1438       60
      Héroes > Calle 100          0        0        258       10        242       10
      Calle 100 > Prado           0        0        412       16        388       16
      Prado > Alcalá             30        1        412       16        388       16
      Alcalá > Toberín           30        1        412       16        388       16
      Toberín > Portal Norte      0        0        412       16        388       16

      New plan's segment loads, in riders an hour
      Segment                 local  per bus  express 1  per bus  express 2  per bus
      Portal Norte > Toberín    421       16       1285       63       2835       74
      Toberín > Alcalá          491       19       1285       63       2835       74
      Alcalá > Prado            651       25       1285       63       3074       80
      Prado > Calle 100         601       23       1285       63       3074       80
      Calle 100 > Héroes        526       20        800       39       1983       52
      Héroes > Calle 100          0        0        174        8        326        8
      Calle 100 > Prado           0        0        278       14        522       14
      Prado > Alcalá             30        1        278       14        522       14
      Alcalá > Toberín           30        1        278       14        522       14
      Toberín > Portal Norte      0        0        278       14        522       14

      Journeys that lose, in seconds (4,870 riders an hour)
      From          To            Riders    Old    New  Change
      Portal Norte  Toberín           60  142.5  160.0   +17.5
      Portal Norte  Prado             80  412.5  430.0   +17.5
      Toberín       Portal Norte       0  142.5  160.0   +17.5
      Toberín       Alcalá             0  122.5  140.0   +17.5
      Toberín       Prado             40  277.5  295.0   +17.5
      Toberín       Calle 100          0  402.5  420.0   +17.5
      Toberín       Héroes            90  577.5  595.0   +17.5
      Alcalá        Toberín            0  122.5  140.0   +17.5
      Alcalá        Prado              0  162.5  180.0   +17.5
      Prado         Portal Norte       0  412.5  430.0   +17.5
      Prado         Toberín           30  277.5  295.0   +17.5
      Prado         Alcalá             0  162.5  180.0   +17.5
      Prado         Calle 100          0  132.5  150.0   +17.5
      Prado         Héroes            70  307.5  325.0   +17.5
      Calle 100     Toberín            0  402.5  420.0   +17.5
      Calle 100     Prado              0  132.5  150.0   +17.5
      Héroes        Toberín            0  577.5  595.0   +17.5
      Héroes        Prado              0  307.5  325.0   +17.5
      Portal Norte  Calle 100       1500  408.1  410.0    +1.8
      Portal Norte  Héroes          2200  583.1  585.0    +1.8
      Calle 100     Portal Norte     300  408.1  410.0    +1.8
      Héroes        Portal Norte     500  583.1  585.0    +1.8

      Journeys that gain, in seconds (1,950 riders an hour)
      From          To            Riders    Old    New  Change
      Portal Norte  Alcalá           700  217.4  206.1   -11.2
      Alcalá        Portal Norte       0  217.4  206.1   -11.2
      Alcalá        Calle 100        300  247.4  236.1   -11.2
      Alcalá        Héroes           800  422.4  411.1   -11.2
      Calle 100     Alcalá             0  247.4  236.1   -11.2
      Héroes        Alcalá             0  422.4  411.1   -11.2
      Calle 100     Héroes           150  151.5  151.3    -0.2
      Héroes        Calle 100          0  151.5  151.3    -0.2

      """,
  )
}
