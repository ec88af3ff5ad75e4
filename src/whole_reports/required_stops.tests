// How --stop changes which plan is adopted, and what the report says of it.
import server/scenarios
import ../main { Sample, expect_report }

test "an express is made to stop at a station that the old plan skips" with scenarios {
  sample = Sample {
    stations: """
      station,seconds
      Portal Norte,
      Toberín,150
      Prado,100
      Calle 100,120
      Héroes,100
      """,
    trips: """
      from,to,trips
      Portal Norte,Toberín,20
      Portal Norte,Prado,600
      Portal Norte,Héroes,2400
      Toberín,Prado,10
      Toberín,Héroes,10
      Prado,Héroes,20
      Calle 100,Toberín,10
      Calle 100,Héroes,300
      """,
  }

  expect_report(
    sample,
    "--fleet 19 --express 2:15 --limit 60 --stop Prado",
    """
      A new plan is adopted. It saves an hour's riders 2.8 hours (0.6%).
      They spend 454.3 hours waiting and riding, against 457.1 before.
      Required stops: Prado (skipped in the old plan).

      Stopping patterns
                    Old local  Old express 1  New local  New express 1
      Buses                 4             15          5             14
      Portal Norte       stop           stop       stop           stop
      Toberín            stop              -       stop              -
      Prado              stop              -       stop           stop
      Calle 100          stop              -       stop              -
      Héroes             stop           stop       stop           stop

      Old plan's segment loads, in riders an hour
      Segment                 local  per bus  express 1  per bus
      Portal Norte > Toberín    620       68       2400       58
      Toberín > Prado           620       68       2400       58
      Prado > Calle 100          30        3       2400       58
      Calle 100 > Héroes        330       36       2400       58
      Héroes > Calle 100          0        0          0        0
      Calle 100 > Prado          10        1          0        0
      Prado > Toberín            10        1          0        0
      Toberín > Portal Norte      0        0          0        0

      New plan's segment loads, in riders an hour
      Segment                 local  per bus  express 1  per bus
      Portal Norte > Toberín    164       14       2856       79
      Toberín > Prado           164       14       2856       79
      Prado > Calle 100          15        1       2415       67
      Calle 100 > Héroes        315       27       2415       67
      Héroes > Calle 100          0        0          0        0
      Calle 100 > Prado          10        1          0        0
      Prado > Toberín            10        1          0        0
      Toberín > Portal Norte      0        0          0        0

      Journeys that lose, in seconds (2,400 riders an hour)
      From          To            Riders    Old    New  Change
      Portal Norte  Héroes          2400  513.3  564.6   +51.3
      Héroes        Portal Norte       0  513.3  564.6   +51.3

      Journeys that gain, in seconds (970 riders an hour)
      From          To            Riders    Old    New  Change
      Portal Norte  Prado            600  491.3  298.5  -192.7
      Prado         Portal Norte       0  491.3  298.5  -192.7
      Prado         Héroes            20  461.3  268.5  -192.7
      Héroes        Prado              0  461.3  268.5  -192.7
      Portal Norte  Toberín           20  346.3  307.0   -39.3
      Portal Norte  Calle 100          0  656.3  617.0   -39.3
      Toberín       Portal Norte       0  346.3  307.0   -39.3
      Toberín       Prado             10  296.3  257.0   -39.3
      Toberín       Calle 100          0  461.3  422.0   -39.3
      Toberín       Héroes            10  606.3  567.0   -39.3
      Prado         Toberín            0  296.3  257.0   -39.3
      Prado         Calle 100          0  316.3  277.0   -39.3
      Calle 100     Portal Norte       0  656.3  617.0   -39.3
      Calle 100     Toberín           10  461.3  422.0   -39.3
      Calle 100     Prado              0  316.3  277.0   -39.3
      Calle 100     Héroes           300  296.3  257.0   -39.3
      Héroes        Toberín            0  606.3  567.0   -39.3
      Héroes        Calle 100          0  296.3  257.0   -39.3

      """,
  )
}

test "an express keeps a required stop that it already makes" with scenarios {
  sample = Sample {
    stations: "station,seconds\nPortal Norte,\nToberín,70\nPrado,150\nCalle 100,80\nHéroes,160\n",
    trips: """
      from,to,trips
      Portal Norte,Toberín,10
      Portal Norte,Prado,300
      Portal Norte,Calle 100,20
      Portal Norte,Héroes,2400
      Toberín,Prado,30
      Toberín,Héroes,10
      Prado,Calle 100,300
      Prado,Héroes,50
      Calle 100,Héroes,10
      """,
  }

  expect_report(
    sample,
    "--fleet 17 --express 3:7 --limit 90 --stop Prado",
    """
      A new plan is adopted. It saves an hour's riders 17.5 hours (3.9%).
      They spend 430.0 hours waiting and riding, against 447.5 before.
      Required stops: Prado.

      Stopping patterns
                    Old local  Old express 1  New local  New express 1
      Buses                10              7          5             12
      Portal Norte       stop           stop       stop           stop
      Toberín            stop              -       stop              -
      Prado              stop           stop       stop           stop
      Calle 100          stop              -       stop              -
      Héroes             stop           stop       stop           stop

      Old plan's segment loads, in riders an hour
      Segment                 local  per bus  express 1  per bus
      Portal Norte > Toberín   1537       66       1193       65
      Toberín > Prado          1567       67       1193       65
      Prado > Calle 100        1697       73       1083       59
      Calle 100 > Héroes       1387       60       1083       59
      Héroes > Calle 100          0        0          0        0
      Calle 100 > Prado           0        0          0        0
      Prado > Toberín             0        0          0        0
      Toberín > Portal Norte      0        0          0        0

      New plan's segment loads, in riders an hour
      Segment                 local  per bus  express 1  per bus
      Portal Norte > Toberín    111       10       2619       83
      Toberín > Prado           141       12       2619       83
      Prado > Calle 100         343       30       2437       77
      Calle 100 > Héroes         33        3       2437       77
      Héroes > Calle 100          0        0          0        0
      Calle 100 > Prado           0        0          0        0
      Prado > Toberín             0        0          0        0
      Toberín > Portal Norte      0        0          0        0

      Journeys that lose, in seconds (380 riders an hour)
      From          To            Riders    Old    New  Change
      Portal Norte  Toberín           10  147.5  225.0   +77.5
      Portal Norte  Calle 100         20  467.5  545.0   +77.5
      Toberín       Portal Norte       0  147.5  225.0   +77.5
      Toberín       Prado             30  227.5  305.0   +77.5
      Toberín       Calle 100          0  352.5  430.0   +77.5
      Toberín       Héroes            10  557.5  635.0   +77.5
      Prado         Toberín            0  227.5  305.0   +77.5
      Prado         Calle 100        300  157.5  235.0   +77.5
      Calle 100     Portal Norte       0  467.5  545.0   +77.5
      Calle 100     Toberín            0  352.5  430.0   +77.5
      Calle 100     Prado              0  157.5  235.0   +77.5
      Calle 100     Héroes            10  237.5  315.0   +77.5
      Héroes        Toberín            0  557.5  635.0   +77.5
      Héroes        Calle 100          0  237.5  315.0   +77.5

      Journeys that gain, in seconds (2,750 riders an hour)
      From          To            Riders    Old    New  Change
      Portal Norte  Héroes          2400  598.5  562.1   -36.4
      Héroes        Portal Norte       0  598.5  562.1   -36.4
      Portal Norte  Prado            300  288.4  273.8   -14.5
      Prado         Portal Norte       0  288.4  273.8   -14.5
      Prado         Héroes            50  308.4  293.8   -14.5
      Héroes        Prado              0  308.4  293.8   -14.5

      """,
  )
}

test "an express that has to stop everywhere becomes more local buses" with scenarios {
  sample = Sample {
    stations: "station,seconds\nPortal Norte,\nToberín,80\nPrado,120\nHéroes,150\n",
    trips: """
      from,to,trips
      Portal Norte,Toberín,0
      Portal Norte,Prado,20
      Portal Norte,Héroes,300
      Toberín,Prado,30
      Toberín,Héroes,10
      Prado,Portal Norte,50
      Prado,Héroes,20
      Héroes,Portal Norte,20
      Héroes,Prado,600
      """,
  }

  expect_report(
    sample,
    "--fleet 14 --express 2:5 --limit 90 --stop Toberín --stop Prado",
    """
      A new plan is adopted. It saves an hour's riders 1.6 hours (1.9%).
      They spend 84.5 hours waiting and riding, against 86.1 before.
      Required stops: Toberín (skipped in the old plan), Prado (skipped in the old plan).

      Stopping patterns
                    Old local  Old express 1  New local  New express 1
      Buses                 9              5         14              0
      Portal Norte       stop           stop       stop              -
      Toberín            stop              -       stop              -
      Prado              stop              -       stop              -
      Héroes             stop           stop       stop              -

      Old plan's segment loads, in riders an hour
      Segment                 local  per bus  express 1  per bus
      Portal Norte > Toberín    202        8        118        7
      Toberín > Prado           242        9        118        7
      Prado > Héroes            212        8        118        7
      Héroes > Prado            612       23          8        0
      Prado > Toberín            62        2          8        0
      Toberín > Portal Norte     62        2          8        0

      New plan's segment loads, in riders an hour
      Segment                 local  per bus
      Portal Norte > Toberín    320        8
      Toberín > Prado           360        9
      Prado > Héroes            330        8
      Héroes > Prado            620       15
      Prado > Toberín            70        2
      Toberín > Portal Norte     70        2

      Journeys that lose, in seconds (320 riders an hour)
      From          To            Riders    Old    New  Change
      Portal Norte  Héroes           300  446.3  484.3   +38.0
      Héroes        Portal Norte      20  446.3  484.3   +38.0

      Journeys that gain, in seconds (730 riders an hour)
      From          To            Riders    Old    New  Change
      Portal Norte  Toberín            0  148.9  124.3   -24.6
      Portal Norte  Prado             20  313.9  289.3   -24.6
      Toberín       Portal Norte       0  148.9  124.3   -24.6
      Toberín       Prado             30  188.9  164.3   -24.6
      Toberín       Héroes            10  383.9  359.3   -24.6
      Prado         Portal Norte      50  313.9  289.3   -24.6
      Prado         Toberín            0  188.9  164.3   -24.6
      Prado         Héroes            20  218.9  194.3   -24.6
      Héroes        Toberín            0  383.9  359.3   -24.6
      Héroes        Prado            600  218.9  194.3   -24.6

      """,
  )
}

test "an old plan that makes the required stops stays if no other is better" with scenarios {
  sample = Sample {
    stations: "station,seconds\nPortal Norte,\nToberín,120\nPrado,160\nHéroes,70\n",
    trips: """
      from,to,trips
      Portal Norte,Toberín,30
      Portal Norte,Héroes,900
      Toberín,Prado,50
      Toberín,Héroes,20
      Prado,Toberín,150
      """,
  }

  expect_report(
    sample,
    "--fleet 14 --express 3:8 --limit 90 --stop Toberín",
    """
      The old plan stays: no better plan was found that makes the required stops.
      An hour's riders spend 131.6 hours waiting and riding.
      Required stops: Toberín.

      Stopping patterns
                    Old local  Old express 1
      Buses                 6              8
      Portal Norte       stop           stop
      Toberín            stop           stop
      Prado              stop              -
      Héroes             stop           stop

      Old plan's segment loads, in riders an hour
      Segment                 local  per bus  express 1  per bus
      Portal Norte > Toberín    382       22        548       22
      Toberín > Prado           427       25        543       22
      Prado > Héroes            377       22        543       22
      Héroes > Prado              0        0          0        0
      Prado > Toberín           150        9          0        0
      Toberín > Portal Norte      0        0          0        0

      """,
  )
}

test "required stops, even terminals, are listed once each in the corridor's order" with scenarios {
  sample = Sample {
    stations: """
      station,seconds
      Portal Norte,
      Toberín,70
      Alcalá,90
      Prado,100
      Calle 100,100
      Héroes,70
      """,
    trips: """
      from,to,trips
      Portal Norte,Toberín,0
      Portal Norte,Alcalá,10
      Portal Norte,Prado,20
      Portal Norte,Calle 100,600
      Portal Norte,Héroes,300
      Toberín,Alcalá,10
      Toberín,Prado,300
      Toberín,Calle 100,30
      Alcalá,Calle 100,600
      Prado,Portal Norte,300
      Prado,Calle 100,150
      Héroes,Alcalá,50
      """,
  }

  expect_report(
    sample,
    "--fleet 12 --express 3:6 --limit 90 "
      + "--stop 'Calle 100' --stop Héroes --stop ' Toberín ' --stop 'Calle 100'",
    """
      A new plan is adopted. It saves an hour's riders 5.4 hours (1.9%).
      They spend 279.9 hours waiting and riding, against 285.3 before.
      Required stops: Toberín (skipped in the old plan), Calle 100, Héroes.

      Stopping patterns
                    Old local  Old express 1  New local  New express 1
      Buses                 6              6          9              3
      Portal Norte       stop           stop       stop           stop
      Toberín            stop              -       stop           stop
      Alcalá             stop              -       stop              -
      Prado              stop              -       stop           stop
      Calle 100          stop           stop       stop           stop
      Héroes             stop           stop       stop           stop

      Old plan's segment loads, in riders an hour
      Segment                 local  per bus  express 1  per bus
      Portal Norte > Toberín     30        2        900       55
      Toberín > Alcalá          370       27        900       55
      Alcalá > Prado            950       69        900       55
      Prado > Calle 100         780       57        900       55
      Calle 100 > Héroes          0        0        300       18
      Héroes > Calle 100         50        4          0        0
      Calle 100 > Prado          50        4          0        0
      Prado > Alcalá            350       26          0        0
      Alcalá > Toberín          300       22          0        0
      Toberín > Portal Norte    300       22          0        0

      New plan's segment loads, in riders an hour
      Segment                 local  per bus  express 1  per bus
      Portal Norte > Toberín    690       34        240       33
      Toberín > Alcalá          944       46        326       45
      Alcalá > Prado           1524       74        326       45
      Prado > Calle 100        1398       68        282       39
      Calle 100 > Héroes        222       11         78       11
      Héroes > Calle 100         50        2          0        0
      Calle 100 > Prado          50        2          0        0
      Prado > Alcalá            272       13         78       11
      Alcalá > Toberín          222       11         78       11
      Toberín > Portal Norte    222       11         78       11

      Journeys that lose, in seconds (900 riders an hour)
      From          To            Riders    Old    New  Change
      Portal Norte  Calle 100        600  469.2  548.1   +78.9
      Portal Norte  Héroes           300  584.2  663.1   +78.9
      Calle 100     Portal Norte       0  469.2  548.1   +78.9
      Héroes        Portal Norte       0  584.2  663.1   +78.9
      Calle 100     Héroes             0  129.7  134.9    +5.2
      Héroes        Calle 100          0  129.7  134.9    +5.2

      Journeys that gain, in seconds (1,470 riders an hour)
      From          To            Riders    Old    New  Change
      Portal Norte  Prado             20  481.7  403.1   -78.6
      Toberín       Prado            300  366.7  288.1   -78.6
      Toberín       Calle 100         30  511.7  433.1   -78.6
      Toberín       Héroes             0  626.7  548.1   -78.6
      Prado         Portal Norte     300  481.7  403.1   -78.6
      Prado         Toberín            0  366.7  288.1   -78.6
      Calle 100     Toberín            0  511.7  433.1   -78.6
      Héroes        Toberín            0  626.7  548.1   -78.6
      Portal Norte  Toberín            0  201.7  134.9   -66.8
      Toberín       Portal Norte       0  201.7  134.9   -66.8
      Prado         Calle 100        150  231.7  164.9   -66.8
      Prado         Héroes             0  346.7  279.9   -66.8
      Calle 100     Prado              0  231.7  164.9   -66.8
      Héroes        Prado              0  346.7  279.9   -66.8
      Portal Norte  Alcalá            10  336.7  292.8   -43.9
      Toberín       Alcalá            10  221.7  177.8   -43.9
      Alcalá        Portal Norte       0  336.7  292.8   -43.9
      Alcalá        Toberín            0  221.7  177.8   -43.9
      Alcalá        Prado              0  231.7  187.8   -43.9
      Alcalá        Calle 100        600  376.7  332.8   -43.9
      Alcalá        Héroes             0  491.7  447.8   -43.9
      Prado         Alcalá             0  231.7  187.8   -43.9
      Calle 100     Alcalá             0  376.7  332.8   -43.9
      Héroes        Alcalá            50  491.7  447.8   -43.9

      """,
  )
}

test "the required stops are listed after the line on whether the plan fits" with scenarios {
  sample = Sample {
    stations: "station,seconds\nPortal Norte,\nToberín,80\nPrado,80\nCalle 100,130\nHéroes,140\n",
    trips: """
      from,to,trips
      Portal Norte,Toberín,20
      Portal Norte,Calle 100,30
      Portal Norte,Héroes,900
      Toberín,Prado,80
      Toberín,Calle 100,30
      Prado,Calle 100,300
      Calle 100,Prado,10
      Calle 100,Héroes,20
      """,
  }

  expect_report(
    sample,
    "--fleet 12 --express 3:6 --limit 60 --capacity 45 --stop 'Calle 100'",
    """
      A new plan is adopted. It saves an hour's riders 0.1 hours (0.0%).
      They spend 180.1 hours waiting and riding, against 180.2 before.
      This plan fits: its fullest bus carries 43, and the capacity is 45.
      Required stops: Calle 100 (skipped in the old plan).

      Stopping patterns
                    Old local  Old express 1  New local  New express 1
      Buses                 6              6          5              7
      Portal Norte       stop           stop       stop           stop
      Toberín            stop              -       stop              -
      Prado              stop           stop       stop           stop
      Calle 100          stop              -       stop           stop
      Héroes             stop           stop       stop           stop

      Fullest buses
      Service        Segment                 Per bus  Buses  Needed
      Old local      Prado > Calle 100           *54      6       8
      Old express 1  Portal Norte > Toberín       29      6       4
      New local      Prado > Calle 100            43      5       5
      New express 1  Prado > Calle 100            41      7       7

      Old plan's segment loads, in riders an hour
      Segment                 local  per bus  express 1  per bus
      Portal Norte > Toberín    471       32        479       29
      Toberín > Prado           561       39        479       29
      Prado > Calle 100         781      *54        479       29
      Calle 100 > Héroes        441       30        479       29
      Héroes > Calle 100          0        0          0        0
      Calle 100 > Prado          10        1          0        0
      Prado > Toberín             0        0          0        0
      Toberín > Portal Norte      0        0          0        0

      New plan's segment loads, in riders an hour
      Segment                 local  per bus  express 1  per bus
      Portal Norte > Toberín    393       33        557       31
      Toberín > Prado           483       40        557       31
      Prado > Calle 100         524       43        736       41
      Calle 100 > Héroes        369       31        551       31
      Héroes > Calle 100          0        0          0        0
      Calle 100 > Prado           4        0          6        0
      Prado > Toberín             0        0          0        0
      Toberín > Portal Norte      0        0          0        0

      Journeys that lose, in seconds (1,030 riders an hour)
      From          To            Riders    Old    New  Change
      Prado         Héroes             0  349.1  374.8   +25.7
      Héroes        Prado              0  349.1  374.8   +25.7
      Portal Norte  Toberín           20  204.2  229.0   +24.8
      Toberín       Portal Norte       0  204.2  229.0   +24.8
      Toberín       Prado             80  204.2  229.0   +24.8
      Toberín       Calle 100         30  379.2  404.0   +24.8
      Toberín       Héroes             0  564.2  589.0   +24.8
      Prado         Toberín            0  204.2  229.0   +24.8
      Calle 100     Toberín            0  379.2  404.0   +24.8
      Héroes        Toberín            0  564.2  589.0   +24.8
      Portal Norte  Héroes           900  575.2  597.9   +22.7
      Héroes        Portal Norte       0  575.2  597.9   +22.7

      Journeys that gain, in seconds (360 riders an hour)
      From          To            Riders    Old    New  Change
      Portal Norte  Calle 100         30  504.2  412.9   -91.3
      Calle 100     Portal Norte       0  504.2  412.9   -91.3
      Prado         Calle 100        300  254.2  189.8   -64.3
      Calle 100     Prado             10  254.2  189.8   -64.3
      Calle 100     Héroes            20  264.2  199.8   -64.3
      Héroes        Calle 100          0  264.2  199.8   -64.3
      Portal Norte  Prado              0  239.1  237.9    -1.2
      Prado         Portal Norte       0  239.1  237.9    -1.2

      """,
  )
}

test "with a capacity too, the first line speaks of the required stops" with scenarios {
  sample = Sample {
    stations: "station,seconds\nPortal Norte,\nToberín,190\nPrado,130\nHéroes,140\n",
    trips: """
      from,to,trips
      Portal Norte,Toberín,10
      Portal Norte,Héroes,900
      Toberín,Prado,80
      Prado,Portal Norte,600
      Prado,Héroes,600
      Héroes,Toberín,20
      """,
  }

  expect_report(
    sample,
    "--fleet 22 --express 3:17 --express 2:0 --limit 60 --capacity 30 --stop Prado",
    """
      The old plan stays: no better plan was found that makes the required stops.
      An hour's riders spend 234.6 hours waiting and riding.
      This plan is overfull: its fullest bus carries 31, and the capacity is 30.
      Required stops: Prado.

      Stopping patterns
                    Old local  Old express 1  Old express 2
      Buses                 5             17              0
      Portal Norte       stop           stop              -
      Toberín            stop              -              -
      Prado              stop           stop              -
      Héroes             stop           stop              -

      Fullest buses
      Service        Segment         Per bus  Buses  Needed
      Old local      Prado > Héroes       11      5       2
      Old express 1  Prado > Héroes      *31     17      18

      Old plan's segment loads, in riders an hour
      Segment                 local  per bus  express 1  per bus
      Portal Norte > Toberín     10        1        900       20
      Toberín > Prado            80        6        900       20
      Prado > Héroes            130       11       1370      *31
      Héroes > Prado             20        2          0        0
      Prado > Toberín            20        2        600       13
      Toberín > Portal Norte      0        0        600       13

      """,
  )
}
