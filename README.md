# Where the Express Stops

Chooses the stops of a corridor's express buses, and each service's share of the fleet, by riders' total time. It starts from the old plan, which gives expresses the busiest stations, and searches for a better one. The old rule and the time estimator are the planners' Python module, legacy/express_plan.py, which the command calls in a sandbox.

## Running it
Build it with `stet build`, which needs Python 3.11 and a C compiler. The program needs the folder main.foreign beside it.

    tmp/main example/stations.csv example/trips.csv --fleet 90 --express 6:30 --express 9:25 --limit 60

The example has stations of Bogotá's Autopista Norte, with invented times and counts. Its report begins:

    A new plan is adopted. It saves an hour's riders 32.0 hours (2.0%).
    They spend 1535.9 hours waiting and riding, against 1568.0 before.

Then come both plans' stopping patterns and buses, their loads on each segment in each direction, and the journeys that lose and gain. If nothing better is found, it says so and prints the old plan.

| Input | Meaning |
|-|-|
| The stations file | `station,seconds`: each station in order, and the time from the one before for a bus that doesn't stop. Leave the first one's empty. |
| The trips file | `from,to,trips`: riders an hour. A pair with no row has none. |
| `--fleet BUSES` | The buses of all services together. |
| `--express STOPS:BUSES` | One express of the old plan: its number of stops, with both terminals, and its buses. The local has the other buses. Add one with 0 buses, as in `--express 2:0`, to let the search open another express. |
| `--limit SECONDS` | The most that any journey may get longer. |
| `--capacity RIDERS` | The most that one bus holds, from 1 up. With it, the search looks for a plan that fits, as described below. |
| `--stop STATION` | A station where every express of a new plan has to stop, as described below. It can be repeated. |
| `--dwell SECONDS` | What a stop on the way adds to a ride. The default is 45. |
| `--layover SECONDS` | How long a bus stands at each terminal. The default is 180. |
| `--restarts N` | How many times the search shakes its best plan and tries again, before it goes on as described below. The default is 100. |

In both files, a row is one line. A quoted cell that runs past its line's end is bad input, in any column or heading. That goes for a ditto mark (`"`) too, unless it's quoted as a spreadsheet would save it (`""""`).

The example takes about 5 seconds, and 40 stations with two expresses about 2 minutes. Fewer restarts are quicker. The exit code is 0 with a report, 2 for bad input, 1 if the Python's answer fails a check, 3 if the output couldn't be written, 141 if its reader stopped early, as `head` does, and 101 if the Python crashes or gives a number that's out of range.

## The search
After its restarts, the search tries every plan if the corridor has no more than 50,000, and so finds the best. That takes up to about 20 seconds on a short corridor, however few the restarts.

On a larger one, it restarts up to as often again, for about two thirds of the work so far. This time it may go beyond the limit or the capacity at a rising price, which finds good plans that a tight limit hides. Only a plan that keeps the rules is adopted. It may still miss the best one, and more restarts make that less likely.

## Fitting on the buses
With `--capacity`, crowding is judged by the "per bus" figures, in whole riders, as the load tables print them. Every load is rounded to the nearest rider, and an exact half goes up. A plan's overfill is how far its fullest bus is above the capacity, or 0 if it fits. A new plan still has to save time within the limit. Among such plans and the old one, the least overfill wins, and then the least total time. **Times still don't count waiting for a bus with room.**

The example's old plan has 62 riders on its fullest bus. With `--capacity 48`, the report begins:

    A new plan is adopted. It saves an hour's riders 30.5 hours (1.9%).
    They spend 1537.5 hours waiting and riding, against 1568.0 before.
    This plan fits: its fullest bus carries 48, and the capacity is 48.

If no plan that fits is found, the third line says that the plan is overfull, and the exit code is still 0. After the stopping patterns, the table `Fullest buses` gives each service's fullest segment, and as `Needed`, the fewest buses on which it would fit, if it kept its stops and its exact riders an hour on every segment. That's 0 just for a service that carries nobody. There and in the load tables, a per bus figure above the capacity has a star, as in `*62`.

A capacity that no bus comes near makes the search up to about a third slower. One that most plans exceed can make it several times as slow, since most plans' loads are then needed. With more than 50,000 plans, it may miss one that fits.

## Required stops
With `--stop`, each express that has buses in a new plan stops at every station named, even if skipping one would be faster or fit better. An express that then stops everywhere is merged into the local. Names are matched as in the trips file, and one that isn't a station is bad input. With `--stop Virrey --stop "Calle 100"`, the example's report begins:

    A new plan is adopted. It saves an hour's riders 18.4 hours (1.2%).
    They spend 1549.5 hours waiting and riding, against 1568.0 before.
    Required stops: Calle 100, Virrey (skipped in the old plan).

The old plan is worked out as without `--stop`. If it skips a named station, a new plan needn't save time. But it still has to keep the limit, and may be neither slower in total nor more overfull than the old one. **If no such plan is found, the old plan stays, and still skips the stations that are marked.** The exit code is 0 then too. That happens on the example with `--stop Prado`.

Every plan that makes the stops is tried if there are no more than 50,000. On 40 stations, with most of them named, that takes about a minute. If there are more, the search may miss one.

## The estimator
A service's frequency is its buses divided by its round trip, so skipping stops also brings its buses round more often. Riders take the first bus among the services worth taking, and wait half the gap between those buses. Nobody changes buses or waits for a bus with room. **Without `--capacity`, crowding isn't counted at all, so read the "per bus" columns before using a plan.**

## What's proved
These hold for the adopted plan, which is the old one if that stays. They hold whatever the search tries and whatever Python answers: each proposed plan is checked as the program runs, and the proofs show that the checks are right and can't be skipped.

- Every trip is possible on one service that has a bus.
- The buses add up exactly to `--fleet`.
- The local stops everywhere, and every service stops at both terminals. A new plan may leave the local no buses, but only if the expresses carry every trip.
- There are no more expresses than were given. In the old plan, each has the buses and the number of stops that were given.
- In a new plan, no bus passes a station named by `--stop` without stopping. If the old plan stays, its buses still may.
- No journey is longer than under the old plan by more than `--limit`.
- A new plan never has more total passenger time than the old one, however well it fits. It has less, unless the old one skips a required stop.
- With `--capacity`, the plan is never more overfull than the old one, counting every service that has buses. So if the old plan fits, the adopted one does.
- A plan that's checked replaces the best so far just when it keeps these rules and is better. Better means less total time, or with a capacity, less overfill and then less total time. A tie is enough against an old plan that skips a required stop.

The two rules on time are checked twice: by the estimator's times, rounded to the millisecond, and by each journey's exact change, rounded up.

These hold for the run as a whole.

- The stations and the trips are parsed from what was read for each one's file, and the trips are matched to those stations.
- The required stops are the stations that `--stop` names, and no others. No plan is chosen if a name isn't a station's.
- The old rule is asked about the trips that were read, and the command line's fleet and expresses.
- A plan's times and changes are the ones that the old module gave for that plan's services. Every plan is timed with the running times that were read, `--dwell` and `--layover`.
- A plan's loads are the ones that the old module gave for that plan's services, on that same corridor, with the trips that were read. A table of loads is made for the old plan and for the adopted one. Without a capacity, loads are worked out for no other.
- Each figure in those tables, an hour or per bus, is the old module's exact load, rounded to the nearest rider, with halves up.
- With a capacity, those tables are made from the very figures that the plan was chosen by. The line on whether it fits is made from the adopted plan's, and says that it fits just when none of them is above `--capacity`.
- The buses that are worked out for `Needed` are enough for each of the service's exact loads, and no fewer would be.
- The search shakes a plan `--restarts` times, and at most as often again to search beyond the limit at a price.
- The report is made from the plan that the search returned, and a run that succeeds prints all of it.
- With a new plan, each journey whose time changed is passed once to the table of losses or of gains, whichever fits, with its riders and both times. No other journey is.

The proofs leave these to the tests.

- That Python's times, exact changes and loads are right.
- Reading the text of the two files, and writing the text of the report, including that each line and table gets into it.
- That a run succeeds, and which plans the search tries. So "The old plan stays" doesn't prove that there's no better one.

## What's checked on every run
The run ends with no report if one of these fails. It's proved that no old plan or loads get past them.

- The old plan keeps the first four rules above.
- The loads on each segment add up exactly to the trips that cross it in that direction.
- A service with no buses carries nobody, and no service's load changes at a station that it skips.
- A service's buses an hour are above zero just when it has buses.

## What's only tested
- The Python. Times, each service's share of the riders and its buses an hour are compared with a slow model in exact fractions, ties included. The old rule's ranking is tried on random trips, and the conversion to milliseconds on examples. On 80 close calls, and in the scripts below, that model also confirms that the printed plan keeps the limit and saves time.
- Reading the command line and the files, with each separator, and with quotes, spaces and extra columns. With stray quotes in any column or heading, every line is read as a row, or the file is refused.
- The report's text: its patterns, loads, riders per bus, stars, fullest buses, required stops, journeys and totals, and that the line on whether the plan fits is in it. Scripts read the whole report back and check it against the old module, on 62 short corridors and one of 40 stations. All but two of them are run with a capacity, with required stops and with neither.
- That the printed loads are the slow model's, exactly. That's tried on all of those reports, on 40 with a load that ends in a half, and on 20 with huge numbers. In each report with a capacity, that model's riders also fit on the printed `Needed` buses, and not on one fewer.
- That a new plan merges services with the same stops, and that the same input gives the same plan.
- How good the search is. It finds the best of all plans on the tests' corridors of seven stations with one express, of six with two, and of five with three. On those of eleven, no change of one stop or one bus improves its plan. It may miss the best on others.
- How good it is under a tight limit. On the example, no limit from 20 to 60 saves over half an hour less than a tighter one. The same goes for eight limits on each of twelve other corridors. That takes minutes, so it's in slow/looser_limits.py, which `stet test` doesn't run.
- That with a capacity that no bus comes near, loads are worked out for at most one plan in six.
- How good it is with a capacity. It finds the best of all plans on the tests' corridors of four stations, and on those of eleven, no change of one stop or one bus improves its plan. On the example, `--capacity 48` finds a plan that fits within half a minute.
- How good it is with required stops. It finds the best of all plans on the tests' corridors of six stations, with a capacity and without, and on those of eleven, no change of one stop or one bus improves its plan.
