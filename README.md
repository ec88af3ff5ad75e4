# Where the Express Stops

This command helps the planners of a bus corridor choose where their express buses stop, and how many buses each service gets. You give it the stations, the trips between them and your fleet. It works out the old plan, which gives expresses the busiest stations, and looks for a new one that saves riders time in total, without making any journey longer by more than a limit that you set.

## Running it
Building it needs Stet, Python 3.11 and a C compiler. From this folder, run:

    stet build
    tmp/main example/stations.csv example/trips.csv --fleet 90 --express 6:30 --express 9:25 --limit 60

The example has stations of Bogotá's Autopista Norte, with invented times and counts. In its old plan, one express has 6 stops and 30 buses, and another has 9 stops and 25. The local, which stops everywhere, has the other 35. No journey may get more than 60 seconds longer. The report begins:

    A new plan is adopted. It saves an hour's riders 32.0 hours (2.0%).
    They spend 1535.9 hours waiting and riding, against 1568.0 before.

Then come both plans' stops and buses, their loads on each segment in each direction, and the journeys that lose and gain. If nothing better is found, the report says so and shows the old plan. If you move the program, keep the folder main.foreign beside it.

## Using your own corridor
| Input | Meaning |
|-|-|
| The stations file | Its columns are `station,seconds`. List the stations in order, each with the time from the one before for a bus that doesn't stop. Leave the first one's time empty. |
| The trips file | Its columns are `from,to,trips`, in riders an hour. A pair with no row has no riders, so a file that has lost its last rows is still accepted. |
| `--fleet BUSES` | This counts the buses of all services together. |
| `--express STOPS:BUSES` | Give this for each express of the old plan. Its stops include both terminals. Add one with 0 buses, as in `--express 2:0`, to let the search open another express. |
| `--limit SECONDS` | No journey may get longer by more than this. |
| `--capacity RIDERS` | One bus holds this many, which is a whole number from 1 up. It's optional. |
| `--stop STATION` | Every express of a new plan has to stop here. It's optional, and can be repeated. |
| `--dwell SECONDS` | A stop on the way adds this to a ride. The default is 45. |
| `--layover SECONDS` | A bus stands this long at each terminal. The default is 180. |
| `--restarts N` | More restarts search harder, and fewer are quicker. The default is 100. |

**Take care with quotes.** In both files, a row is one line, and a quoted cell that runs past its line's end is bad input, in any column or heading. That goes for a ditto mark (`"`) too, unless it's quoted as a spreadsheet would save it (`""""`).

The exit code is 0 with any report, even if its plan is overfull or skips a required stop. It's 2 for bad input, 1 if the estimator's answer fails a check, and 101 if the estimator crashes or gives a number that's out of range. It's 3 if the output couldn't be written, and 141 if its reader stopped early, as `head` does.

## How times are estimated
The old plan and all times and loads come from the planners' own Python module, legacy/express_plan.py, which the command calls in a sandbox. A journey's time is its wait plus its ride. A service's frequency is its buses divided by its round trip, so skipping stops also brings its buses round more often. Riders take the first bus among the services worth taking, and wait half the gap between those buses.

Nobody changes buses, and **times never count waiting for a bus with room. Without `--capacity`, crowding isn't counted at all, so read the "per bus" columns before using a plan.**

## Fitting on the buses
With `--capacity`, crowding is judged by the "per bus" figures, in whole riders, as the report prints them. A plan's overfill is how far its fullest bus is above the capacity, or 0 if it fits. A new plan still has to save time within the limit. Among such plans and the old one, the least overfill wins, and then the least total time.

The example's old plan has 62 riders on its fullest bus. If you add `--capacity 48`, the report begins:

    A new plan is adopted. It saves an hour's riders 30.5 hours (1.9%).
    They spend 1537.5 hours waiting and riding, against 1568.0 before.
    This plan fits: its fullest bus carries 48, and the capacity is 48.

If no plan that fits is found, the third line says that the plan is overfull. Any per bus figure above the capacity has a star, as in `*62`. The table `Fullest buses` gives each service's fullest segment. Its column `Needed` is the fewest buses on which the service would fit, if it kept its stops and its exact riders on every segment. That's 0 just for a service that carries nobody.

## Required stops
With `--stop`, every bus of a new plan stops at each station named, even if skipping one would be faster or fit better. An express that then stops everywhere is merged into the local. Names are matched as in the trips file, and one that isn't a station is bad input. If you add `--stop Virrey --stop "Calle 100"` to the first example, the report begins:

    A new plan is adopted. It saves an hour's riders 18.4 hours (1.2%).
    They spend 1549.5 hours waiting and riding, against 1568.0 before.
    Required stops: Calle 100, Virrey (skipped in the old plan).

The old plan is worked out as without `--stop`. If it skips a named station, a new plan needn't save time. But it still has to keep the limit, and may be neither slower in total nor more overfull than the old one. **If no such plan is found, the old plan stays, and still skips the stations that are marked.** That happens on the example with `--stop Prado`.

## How it searches, and how long that takes
The search changes stops and moves buses for as long as that helps. Then it restarts, by shaking its best plan with random changes and improving it again. The same input always gives the same plan.

After its restarts, it tries every plan that makes the required stops if there are no more than 50,000, and so finds the best. If there are more, it restarts up to as often again, this time passing through plans that break the limit to reach good ones that keep it. **On such a corridor it may miss the best plan,** or one that fits or makes the required stops. More restarts make that less likely.

The example takes about 5 seconds, and 40 stations with two expresses take about 2 minutes. However few the restarts, trying every plan takes up to about 20 seconds on a short corridor, or about a minute on 40 stations with most of them required. A capacity that no bus comes near makes the search up to about a third slower, and one that most plans exceed can make it several times as slow.

## What's proved
The program checks each plan that the search proposes. It's proved that those checks are right and can't be skipped, so these hold for the adopted plan, whatever the search tries. Times and loads here are the estimator's.

- Every trip is possible on one bus, and the buses add up exactly to the fleet. The local stops everywhere, every service stops at both terminals, and there are no more expresses than you gave.
- No journey is longer than under the old plan by more than your limit.
- A new plan never costs riders more time in total. It saves some, unless the old plan skips a required stop. Rounding lets no plan past this rule or the limit.
- In a new plan, no bus passes a required stop.
- With a capacity, the plan is never more overfull than the old one. The line on whether it fits says that it does just when no per bus figure is above the capacity.

It's also proved that a proposed plan replaces the best so far just when it keeps these rules and is better, and that every plan is estimated with your options and with what was read from your files. The report is made from the chosen plan, and a run that succeeds prints all of it. Its loads are rounded to the nearest rider with halves up, `Needed` is the fewest buses that would do, and each journey whose time changed is passed once to the table of losses or of gains.

Some things are checked on every run, which ends with no report if one fails. The old plan has to keep the first rule above, with just the expresses that you gave. The loads have to add up to the trips, with no riders on a service that has no buses, and no change in a service's load where it doesn't stop.

## What's only tested
- **That the estimator and the old rule are right.** Times and loads are compared with a slow model in exact fractions, and the old rule is tried on random trips.
- **Reading your files and options, and writing the report's text,** including that each line and table gets into it. Scripts read whole reports back and check them, on corridors of up to 40 stations.
- **That a run succeeds, how fast it is and how good the search is.** So "The old plan stays" doesn't prove that there's no better one. On small corridors, the tests compare the adopted plan with every other. On larger ones, they check that no change of one stop or one bus improves it, and that a looser limit never saves much less.
- **That services with the same stops are merged, and that the same input gives the same plan.**

`stet prove --thorough` runs the proofs, and `stet test --thorough --scripts` runs the tests. The test of looser limits takes minutes, so it's run by hand, from slow/looser_limits.py. NOTES.md has the finer rules, and AGENTS.md says where things are in the code.
