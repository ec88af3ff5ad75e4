# Where the Express Stops

Chooses the stops of a corridor's express buses, and each service's share of the fleet, by riders' total time. It starts from the old plan, which gives expresses the busiest stations, and searches for a better one. The old rule and the time estimator are the planners' Python module, legacy/express_plan.py, which the command calls in a sandbox.

## Running it
Build it with `stet build`, which needs Python 3.11 and a C compiler. The program needs the folder main.foreign beside it.

    tmp/main example/stations.csv example/trips.csv --fleet 90 --express 6:30 --express 9:25 --limit 60

The example has stations of Bogotá's Autopista Norte, with invented times and counts. Its report begins:

    A new plan is adopted. It saves an hour's riders 32.0 hours (2.0%).
    They spend 1535.9 hours waiting and riding, against 1568.0 before.

Then come both plans' stopping patterns and buses, their loads on each segment in each direction, and the journeys that lose and gain. If nothing better is found, it says so and prints the old plan.

| Input | Meaning |
|-|-|
| The stations file | `station,seconds`: each station in order, and the time from the one before for a bus that doesn't stop. Leave the first one's empty. |
| The trips file | `from,to,trips`: riders an hour. A pair with no row has none. |
| `--fleet BUSES` | The buses of all services together. |
| `--express STOPS:BUSES` | One express of the old plan: its number of stops, with both terminals, and its buses. The local has the other buses. Add one with 0 buses, as in `--express 2:0`, to let the search open another express. |
| `--limit SECONDS` | The most that any journey may get longer. |
| `--dwell SECONDS` | What a stop on the way adds to a ride. The default is 45. |
| `--layover SECONDS` | How long a bus stands at each terminal. The default is 180. |
| `--restarts N` | How many times the search shakes its best plan and tries again. The default is 100. |

The example takes about 5 seconds, 23 stations with two expresses about 20, and 40 stations with three about 3 minutes. Fewer restarts are quicker. The exit code is 0 with a report, 2 for bad input, 1 if the Python's answer fails a check, and 3 if the output couldn't be written.

## The estimator
A service's frequency is its buses divided by its round trip, so skipping stops also brings its buses round more often. Riders take the first bus among the services worth taking, and wait half the gap between those buses. Nobody changes buses, and **crowding isn't counted, so read the "per bus" columns before using a plan.**

## What's proved
These hold for the adopted plan, whatever the search tries and whatever Python answers. Each proposed plan is checked as the program runs, and the proofs show that the checks are right and can't be skipped. Times are the estimator's, to the millisecond.

- Every trip is possible on one service that has a bus.
- The buses add up exactly to `--fleet`.
- No journey is longer than under the old plan by more than `--limit`.
- A new plan has less total passenger time than the old one. A plan that's considered, keeps these rules and beats the best so far is always adopted.
- A plan's times are the ones that the old module gave for that plan's services, and every plan, old or new, is timed on the same corridor.
- The list of changed journeys that the report draws on has every journey whose time changed, with its riders and both times, and no other.

## What's checked on every run
The loads on each segment add up to the trips that cross it.

## What's only tested
- The Python: the old rule, the estimator, how loads divide between services, and the conversion to milliseconds.
- Reading the input, and printing the report. One script reads a 40-station report back and checks it against the old module.
- How good the search is. It finds the best of all plans on the small corridors in the tests, but may miss the best on others.
