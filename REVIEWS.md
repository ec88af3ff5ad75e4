# Reviews
The bugs below have since been fixed. NOTES.md has the owner's answers.

## 2027-01-07, at ae4315f
Two bugs were found. Neither breaks a rule of SPEC.md.

### Bugs
**1. With many required stops, a run takes five minutes where a second would do.** Take 40 stations, S0 to S39, each 60 s from the one before. Each ordered pair has 20 trips, or 1 if either end is among S1 to S8.

    tmp/main stations.csv trips.csv --fleet 195 --express 39:60 --limit 300 --capacity 80 \
      --restarts 0 $(for i in $(seq 9 38); do echo --stop S$i; done)

- Right: under a minute. README.md says that trying every plan "adds up to about 20 seconds" with a capacity, and takes "about 45 seconds" on 40 stations with most of them named. The example takes the README's 5 seconds on the same machine.
- Seen: 5 min 13 s, with nothing printed meanwhile. With `--fleet 200` it takes 0.8 s, and chooses the same stops. With no `--stop` it takes 6 s.
- A smaller case: the example with `--fleet 90 --express 6:30 --limit 60 --stop Toberín --stop Alcalá --stop Virrey` takes 0.7 s. Adding `--stop "Calle 100"` makes it 12 s, for the same plan.

**2. A load of exactly half a rider rounds either way, so the same load both fits and doesn't.** The stations are `A,` and `B,1920`, and the options are `--express 2:0 --limit 60 --capacity 52`. A round trip takes 4,200 s, so both rows have exactly 52.5 riders a bus.

| Trips | Fleet | The report says |
|-|-|-|
| `A,B,1800` | 40 | `This plan fits: its fullest bus carries 52` |
| `A,B,2250` | 50 | `This plan is overfull: its fullest bus carries 53` |

- Right: one figure and one verdict for both. The program mostly rounds a half up, which gives 53 and overfull.
- It also happens within one report. Take the stations `A,`, `B,160` and `C,140`, the trips `A,B,300` and `A,C,600`, and `--fleet 21 --express 3:12 --limit 0 --capacity 12`. Every bus stops everywhere and carries 12.5 from A to B, but the local shows `*13` and the express `12`. With `--express 3:10`, the same 21 buses "fit".
- Of 1,200 random corridors with round inputs, 23 had a per bus figure that was one too low.

### For the owner to decide
README.md or NOTES.md names each of the first three. The cases are on the example, with `--fleet 90 --express 6:30 --express 9:25`.

- **`--stop` can leave the planner with no plan that serves the station, and exit with 0.** With `--limit 60 --stop Prado`, the old plan stays and skips it. Of the 13 stations between the terminals, that happens for 2 at `--limit 60`, and for 9 at `--limit 30`. A separate search found no allowed plan for those either, so it comes from the rules. This is the open question in NOTES.md.
- **A capacity can cost the required stop.** `--limit 60 --stop "Calle 161"` adopts a plan that stops there, with 73 on its fullest bus. With `--capacity 48` too, the old plan stays, which neither stops there nor fits, at 62. The ticket says that making the stops beats fitting better.
- **The search can miss most of the saving.** `--limit 30` saves 12.5 hours, with a plan in which every bus stops at Calle 85. Adding `--stop "Calle 85"` saves only 4.4 hours. The report doesn't say whether every plan was tried.
- **A trips file that's cut short at the end of a row is accepted,** since a pair with no row has no riders. The example's first 100 lines give a report with no warning, and it shows no total of riders to check against.

### What was tried
- 3,000 random corridors of 2 to 6 stations with up to three expresses, and 120 of six stations with about 75 buses, against a separately written estimator that tries every plan. They mixed capacities, required stops, limits of 0, a dwell of 0 and expresses with no buses. The program chose the best plan each time.
- 62 runs on the example against a separate annealing search. They agreed on 59. Two were up to 0.2 hours short, and the other is Calle 85, above.
- Names for `--stop` that are empty, repeated, padded, in the wrong case or not UTF-8, or have a comma, a leading dash or a line break. A line break splits the `Required stops` line, though the tables replace it.
- Files with a byte order mark, CRLF or CR, Latin-1, stray quotes, thousands separators and the same content twice. Files that are swapped, cut short, linked or piped, the report as input, and a full disk.
- The largest counts, times and fleet, a fleet of one, eight expresses, and no riders. Nothing panicked.

## 2027-01-07, a second review, at 45f0c03
One more bug was found, in speed. It breaks no rule of SPEC.md. The code hasn't changed, so the two above are still open.

### Bug
**A capacity can make a run nearly four times as long, even one that no bus comes near.** Take 40 stations, S0 to S39, each 60 s from the one before. S0, S4, S8 and so on have a weight of 5, and the others 1. Each ordered pair's trips are the product of its two weights.

    tmp/main stations.csv trips.csv --fleet 150 --express 2:0 --express 2:0 --limit 300 --capacity 80

- Right: about 75 s. It takes 57 s without `--capacity`, and README.md says that a capacity "makes the search up to about a third slower". Unlike in bug 1 above, there are far too many plans to try them all.
- Seen: 3 min 27 s, in each of two runs, for the same saving of 439.5 hours. The fullest bus carries 24.
- A smaller case: the example with `--fleet 90 --express 4:10 --express 6:10 --limit 300` takes 2.8 s, and 6.5 s with `--capacity 80`. With the README's own options, it goes from 2.5 s to 3.2 s, as promised.

### For the owner to decide
- **Ditto marks in an extra column drop every other row without warning, and an overfull plan then "fits".** By the rules of CSV, two such marks enclose one cell of two lines, so it isn't counted as a bug. But NOTES.md says that extra columns are ignored, and a file typed by hand could have them. With the stations `A,`, `B,60` and `C,60`, and `--fleet 4 --express 2:0 --limit 60 --capacity 80`, this file gives `This plan fits: its fullest bus carries 1`. With `same` for each mark, it's overfull, at 240.

      from,to,trips,note
      A,B,10,counted
      A,C,10,"
      B,C,5000,"

- **A looser limit can give a worse plan.** README.md allows the search to miss. On the example with `--fleet 90 --express 6:30 --express 9:25`, `--limit 33` saves 13.9 hours, and `--limit 34` only 9.3. `--limit 26` saves 0.4 hours, or 9.3 with `--restarts 1000`. The same goes for a looser capacity: at `--limit 40`, 48 saves 11.9 hours, and 50 only 9.1.
- **A small corridor can miss its best plan unless it's given an option that rules nothing out,** since every plan is tried only with `--capacity` or `--stop`. Take stations A to H, with 90, 90, 90, 180, 90, 180 and 60 s between them, and the trips `A,B,300`, `B,A,600`, `C,E,100`, `C,F,300`, `D,A,50`, `E,A,300`, `F,G,300` and `H,E,50`. `--fleet 35 --express 4:18 --limit 120` saves 12.8 hours. With `--stop A`, a terminal, or with `--capacity 1000`, it saves 16.4.
- **`Needed` can be too few buses.** It's worked out from the rounded per bus figure, as its ticket asked. With the stations `A,` and `B,1620`, the trips `A,B,816` and `--fleet 40 --express 2:0 --limit 60 --capacity 80`, it's 10. But `--fleet 10` is overfull, at 82, and then needs 11.

### What was tried
- 600 random corridors of 7 to 20 stations with up to five expresses, with and without capacities and required stops. Their reports were read back against a separately written estimator in exact fractions: the old rule, the fleet, the limit, totals, loads, stars and journeys. All agreed, allowing a half to round either way. 393 had a new plan.
- 700 corridors of 7 to 11 stations with one express, with and without a huge capacity. Two saved less without it.
- About 350 runs on the example that step through limits and capacities, swap the expresses or add a spare one. No looser limit lost a required stop or a fit.
- Counts such as `1.000`, `1e3`, `0x10` and `NA`, columns that are reordered, unnamed or repeated, blank and total rows, UTF-16, cells of several lines, and names with control characters or the report's own words.
- Options that are malformed or given twice. A second `--limit` or `--fleet` replaces the first without a word.
- The Python: the program moved, linked or found by PATH, an empty environment, look-alike modules in the current folder and PYTHONPATH, and a rebuild after editing legacy/. All worked. Without main.foreign the message is clear, but the exit code is 2, as for bad input.
- Closed standard streams, the trips file replaced during a run, and the program or its Python killed. A killed run prints no report, exits with an error and leaves nothing running.
