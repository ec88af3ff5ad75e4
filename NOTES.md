# Notes

## Open questions
None.

## Rules that always hold
1. I can still get from any station to any other on one bus, even if nobody was counted making that trip.
2. The buses assigned add up exactly to the fleet.
3. My journey, waiting and riding together, never gets longer than under the old plan by more than the planner's limit, even if nobody was counted making it. It may lose exactly the limit, and no fraction more.
4. A plan that costs riders more time in total is never adopted, however well it fits on the buses and whatever stops it makes.
5. The old plan and the new one are timed by the same estimator, the planners' own.
6. The report hides no journey that gains or loses, and its loads account for every rider. They put nobody on a service that has no buses, and have nobody get on or off where it doesn't stop.
7. With a capacity, the adopted plan is never more overfull than the old one.
8. The report says that a plan fits just when no per bus figure in its load table is above the capacity.
9. In a new plan, no bus passes a station that I named without stopping.
10. Every row of my files is read, or the file is refused.
11. Each load that's printed or judged is the exact load, rounded to the nearest rider, with halves up.
12. A service's riders fit on `Needed` buses, and on no fewer.

## Other rules
These add to what SPEC.md and README.md say.

### Plans
- A plan that only ties with the old one on total time may be adopted just when the old one skips a required stop, and an express with no buses skips nothing. Each journey's change is rounded up to a millisecond for this, so a plan that saves less than a millisecond a rider may count as a tie, or as slower.
- The old rule ranks stations by riders getting on and off, and a tie goes to the earlier station.
- Riders let a slower bus pass if its ride takes exactly as long as waiting for the faster ones and riding them.
- An express never turns back early, and has the same stops in both directions.
- The old plan must leave the local a bus. A new plan may withdraw an express, or even the local, if three or more expresses carry every trip between them. A withdrawn service is shown with 0 buses and no stops.
- In a new plan, services with the same stops are merged into the first of them.
- Toward the 50,000 plans that are all tried, a plan counts once whatever the order of its expresses, and only if it makes the required stops and leaves every trip possible.

### The report
- A service's fullest segment is the first with its highest per bus figure. It needn't be the segment that decides `Needed`.
- Journeys are listed for each direction, largest change first, even those with no riders. A change of under 0.05 s prints as +0.0 or -0.0, and one of under a millisecond may not be listed.

### Input
- Files are UTF-8, and may use commas, semicolons, tabs or bars. Spaces around a cell and extra columns are ignored, but no two columns may have the same name.
- A station's name has to match exactly, apart from the spaces around it, including no-break and other Unicode spaces. So Héroes with its accent typed as one character and as two makes two stations.
- A carriage return inside a quoted cell counts as the end of its line, so the file is refused.
- Counts, buses and seconds are whole numbers up to 4,294,967,295. Running times are at least 1 s.
- A station or a pair that's listed twice, trips from a station to itself, and a trips file with no rows are refused.
