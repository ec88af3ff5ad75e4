# Notes

## Open questions
None.

## Rules that always hold
1. I can still get from any station to any other on one bus.
2. The buses assigned add up exactly to the fleet.
3. My journey never gets longer than under the old plan by more than the planner's limit.
4. A plan that costs riders more time in total is never adopted, however well it fits on the buses.
5. The old plan and the new one are timed by the same estimator, the planners' own.
6. The report hides no journey that gains or loses, and its loads account for every rider. They put nobody on a service that has no buses, and have nobody get on or off where it doesn't stop.
7. With a capacity, the adopted plan is never more overfull than the old one.
8. The report says that a plan fits just when no per bus figure in its load table is above the capacity.
9. In a new plan, no bus passes a station that I named without stopping.
10. Every row of my files is read, or the file is refused.
11. Each load that's printed or judged is the exact load, rounded to the nearest rider, with halves up.
12. A service's riders fit on `Needed` buses, and on no fewer.

## Other rules
- Crowding counts only with `--capacity`, a whole number from 1 up. It's judged by the per bus figures in whole riders, as the load tables print them. A plan's overfill is how far its highest figure is above the capacity, or 0 if it fits.
- A service's fullest segment is the first with its highest per bus figure. `Needed` goes by the exact riders on every segment, so another one may decide it.
- Among the old plan and the new ones that make the required stops and save time within the limit, the least overfill wins, and then the least total time.
- If the old plan skips a required stop, a new one needn't save time. It's enough that it keeps the limit, and is neither slower in total nor more overfull. An express with no buses skips nothing.
- `--stop` never forces a plan that breaks the limit, is slower in total or is more overfull than the old one. If no other plan that makes the stops is found, the old plan stays, the report marks the stations that it skips, and the exit code is 0.
- The limit protects a journey that nobody was counted making, and such a journey stays possible.
- The limit is in seconds, added to a journey's waiting and riding together.
- No trip needs a change of bus: one service stops at both of its ends.
- An express never turns back early, and has the same stops in both directions.
- A new plan may take every bus from the local, if the expresses carry every trip between them. That takes three or more of them. The local is then shown with 0 buses and no stops.
- Names that look alike are different stations, unless they differ only by the spaces around them. So Héroes with its accent typed as one character and as two makes two stations.
- The local stops everywhere, and every service stops at both terminals. The old plan must leave the local a bus.
- The old rule ranks stations by riders getting on and off, and a tie goes to the earlier station.
- Riders let a slower bus pass if its ride takes exactly as long as waiting for the faster ones and riding them.
- A plan that only ties with the old one isn't adopted, unless the old one skips a required stop. Each journey's change is rounded up to a millisecond for this, so a plan that saves less than a millisecond a rider may count as a tie, or as slower.
- The search may withdraw an express, which is then shown with 0 buses and no stops. It never runs more expresses than were given. In a new plan, services with the same stops are merged into the first of them.
- Toward the 50,000 plans that are all tried, a plan counts once whatever the order of its expresses, and only if it makes the required stops and leaves every trip possible.
- The same input always gives the same plan.
- A journey may worsen by exactly the limit, and by no fraction more.
- Journeys are listed for each direction, largest change first, even those with no riders. A change of under 0.05 s prints as +0.0 or -0.0, and one of under a millisecond may not be listed.
- Files are UTF-8, and may use commas, semicolons, tabs or bars. Spaces around a cell and extra columns are ignored, but no two columns may have the same name. Around a station's name, that goes for no-break and other Unicode spaces too. Otherwise the name has to match exactly.
- A carriage return inside a quoted cell counts as the end of its line, so the file is refused.
- Counts, buses and seconds are whole numbers up to 4,294,967,295. Running times are at least 1 s.
- A station or a pair that's listed twice, trips from a station to itself, and a trips file with no rows are refused.
