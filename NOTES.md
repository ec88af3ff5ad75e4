# Notes

## Open questions
- **Does the limit protect a journey that nobody was counted making?** We assume so, since a count of zero doesn't mean that nobody ever goes that way. Such a journey also stays possible.
- **Is the limit a time or a percentage?** We took it as seconds added to a journey's waiting and riding together.
- **May a trip need a change of bus?** We assume not: "on at least one service" means that one bus stops at both ends.
- **Should crowding count?** The spec gives no bus capacity, so it doesn't. The loads are printed for the planner to judge, and a plan can be adopted that overfills a service.
- **May an express turn back early, or stop differently in each direction?** We assume not, since the input doesn't say where a bus can turn.
- **May a new plan take every bus from the local?** We assume so, if the expresses carry every trip between them. That takes three or more of them. The local is then shown with 0 buses and no stops.
- **Are two names that look alike the same station?** We assume not, unless they differ only by the spaces around them. So Héroes with its accent typed as one character and as two makes two stations. The alternative is to treat them as one.

## Rules that always hold
1. I can still get from any station to any other on one bus.
2. The buses assigned add up exactly to the fleet.
3. My journey never gets longer than under the old plan by more than the planner's limit.
4. A plan that costs riders more time in total is never adopted.
5. The old plan and the new one are timed by the same estimator, the planners' own.
6. The report hides no journey that gains or loses, and its loads account for every rider. They put nobody on a service that has no buses, and have nobody get on or off where it doesn't stop.

## Other rules
- The local stops everywhere, and every service stops at both terminals. The old plan must leave the local a bus.
- The old rule ranks stations by riders getting on and off, and a tie goes to the earlier station.
- Riders let a slower bus pass if its ride takes exactly as long as waiting for the faster ones and riding them.
- A plan that only ties with the old one isn't adopted. Each journey's change is rounded up to a millisecond for this, so a plan that saves less than a millisecond a rider may count as a tie.
- The search may withdraw an express, which is then shown with 0 buses and no stops. It never runs more expresses than were given. In a new plan, services with the same stops are merged into the first of them.
- The same input always gives the same plan.
- A journey may worsen by exactly the limit, and by no fraction more.
- Journeys are listed for each direction, largest change first, even those with no riders. A change of under 0.05 s prints as +0.0 or -0.0, and one of under a millisecond may not be listed.
- Files are UTF-8, and may use commas, semicolons, tabs or bars. Spaces around a cell and extra columns are ignored, but no two columns may have the same name. Around a station's name, that goes for no-break and other Unicode spaces too. Otherwise the name has to match exactly.
- Counts, buses and seconds are whole numbers up to 4,294,967,295. Running times are at least 1 s.
- A station or a pair that's listed twice, trips from a station to itself, and a trips file with no rows are refused.
