# Notes

## Open questions
- **Does the limit protect a journey that nobody was counted making?** We assume so, since a count of zero doesn't mean that nobody ever goes that way. Such a journey also stays possible.
- **Is the limit a time or a percentage?** We took it as seconds added to a journey's waiting and riding together.
- **May a trip need a change of bus?** We assume not: "on at least one service" means that one bus stops at both ends.
- **Should crowding count?** The spec gives no bus capacity, so it doesn't. The loads are printed for the planner to judge, and a plan can be adopted that overfills a service.
- **May an express turn back early, or stop differently in each direction?** We assume not, since the input doesn't say where a bus can turn.

## Rules that always hold
1. I can still get from any station to any other on one bus.
2. The buses assigned add up exactly to the fleet.
3. My journey never gets longer than under the old plan by more than the planner's limit.
4. A plan that costs riders more time in total is never adopted.
5. The old plan and the new one are timed by the same estimator, the planners' own.
6. The report hides no journey that gains or loses, and its loads account for every rider.
