// The rules for adopting a plan. The search may propose anything, since only a Choice decides.
import ./corridor { Corridor, Seconds, Trips }
import ./estimate { Comparison, Estimate, passenger_time }
import ./load_table { Capacity, LoadTable, carries_at_most }
import ./old_module { Times }
import ./plan { Plan, makes_stops }
import ./score { Overfill, Score }

// What a bus holds, and both plans' loads to judge by it.
pub data Crowding { capacity: Capacity, baseline: LoadTable, adopted: LoadTable }

// The best plan so far that keeps the rules. It starts as the old plan.
pub type Choice {
  pub readonly corridor: Corridor,
  pub readonly limit: Seconds,
  pub readonly required: List<Size>,  // the stations where a new plan's buses have to stop
  pub readonly baseline: Estimate,    // the old plan
  pub readonly adopted: Estimate,
  pub readonly crowding: Crowding?,  // if the planner gave a capacity
  comparison: Comparison? = none,    // of the old plan with the adopted one, if that's new
}
  claim @baseline.plan.station_count == @corridor.size()
  claim @adopted.plan.station_count == @corridor.size()
  claim @adopted.plan.fleet == @baseline.plan.fleet

  // No express is added. One that's withdrawn keeps its place, with no buses.
  claim @adopted.plan.services.size == @baseline.plan.services.size

  // In a new plan, no bus passes a required station without stopping.
  claim @adopted == @baseline or makes_stops(@adopted.plan, @required)

  // No journey worsens beyond the planner's limit.
  claim is_within_limit(@baseline.times, @adopted.times, @limit)

  // A plan with more total passenger time is never adopted. Nor are riders made to learn new stops
  // for nothing: a new plan saves time, unless the old one skips a required stop.
  claim passenger_time(@corridor.trips, @adopted.times)
    <= passenger_time(@corridor.trips, @baseline.times)
  claim @adopted == @baseline
    or not makes_stops(@baseline.plan, @required)
    or passenger_time(@corridor.trips, @adopted.times)
      < passenger_time(@corridor.trips, @baseline.times)

  // Both rules hold of the exact times too, so rounding lets no plan through.
  claim @adopted == @baseline
    or (@comparison is some(exact)
      and exact.before == @baseline.plan
      and exact.after == @adopted.plan
      and keeps_rules(exact, @corridor.trips, @limit, makes_stops(@baseline.plan, @required)))

  // The adopted plan is never more overfull than the old one, each by its own loads.
  claim if @crowding is some(loads) {
    loads.baseline.plan == @baseline.plan
      and loads.adopted.plan == @adopted.plan
      and (@adopted != @baseline or loads.adopted == loads.baseline)
      and loads.adopted.overfill(loads.capacity) <= loads.baseline.overfill(loads.capacity)
  }

  // If every rider had room on the old plan's buses, they still do.
  claim if @crowding is some(loads) and carries_at_most(loads.baseline, loads.capacity) {
    carries_at_most(loads.adopted, loads.capacity)
  }

spec fn keeps_rules(comparison: Comparison, trips: Trips, limit: Int, must_save: Bool) -> Bool {
  is_fast_enough(passenger_time(trips, comparison.changes), must_save)
    and every row in comparison.changes {
      every change in row { change <= 1000 * limit }
    }
}

spec fn is_fast_enough(added_time: Int, must_save: Bool) -> Bool {
  added_time < 0 or (added_time == 0 and not must_save)
}

spec fn is_within_limit(before: Times, after: Times, limit: Int) -> Bool {
  every from in 0..before.size {
    every to in 0..before[from].size {
      after.get(from) is some(row)
        and row.get(to) is some(time)
        and time <= before[from][to] + 1000 * limit
    }
  }
}

pub fn Choice.new(
  corridor: Corridor,
  old_plan: Plan,
  limit: Seconds,
  capacity: Capacity? = none,
  required: [Size] = [],
) -> Choice {
  require old_plan.station_count == corridor.size()
  claim before Estimate.of(timed_on, _) { timed_on == corridor }
  claim before LoadTable.of(loaded_on, _) { loaded_on == corridor and capacity is not none }
  claim if succeeds {
    result.corridor == corridor
      and result.limit == limit
      and result.capacity() == capacity
      and result.required == required
      and result.baseline.plan == old_plan
      and result.adopted == result.baseline
  }

  baseline = Estimate.of(corridor, old_plan)
  var crowding: Crowding? = none
  if capacity is some(riders) {
    loads = LoadTable.of(corridor, old_plan)
    crowding = Crowding { capacity: riders, baseline: loads, adopted: loads }
  }

  Choice { corridor, limit, required, baseline, adopted: baseline, crowding }
}

pub fn Choice.capacity(self) -> Capacity? { @crowding?.capacity }

// Adopts the candidate if it makes the required stops, keeps the rules on time, and is better than
// the best so far. Rounded times rule out most candidates quickly, and exact ones have the last
// word.
pub fn Choice.consider(edit self, take candidate: Estimate) -> Score {
  require candidate.plan.station_count == @corridor.size()
  require candidate.plan.fleet == @baseline.plan.fleet
  require candidate.plan.services.size == @baseline.plan.services.size
  claim has_same_terms(self, old self)
  claim before Comparison.of(corridor, before, after) {
    corridor == old @corridor and before == old @baseline.plan and after == old candidate.plan
  }

  claim before LoadTable.of(corridor, plan) {
    corridor == old @corridor
      and plan == old candidate.plan
      and old @crowding is not none
      and old could_win(self, candidate)
  }

  claim if succeeds {
    if old (seems_allowed(self, candidate) and could_win(self, candidate)) {
      last Choice.crowding_with returned crowding
        and is_crowding_with(old self, old candidate.plan, crowding)
        and if is_better(old self, old candidate, crowding) {
          last Comparison.of returned exact
            and @adopted == if is_allowed(self, exact) { old candidate } else { old @adopted }
        } else {
          @adopted == old @adopted
        }
    } else {
      @adopted == old @adopted
    }
  }

  claim if fails { @adopted == old @adopted }

  // Each step is slower than the one before, so it's only taken for a plan that could still win.
  by_times = @score_by_times(candidate)
  if not @prefers(by_times) { return by_times }

  crowding = @crowding_with(candidate.plan)
  with_loads = Score { ..by_times, overfill: overfill(crowding) }
  if not @prefers(with_loads) { return with_loads }

  exact = Comparison.of(@corridor, @baseline.plan, candidate.plan)
  match @settle(candidate, crowding, exact) {
    :adopted => with_loads
    :refused(hidden_excess) => Score { ..by_times, excess: hidden_excess, is_refused: true }
  }
}

// Judges the candidate against the old plan, by its stops and its rounded times.
fn Choice.score_by_times(self, candidate: Estimate) -> Score {
  require candidate.plan.station_count == @corridor.size()
  claim result.is_refused != seems_allowed(self, candidate)

  over_limit = excess(@baseline, candidate, @limit)
  total = candidate.total(@corridor.trips)
  is_refused = over_limit != 0
    or not @beats_on_time(total - @baseline.total(@corridor.trips), @baseline.plan)
    or candidate.plan.skips_any(@required)
  Score {
    excess: over_limit,
    is_refused,
    overfill: if @crowding is none { :no_capacity } else { :pending },
    total,
  }
}

// Says whether a plan with this score is better than the best so far.
fn Choice.prefers(self, score: Score) -> Bool {
  if score.is_refused { return false }

  added_overfill = score.overfill.at_best() - overfill(@crowding).at_best()
  if added_overfill != 0 { return added_overfill < 0 }
  @beats_on_time(score.total - @adopted.total(@corridor.trips), @adopted.plan)
}

// Says whether a plan that adds this much passenger time to a rival's beats it. It has to save
// some, but a tie is enough if the rival skips a required stop, which only the old plan can.
fn Choice.beats_on_time(self, added_time: i128, rival: Plan) -> Bool {
  claim result == is_fast_enough(added_time, makes_stops(rival, @required))

  added_time < 0 or (added_time == 0 and rival.skips_any(@required))
}

pub fn Choice.overfill_of(self, plan: Plan) -> Overfill {
  require plan.station_count == @corridor.size()

  overfill(@crowding_with(plan))
}

// Returns what `crowding` would be if this plan were adopted.
fn Choice.crowding_with(self, plan: Plan) -> Crowding? {
  require plan.station_count == @corridor.size()
  claim if succeeds { is_crowding_with(self, plan, result) }

  current = try @crowding
  Crowding { ..current, adopted: LoadTable.of(@corridor, plan) }
}

spec fn is_crowding_with(choice: Choice, plan: Plan, crowding: Crowding?) -> Bool {
  current = choice.crowding else return crowding is none
  crowding is some(next)
    and next.capacity == current.capacity
    and next.baseline == current.baseline
    and next.adopted.plan == plan
}

fn overfill(crowding: Crowding?) -> Overfill {
  loads = crowding else return :no_capacity
  :known(loads.adopted.overfill(loads.capacity))
}

// A refusal has the excess that rounding hid. A fraction of a millisecond counts as 1.
type Verdict = adopted | refused(i128)

// Adopts the candidate if it keeps the rules exactly too.
fn Choice.settle(
  edit self,
  take candidate: Estimate,
  take crowding: Crowding?,
  take exact: Comparison,
) -> Verdict {
  require candidate.plan.station_count == @corridor.size()
  require candidate.plan.fleet == @baseline.plan.fleet
  require candidate.plan.services.size == @baseline.plan.services.size
  proved require exact.before == @baseline.plan and exact.after == candidate.plan
  proved require is_crowding_with(self, candidate.plan, crowding)
  proved require seems_allowed(self, candidate) and is_better(self, candidate, crowding)
  claim has_same_terms(self, old self)
  claim @adopted == old (if is_allowed(self, exact) { candidate } else { @adopted })

  if exact.changes.any(row => row.any(change => change > 1000 * Int(@limit))) { return :refused(1) }
  if not @beats_on_time(exact.total(@corridor.trips), @baseline.plan) { return :refused(0) }

  @adopted = candidate
  @crowding = crowding
  @comparison = exact
  :adopted
}

// They differ only in what they've adopted.
pub spec fn has_same_terms(one: Choice, other: Choice) -> Bool {
  one.corridor == other.corridor
    and one.limit == other.limit
    and one.required == other.required
    and one.baseline == other.baseline
    and one.crowding?.capacity == other.crowding?.capacity
    and one.crowding?.baseline == other.crowding?.baseline
}

// It makes the required stops. By the rounded times, it's within the limit and fast enough against
// the old plan.
spec fn seems_allowed(choice: Choice, candidate: Estimate) -> Bool {
  makes_stops(candidate.plan, choice.required)
    and is_within_limit(choice.baseline.times, candidate.times, choice.limit)
    and wins_on_time(choice, candidate, choice.baseline)
}

// It keeps those rules by the exact times too.
spec fn is_allowed(choice: Choice, exact: Comparison) -> Bool {
  must_save = makes_stops(choice.baseline.plan, choice.required)
  keeps_rules(exact, choice.corridor.trips, choice.limit, must_save)
}

// Against the best so far, the least overfill wins, and then the least total time.
spec fn is_better(choice: Choice, candidate: Estimate, crowding: Crowding?) -> Bool {
  if choice.crowding is some(current) and crowding is some(next) {
    before = current.adopted.overfill(current.capacity)
    after = next.adopted.overfill(current.capacity)
    if after != before { return after < before }
  }

  wins_on_time(choice, candidate, choice.adopted)
}

// Only a plan that wins on time can be better than one that fits.
spec fn could_win(choice: Choice, candidate: Estimate) -> Bool {
  (choice.crowding is some(current) and current.adopted.overfill(current.capacity) > 0)
    or wins_on_time(choice, candidate, choice.adopted)
}

// A tie goes to the rival, unless that skips a required stop.
spec fn wins_on_time(choice: Choice, candidate: Estimate, rival: Estimate) -> Bool {
  trips = choice.corridor.trips
  added_time = passenger_time(trips, candidate.times) - passenger_time(trips, rival.times)
  is_fast_enough(added_time, makes_stops(rival.plan, choice.required))
}

fn excess(before: Estimate, after: Estimate, limit: Seconds) -> i128 {
  require before.plan.station_count == after.plan.station_count
  claim (result == 0) == is_within_limit(before.times, after.times, limit)

  var total: i128 = 0
  for from, row in before.times {
    for to, time in row {
      total += max(i128(after.times[from][to]) - time - 1000 * i128(limit), 0)
    }
  }

  total
}
