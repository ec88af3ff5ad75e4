// The rules for adopting a plan. The search may propose anything, since only a Choice decides.
import ./corridor { Corridor, Seconds, Trips }
import ./estimate { Comparison, Estimate, passenger_time }
import ./load_table { Capacity, LoadTable, Riders, carries_at_most }
import ./old_module { Times }
import ./plan { Plan, makes_stops }

// What a bus holds, and both plans' loads to judge by it.
pub data Crowding { capacity: Capacity, baseline: LoadTable, adopted: LoadTable }

// The best plan so far that keeps the rules. It starts as the old plan.
pub type Choice {
  pub readonly corridor: Corridor,
  pub readonly limit: Seconds,
  pub readonly required: List<Size>,  // the stations where a new plan's buses have to stop
  pub readonly baseline: Estimate,    // the old plan
  pub readonly adopted: Estimate,
  pub readonly crowding: Crowding?,  // if the planner gave a capacity
  comparison: Comparison? = none,    // of the old plan with the adopted one, if that's new
}
  claim @baseline.plan.station_count == @corridor.size()
  claim @adopted.plan.station_count == @corridor.size()
  claim @adopted.plan.fleet == @baseline.plan.fleet

  // No express is added. One that's withdrawn keeps its place, with no buses.
  claim @adopted.plan.services.size == @baseline.plan.services.size

  // In a new plan, no bus passes a required station without stopping.
  claim @adopted == @baseline or makes_stops(@adopted.plan, @required)

  // No journey worsens beyond the planner's limit.
  claim is_within_limit(@baseline.times, @adopted.times, @limit)

  // A plan with more total passenger time is never adopted. Nor are riders made to learn new stops
  // for nothing: a new plan saves time, unless the old one skips a required stop.
  claim passenger_time(@corridor.trips, @adopted.times)
    <= passenger_time(@corridor.trips, @baseline.times)
  claim @adopted == @baseline
    or not makes_stops(@baseline.plan, @required)
    or passenger_time(@corridor.trips, @adopted.times)
      < passenger_time(@corridor.trips, @baseline.times)

  // Both rules hold of the exact times too, so rounding lets no plan through.
  claim @adopted == @baseline
    or (@comparison is some(exact)
      and exact.before == @baseline.plan
      and exact.after == @adopted.plan
      and keeps_rules(exact, @corridor.trips, @limit, makes_stops(@baseline.plan, @required)))

  // The adopted plan is never more overfull than the old one, each by its own loads.
  claim if @crowding is some(loads) {
    loads.baseline.plan == @baseline.plan
      and loads.adopted.plan == @adopted.plan
      and (@adopted != @baseline or loads.adopted == loads.baseline)
      and loads.adopted.overfill(loads.capacity) <= loads.baseline.overfill(loads.capacity)
  }

  // If every rider had room on the old plan's buses, they still do.
  claim if @crowding is some(loads) and carries_at_most(loads.baseline, loads.capacity) {
    carries_at_most(loads.adopted, loads.capacity)
  }

spec fn keeps_rules(comparison: Comparison, trips: Trips, limit: Int, must_save: Bool) -> Bool {
  is_fast_enough(passenger_time(trips, comparison.changes), must_save)
    and every row in comparison.changes {
      every change in row { change <= 1000 * limit }
    }
}

spec fn is_fast_enough(added_time: Int, must_save: Bool) -> Bool {
  added_time < 0 or (added_time == 0 and not must_save)
}

spec fn is_within_limit(before: Times, after: Times, limit: Int) -> Bool {
  every from in 0..before.size {
    every to in 0..before[from].size {
      after.get(from) is some(row)
        and row.get(to) is some(time)
        and time <= before[from][to] + 1000 * limit
    }
  }
}

// How good a plan is. Lower is better, and the fields count in this order.
pub data Score {
  excess: i128,  // how far journeys go beyond the limit, added up, in milliseconds

  // A plan that breaks a rule on times or stops ranks last, however well it fits.
  is_allowed: Bool = false,

  // Loads are slow to work out, so this is none until it matters. Till then the plan is taken to
  // fit.
  overfill: Riders? = none,
  total: i128,  // passenger time, in milliseconds
}

pub fn Score.beats(self, other: Score) -> Bool { @rank() < other.rank() }

fn Score.rank(self) -> (i128, Riders, i128) {
  (@excess, if @is_allowed { @overfill else 0 } else { i128.max_value() }, @total)
}

pub fn Choice.new(
  corridor: Corridor,
  old_plan: Plan,
  limit: Seconds,
  capacity: Capacity? = none,
  required: [Size] = [],
) -> Choice {
  require old_plan.station_count == corridor.size()
  claim before Estimate.of(timed_on, _) { timed_on == corridor }
  claim before LoadTable.of(loaded_on, _) { loaded_on == corridor and capacity is not none }
  claim if succeeds {
    result.corridor == corridor
      and result.limit == limit
      and result.capacity() == capacity
      and result.required == required
      and result.baseline.plan == old_plan
      and result.adopted == result.baseline
  }

  baseline = Estimate.of(corridor, old_plan)
  var crowding: Crowding? = none
  if capacity is some(riders) {
    loads = LoadTable.of(corridor, old_plan)
    crowding = Crowding { capacity: riders, baseline: loads, adopted: loads }
  }

  Choice { corridor, limit, required, baseline, adopted: baseline, crowding }
}

pub fn Choice.capacity(self) -> Capacity? { @crowding?.capacity }

// Adopts the candidate if it makes the required stops, keeps the rules on time, and is better than
// the best so far. Rounded times rule out most candidates quickly, and exact ones have the last
// word.
pub fn Choice.consider(edit self, take candidate: Estimate) -> Score {
  require candidate.plan.station_count == @corridor.size()
  require candidate.plan.fleet == @baseline.plan.fleet
  require candidate.plan.services.size == @baseline.plan.services.size
  claim has_same_terms(self, old self)
  claim before Comparison.of(corridor, before, after) {
    corridor == old @corridor and before == old @baseline.plan and after == old candidate.plan
  }

  claim before LoadTable.of(corridor, plan) {
    corridor == old @corridor
      and plan == old candidate.plan
      and old @crowding is not none
      and old could_win(self, candidate)
  }

  claim if succeeds {
    if old (seems_allowed(self, candidate) and could_win(self, candidate)) {
      last Choice.crowding_with returned crowding
        and is_crowding_with(old self, old candidate.plan, crowding)
        and if is_better(old self, old candidate, crowding) {
          last Comparison.of returned exact
            and @adopted == if is_allowed(self, exact) { old candidate } else { old @adopted }
        } else {
          @adopted == old @adopted
        }
    } else {
      @adopted == old @adopted
    }
  }

  claim if fails { @adopted == old @adopted }

  by_time = Score {
    excess: excess(@baseline, candidate, @limit),
    total: candidate.total(@corridor.trips),
  }

  most_time = @baseline.total(@corridor.trips) - @least_saving()
  if by_time.excess != 0 or by_time.total > most_time { return by_time }
  if candidate.plan.skips_any(@required) { return by_time }

  at_best = Score { ..by_time, is_allowed: true }
  if not @prefers(at_best) { return at_best }

  crowding = @crowding_with(candidate.plan)
  score = Score { ..at_best, overfill: overfill(crowding) }
  if not @prefers(score) { return score }

  exact = Comparison.of(@corridor, @baseline.plan, candidate.plan)
  match @settle(candidate, crowding, exact) {
    :adopted => score
    :too_slow => by_time
    :over_limit => Score { ..by_time, excess: 1 }  // It's over by less than a millisecond.
  }
}

// Says whether a plan with this score is better than the best so far.
fn Choice.prefers(self, score: Score) -> Bool {
  best = Score {
    excess: 0,
    is_allowed: true,
    overfill: overfill(@crowding),
    total: @adopted.total(@corridor.trips),
  }

  score.beats(best) or (score.rank() == best.rank() and @adopted.plan.skips_any(@required))
}

// Returns none if there's no capacity.
pub fn Choice.overfill_of(self, plan: Plan) -> Riders? {
  require plan.station_count == @corridor.size()

  overfill(@crowding_with(plan))
}

// Returns the milliseconds that a new plan has to save. If the old plan skips a required stop, it's
// enough to tie with it.
fn Choice.least_saving(self) -> Int {
  claim result == if makes_stops(@baseline.plan, @required) { 1 } else { 0 }

  if @baseline.plan.skips_any(@required) { 0 } else { 1 }
}

// Returns what `crowding` would be if this plan were adopted.
fn Choice.crowding_with(self, plan: Plan) -> Crowding? {
  require plan.station_count == @corridor.size()
  claim if succeeds { is_crowding_with(self, plan, result) }

  current = try @crowding
  Crowding { ..current, adopted: LoadTable.of(@corridor, plan) }
}

spec fn is_crowding_with(choice: Choice, plan: Plan, crowding: Crowding?) -> Bool {
  current = choice.crowding else return crowding is none
  crowding is some(next)
    and next.capacity == current.capacity
    and next.baseline == current.baseline
    and next.adopted.plan == plan
}

fn overfill(crowding: Crowding?) -> Riders? {
  crowding.map(known => known.adopted.overfill(known.capacity))
}

type Verdict = adopted | too_slow | over_limit

// Adopts the candidate if it keeps the rules exactly too.
fn Choice.settle(
  edit self,
  take candidate: Estimate,
  take crowding: Crowding?,
  take exact: Comparison,
) -> Verdict {
  require candidate.plan.station_count == @corridor.size()
  require candidate.plan.fleet == @baseline.plan.fleet
  require candidate.plan.services.size == @baseline.plan.services.size
  proved require exact.before == @baseline.plan and exact.after == candidate.plan
  proved require is_crowding_with(self, candidate.plan, crowding)
  proved require seems_allowed(self, candidate) and is_better(self, candidate, crowding)
  claim has_same_terms(self, old self)
  claim @adopted == old (if is_allowed(self, exact) { candidate } else { @adopted })

  if exact.changes.any(row => row.any(change => change > 1000 * Int(@limit))) { return :over_limit }
  if exact.total(@corridor.trips) > -@least_saving() { return :too_slow }

  @adopted = candidate
  @crowding = crowding
  @comparison = exact
  :adopted
}

// They differ only in what they've adopted.
pub spec fn has_same_terms(one: Choice, other: Choice) -> Bool {
  one.corridor == other.corridor
    and one.limit == other.limit
    and one.required == other.required
    and one.baseline == other.baseline
    and one.crowding?.capacity == other.crowding?.capacity
    and one.crowding?.baseline == other.crowding?.baseline
}

// It makes the required stops. By the rounded times, it's within the limit and fast enough against
// the old plan.
spec fn seems_allowed(choice: Choice, candidate: Estimate) -> Bool {
  makes_stops(candidate.plan, choice.required)
    and is_within_limit(choice.baseline.times, candidate.times, choice.limit)
    and wins_on_time(choice, candidate, choice.baseline)
}

// It keeps those rules by the exact times too.
spec fn is_allowed(choice: Choice, exact: Comparison) -> Bool {
  must_save = makes_stops(choice.baseline.plan, choice.required)
  keeps_rules(exact, choice.corridor.trips, choice.limit, must_save)
}

// Against the best so far, the least overfill wins, and then the least total time.
spec fn is_better(choice: Choice, candidate: Estimate, crowding: Crowding?) -> Bool {
  if choice.crowding is some(current) and crowding is some(next) {
    before = current.adopted.overfill(current.capacity)
    after = next.adopted.overfill(current.capacity)
    if after != before { return after < before }
  }

  wins_on_time(choice, candidate, choice.adopted)
}

// Only a plan that wins on time can be better than one that fits.
spec fn could_win(choice: Choice, candidate: Estimate) -> Bool {
  (choice.crowding is some(current) and current.adopted.overfill(current.capacity) > 0)
    or wins_on_time(choice, candidate, choice.adopted)
}

// A tie goes to the rival, unless that skips a required stop.
spec fn wins_on_time(choice: Choice, candidate: Estimate, rival: Estimate) -> Bool {
  trips = choice.corridor.trips
  added_time = passenger_time(trips, candidate.times) - passenger_time(trips, rival.times)
  is_fast_enough(added_time, makes_stops(rival.plan, choice.required))
}

fn excess(before: Estimate, after: Estimate, limit: Seconds) -> i128 {
  require before.plan.station_count == after.plan.station_count
  claim (result == 0) == is_within_limit(before.times, after.times, limit)

  var total: i128 = 0
  for from, row in before.times {
    for to, time in row {
      total += max(i128(after.times[from][to]) - time - 1000 * i128(limit), 0)
    }
  }

  total
}
