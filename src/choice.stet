// The rules for adopting a plan. The search may propose anything, since only a Choice decides.
import ./corridor { Corridor, Seconds, Trips }
import ./estimate { Comparison, Estimate, passenger_time }
import ./old_module { Times }
import ./plan { Plan }

// The best plan so far that keeps the rules. It starts as the old plan.
pub type Choice {
  pub readonly corridor: Corridor,
  pub readonly limit: Seconds,
  pub readonly baseline: Estimate,  // the old plan
  pub readonly adopted: Estimate,
  comparison: Comparison? = none,  // of the old plan with the adopted one, if that's new
}
  claim @baseline.plan.station_count == @corridor.size()
  claim @adopted.plan.station_count == @corridor.size()
  claim @adopted.plan.fleet == @baseline.plan.fleet

  // No express is added. One that's withdrawn keeps its place, with no buses.
  claim @adopted.plan.services.size == @baseline.plan.services.size

  // No journey worsens beyond the planner's limit.
  claim is_within_limit(@baseline.times, @adopted.times, @limit)

  // A plan with more total passenger time is never adopted. Nor are riders made to learn new stops
  // for nothing.
  claim @adopted == @baseline
    or passenger_time(@corridor.trips, @adopted.times)
      < passenger_time(@corridor.trips, @baseline.times)

  // Both rules hold of the exact times too, so rounding lets no plan through.
  claim @adopted == @baseline
    or (@comparison is some(exact)
      and exact.before == @baseline.plan
      and exact.after == @adopted.plan
      and keeps_rules(exact, @corridor.trips, @limit))

spec fn keeps_rules(comparison: Comparison, trips: Trips, limit: Int) -> Bool {
  passenger_time(trips, comparison.changes) < 0 and every row in comparison.changes {
    every change in row { change <= 1000 * limit }
  }
}

spec fn is_within_limit(before: Times, after: Times, limit: Int) -> Bool {
  every from in 0..before.size {
    every to in 0..before[from].size {
      after.get(from) is some(row)
        and row.get(to) is some(time)
        and time <= before[from][to] + 1000 * limit
    }
  }
}

// How good a plan is, in milliseconds. Lower is better, and `excess` counts first.
pub data Score {
  excess: i128,  // how far journeys go beyond the limit, added up
  total: i128,   // passenger time
}

pub fn Score.beats(self, other: Score) -> Bool { (@excess, @total) < (other.excess, other.total) }

pub fn Choice.new(corridor: Corridor, old_plan: Plan, limit: Seconds) -> Choice {
  require old_plan.station_count == corridor.size()
  claim before Estimate.of(timed_on, _) { timed_on == corridor }
  claim if succeeds {
    result.corridor == corridor
      and result.limit == limit
      and result.baseline.plan == old_plan
      and result.adopted == result.baseline
  }

  baseline = Estimate.of(corridor, old_plan)
  Choice { corridor, limit, baseline, adopted: baseline }
}

// Adopts the candidate if it's within the limit and better than the best so far. Rounded times rule
// out most candidates quickly, and exact ones have the last word.
pub fn Choice.consider(edit self, take candidate: Estimate) -> Score {
  require candidate.plan.station_count == @corridor.size()
  require candidate.plan.fleet == @baseline.plan.fleet
  require candidate.plan.services.size == @baseline.plan.services.size
  claim identical(self, Choice { ..old self, adopted: @adopted, comparison: @comparison })
  claim before Comparison.of(corridor, before, after) {
    corridor == old @corridor and before == old @baseline.plan and after == old candidate.plan
  }

  claim if succeeds {
    if old seems_better(self, candidate) {
      last Comparison.of returned exact
        and @adopted
          == if keeps_rules(exact, @corridor.trips, @limit) { old candidate } else { old @adopted }
    } else {
      @adopted == old @adopted
    }
  }

  claim if fails { @adopted == old @adopted }

  score = Score {
    excess: excess(@baseline, candidate, @limit),
    total: candidate.total(@corridor.trips),
  }

  if score.excess != 0 or score.total >= @adopted.total(@corridor.trips) { return score }

  exact = Comparison.of(@corridor, @baseline.plan, candidate.plan)
  if not @settle(candidate, exact) { return Score { ..score, excess: 1 } }
  score
}

// Adopts the candidate if it keeps the rules exactly too. Returns false if it's over the limit,
// which can only be by less than a millisecond.
fn Choice.settle(edit self, take candidate: Estimate, take exact: Comparison) -> Bool {
  require candidate.plan.station_count == @corridor.size()
  require candidate.plan.fleet == @baseline.plan.fleet
  require candidate.plan.services.size == @baseline.plan.services.size
  proved require exact.before == @baseline.plan and exact.after == candidate.plan
  proved require seems_better(self, candidate)
  claim identical(self, Choice { ..old self, adopted: @adopted, comparison: @comparison })
  claim @adopted
    == old (if keeps_rules(exact, @corridor.trips, @limit) { candidate } else { @adopted })

  if exact.changes.any(row => row.any(change => change > 1000 * Int(@limit))) { return false }
  if exact.total(@corridor.trips) < 0 {
    @adopted = candidate
    @comparison = exact
  }

  true
}

// By the rounded times, it's within the limit and better than the best so far.
spec fn seems_better(choice: Choice, candidate: Estimate) -> Bool {
  is_within_limit(choice.baseline.times, candidate.times, choice.limit)
    and passenger_time(choice.corridor.trips, candidate.times)
      < passenger_time(choice.corridor.trips, choice.adopted.times)
}

fn excess(before: Estimate, after: Estimate, limit: Seconds) -> i128 {
  require before.plan.station_count == after.plan.station_count
  claim (result == 0) == is_within_limit(before.times, after.times, limit)

  var total: i128 = 0
  for from, row in before.times {
    for to, time in row {
      total += max(i128(after.times[from][to]) - time - 1000 * i128(limit), 0)
    }
  }

  total
}
