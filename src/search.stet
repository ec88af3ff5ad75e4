// Looks for a better plan by iterated local search. It makes moves while they help, then shakes the
// best plan with a few random moves, and starts again from there. It may pass through plans that
// break the limit, since the Choice won't adopt those. Then it tries every plan if there are few,
// or else searches some more with a softer limit.
import random
import ./choice { Choice, has_same_terms }
import ./estimate { Estimate }
import ./moves { Move, every_plan, simple_moves, skippable_stations, tidied, trades, with_stops }
import ./old_module { OldModule }
import ./plan { Plan, Service }
import ./score { Overfill, Score }

// The seed is fixed, so that the same input always gives the same plan.
const seed = 1

// Every plan is tried if there are no more than this.
const few_plans = 50_000

type Search {
  choice: Choice,
  scores: Map<List<Service>, Score>,  // of each plan that has been estimated
  rng: random.Rng,
  tally: Tally,
}

// What scoring plans has cost so far, and what it has shown.
type Tally {
  effort: Int = 0,  // a count and not a time, so that it's the same on every machine
  has_seen_overfill: Bool,
}

// A plan's loads take about twice as long to work out as its times.
const effort_of_times = 1
const effort_of_loads = 2

// Counts a score that's new, or that has just been given its overfill.
fn Tally.count(edit self, overfill: Overfill) {
  @effort += effort_of_times
  if overfill is :known(riders) {
    @effort += effort_of_loads
    if riders > 0 { @has_seen_overfill = true }
  }
}

// Where the search stands.
data Position { services: List<Service>, score: Score }

// How a descent treats the limit and the capacity. Soft ones may be broken, at a price.
type Ranking = strict | soft(Prices)

// What a millisecond of excess and a rider of overfill each count as, in passenger time.
data Prices { excess: F64, overfill: F64 }

fn Ranking.prefers(self, one: Score, other: Score) -> Bool {
  match self {
    :strict => one.beats(other)
    :soft(prices) => prices.cost(one) < prices.cost(other)
  }
}

fn Prices.cost(self, score: Score) -> F64 {
  F64(score.total) + @excess * F64(score.excess) + @overfill * F64(score.overfill.at_best())
}

pub fn improve(take choice: Choice, restarts: Size) -> Choice {
  require choice.adopted.plan.services.size >= 2

  // The search changes only what's adopted, and times every plan on the same corridor.
  claim if succeeds { has_same_terms(result, old choice) }
  claim before Estimate.of(corridor, _) { corridor == (old choice).corridor }

  // With no capacity, it spends no time on loads.
  claim before OldModule.segment_loads(_, _, _) { (old choice).capacity() is not none }

  // It restarts as often as it's asked to, and at most as often again with a softer limit.
  claim if succeeds {
    Search.shake.calls.size == restarts + Search.tighten.calls.size
      and Search.tighten.calls.size <= restarts
  }

  start = copy choice.adopted.plan
  skippable = skippable_stations(start.station_count, choice.required)
  simple = simple_moves(start.services.size, skippable, start.fleet)
  every_move = simple + trades(start.services.size, skippable)
  has_seen_overfill = choice.crowding is some(loads) and loads.baseline.overfill(loads.capacity) > 0
  var search = Search { choice, scores: Map(), rng: random.new(seed), tally: Tally { has_seen_overfill } }
  var best = search.visit(with_stops(start.services, search.choice.required))
    else panic("adding stops to a plan and tidying it leaves a plan")
  best = search.descend(search.descend(best, simple), every_move)

  for _ in 0..restarts {
    invariant has_same_terms(search.choice, old choice)

    found = search.descend(search.shake(best, simple, simple.size), simple)

    // There are many more trades than simple moves, so they're only tried on a new best plan.
    if found.score.beats(best.score) { best = search.descend(found, every_move) }
  }

  // The best plan may have only bad neighbors, so that no descent leads to it.
  if every_plan(start.services.size, start.station_count, skippable, start.fleet, few_plans)
      is some(plans) {
    for services in plans {
      invariant has_same_terms(search.choice, old choice)

      _ = search.visit(services)
    }

    return take search.choice
  }

  // These restarts cost more, so they stop in time to keep the run under twice as long.
  most_effort = search.tally.effort * 5 / 3
  for _ in 0..restarts {
    invariant has_same_terms(search.choice, old choice)

    if search.tally.effort >= most_effort { break }
    shaken = search.shake(best, simple, 2 + simple.size / 5)
    end = search.descend(search.tighten(shaken, simple), simple)

    // A soft descent may pass the best plan on its way, and not come back to it.
    found = search.adopted_position() else end
    if found.score.beats(best.score) { best = search.descend(found, every_move) }
  }

  take search.choice
}

// Offers these services to the Choice. Returns none if they'd leave a trip impossible.
fn Search.visit(edit self, take services: List<Service>) -> Position? {
  claim has_same_terms(@choice, old @choice)
  claim before OldModule.segment_loads(_, _, _) { old @choice.capacity() is not none }

  tidy = tidied(services)
  if @scores.get(tidy) is some(score) { return Position { services, score } }

  plan = try @checked(tidy)
  score = @choice.consider(Estimate.of(@choice.corridor, plan))
  @tally.count(score.overfill)
  @scores[tidy] = score
  Position { services, score }
}

fn Search.checked(self, services: [Service]) -> Plan? {
  Plan.checked(services, @choice.corridor.size(), @choice.baseline.plan.fleet)
}

fn Search.step(edit self, from: Position, move: Move) -> Position? {
  claim has_same_terms(@choice, old @choice)

  @visit(try move.applied_to(from.services))
}

// Returns the position with its overfill worked out, if that could change how it ranks.
fn Search.with_overfill(edit self, take position: Position, ranking: Ranking) -> Position {
  claim has_same_terms(@choice, old @choice)
  claim before OldModule.segment_loads(_, _, _) { old @choice.capacity() is not none }

  if position.score.overfill is not :pending { return position }
  if ranking is :strict and position.score.is_refused { return position }

  plan = @checked(tidied(position.services)) else panic("a position is a plan")
  position.score.overfill = @choice.overfill_of(plan)
  @tally.count(position.score.overfill)
  @scores[plan.services] = position.score
  position
}

// Makes each move that helps, in a random order, until none does.
fn Search.descend(
  edit self,
  take position: Position,
  take moves: List<Move>,
  ranking: Ranking = :strict,
) -> Position {
  claim has_same_terms(@choice, old @choice)
  claim before OldModule.segment_loads(_, _, _) { old @choice.capacity() is not none }

  loop {
    invariant has_same_terms(@choice, old @choice)

    position = @with_overfill(position, ranking)
    before = position.score
    @rng.shuffle(edit moves)
    for move in moves {
      invariant has_same_terms(@choice, old @choice)

      // Loads are slow, so they're only worked out for a move that would help if the plan fit.
      // Until some plan is overfull, once for each round of moves is enough.
      if @step(position, move) is some(hopeful) and ranking.prefers(hopeful.score, position.score) {
        next = if @tally.has_seen_overfill { @with_overfill(hopeful, ranking) } else { hopeful }
        if ranking.prefers(next.score, position.score) { position = next }
      }
    }

    if position.score == before { return position }
  }
}

// Returns none while the adopted plan is still the old one.
fn Search.adopted_position(self) -> Position? {
  if @choice.adopted == @choice.baseline { return none }

  services = @choice.adopted.plan.services
  Position { services, score: try @scores.get(services) }
}

// Under a tight limit, a strict descent gives up any saving to get back within it, and so tends to
// end near the old plan. This descends with a soft ranking instead, and hardens them by degrees.
fn Search.tighten(edit self, take position: Position, moves: [Move]) -> Position {
  claim has_same_terms(@choice, old @choice)
  claim before OldModule.segment_loads(_, _, _) { old @choice.capacity() is not none }

  // These did best in trials. At first, a second of excess costs a second for the riders of 2 to 16
  // average journeys, and a busload of overfill costs every rider 10 to 80 seconds.
  riders = F64(@choice.corridor.trips.sum(row => row.sum(count => Int(count))))
  excess = riders / F64(@choice.corridor.size().pow(2))
  overfill = @choice.capacity().map(busload => 5000.0 * riders / F64(busload)) else 0.0
  var hardness = F64(2 << @rng.below(4))
  for _ in 0..6 {
    invariant has_same_terms(@choice, old @choice)

    prices = Prices { excess: hardness * excess, overfill: hardness * overfill }
    position = @descend(position, moves, :soft(prices))

    // Overfill needn't reach 0, since there may be no plan that fits, and an overfull one can still
    // be adopted. Its price only keeps the descent from heading for fast plans that are fuller.
    if position.score.excess == 0 { break }
    hardness *= 3.0
  }

  position
}

// Makes from 2 to `most` random moves, whether or not they help.
fn Search.shake(edit self, take position: Position, moves: [Move], most: Size) -> Position {
  claim has_same_terms(@choice, old @choice)
  claim before OldModule.segment_loads(_, _, _) { old @choice.capacity() is not none }

  for _ in 0..@rng.between(2, most) {
    invariant has_same_terms(@choice, old @choice)

    move = moves[@rng.below(moves.size)]
    if @step(position, move) is some(next) { position = next }
  }

  position
}
