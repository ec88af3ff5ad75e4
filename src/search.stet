// Looks for a better plan by iterated local search. It makes moves while they help, then shakes the
// best plan with a few random moves, and starts again from there. It may pass through plans that
// break the limit, since the Choice won't adopt those. Then it tries every plan if there are few,
// or else searches some more with a softer limit.
import random
import ./choice { Choice, has_same_terms }
import ./corridor { Trips }
import ./estimate { Estimate, is_road_of }
import ./moves { Move, every_plan, simple_moves, skippable_stations, tidied, trades, with_stops }
import ./old_module { OldModule, Road }
import ./plan { Plan, Service }
import ./score { Overfill, Score }

// The seed is fixed, so that the same input always gives the same plan.
const seed = 1

// Every plan is tried if there are no more than this.
const few_plans = 50_000

// A descent could undo a single move at once, so a shake tries at least this many.
const least_shake = 2

type Search {
  choice: Choice,
  skippable: List<Size>,
  simple_moves: List<Move>,
  all_moves: List<Move>,              // the simple moves and the trades
  scores: Map<List<Service>, Score>,  // of each plan that has been estimated
  rng: random.Rng,
  tally: Tally,
}

// What scoring plans has cost so far, and what it has shown.
type Tally {
  effort: Int = 0,  // a count and not a time, so that it's the same on every machine
  has_seen_overfill: Bool,
}

// A plan's loads take about twice as long to work out as its times.
const effort_of_times = 1
const effort_of_loads = 2

// Counts a score that's new, or that has just been given its overfill.
fn Tally.count(edit self, overfill: Overfill) {
  @effort += effort_of_times
  if overfill is :known(riders) {
    @effort += effort_of_loads
    if riders > 0 { @has_seen_overfill = true }
  }
}

// Where the search stands.
data Position { services: List<Service>, score: Score }

// How a descent treats the limit and the capacity. Soft ones may be broken, at a price.
type Ranking = strict | soft(Prices)

// What a millisecond of excess and a rider of overfill each count as, in passenger time.
data Prices { excess: F64, overfill: F64 }

fn Ranking.prefers(self, one: Score, other: Score) -> Bool {
  match self {
    :strict => one.beats(other)
    :soft(prices) => prices.cost(one) < prices.cost(other)
  }
}

fn Prices.cost(self, score: Score) -> F64 {
  F64(score.total) + @excess * F64(score.excess) + @overfill * F64(score.overfill.at_best())
}

pub fn improve(take choice: Choice, restarts: Size) -> Choice {
  require choice.adopted.plan.services.size >= 2

  // The search changes only what's adopted, and times every plan on the same corridor.
  claim if succeeds { has_same_terms(result, old choice) }
  claim before Estimate.of(corridor, _) { corridor == (old choice).corridor }

  // Its loads are that corridor's too, and with no capacity, it spends no time on them.
  claim before OldModule.segment_loads(road, trips, _) { wants_loads(old choice, road, trips) }

  // It restarts as often as it's asked to, and at most as often again with a softer limit.
  claim if succeeds {
    Search.shake.calls.size == restarts + Search.tighten.calls.size
      and Search.tighten.calls.size <= restarts
  }

  var search = Search.new(choice)
  best = search.restart_strictly(restarts)

  // The best plan of all may have only bad neighbors, so that no strict descent leads to it.
  if search.plans_if_few() is some(plans) {
    search.visit_each(plans)
  } else {
    search.restart_softly(best, restarts)
  }

  take search.choice
}

spec fn wants_loads(choice: Choice, road: Road, trips: Trips) -> Bool {
  choice.capacity() is not none
    and is_road_of(road, choice.corridor)
    and trips == choice.corridor.trips
}

fn Search.new(take choice: Choice) -> Search {
  start = choice.adopted.plan
  skippable = skippable_stations(start.station_count, choice.required)
  simple = simple_moves(start.services.size, skippable, start.fleet)
  all_moves = simple + trades(start.services.size, skippable)
  is_overfull = choice.crowding is some(loads) and loads.baseline.overfill(loads.capacity) > 0
  Search {
    choice,
    skippable,
    simple_moves: simple,
    all_moves,
    scores: Map(),
    rng: random.new(seed),
    tally: Tally { has_seen_overfill: is_overfull },
  }
}

// Descends from the old plan, and then from each shake of the best position, which it returns.
fn Search.restart_strictly(edit self, restarts: Size) -> Position {
  claim has_same_terms(@choice, old @choice)

  start = @visit(with_stops(@choice.adopted.plan.services, @choice.required))
    else panic("adding stops to a plan and tidying it leaves a plan")
  var best = @descend(@descend(start, @simple_moves), @all_moves)
  for _ in 0..restarts {
    invariant has_same_terms(@choice, old @choice)

    shaken = @shake(best, @simple_moves.size)
    @keep_better(edit best, @descend(shaken, @simple_moves))
  }

  best
}

fn Search.plans_if_few(self) -> List<List<Service>>? {
  plan = @choice.baseline.plan
  every_plan(plan.services.size, plan.station_count, @skippable, plan.fleet, few_plans)
}

fn Search.visit_each(edit self, plans: [List<Service>]) {
  claim has_same_terms(@choice, old @choice)

  for services in plans {
    invariant has_same_terms(@choice, old @choice)

    _ = @visit(services)
  }
}

// Restarts some more, with descents that may go beyond the limit on their way.
fn Search.restart_softly(edit self, take best: Position, restarts: Size) {
  claim has_same_terms(@choice, old @choice)

  // These restarts cost more, so they stop once they've added two thirds to the work so far. That
  // keeps the run under twice as long.
  most_effort = @tally.effort + @tally.effort * 2 / 3

  // A soft descent can leave the best plan's neighborhood by itself, so its shake is only about a
  // fifth as long as a strict one's.
  most_shake = least_shake + @simple_moves.size / 5
  for _ in 0..restarts {
    invariant has_same_terms(@choice, old @choice)

    if @tally.effort >= most_effort { break }
    shaken = @shake(best, most_shake)
    end = @descend(@tighten(shaken), @simple_moves)

    // A soft descent may pass the best plan on its way, and not come back to it.
    @keep_better(edit best, @adopted_position() else end)
  }
}

// There are many more trades than simple moves, so they're only tried on a new best position.
fn Search.keep_better(edit self, edit best: Position, take found: Position) {
  claim has_same_terms(@choice, old @choice)

  if found.score.beats(best.score) { best = @descend(found, @all_moves) }
}

// Offers these services to the Choice. Returns none if they'd leave a trip impossible.
fn Search.visit(edit self, take services: List<Service>) -> Position? {
  claim has_same_terms(@choice, old @choice)
  claim before OldModule.segment_loads(road, trips, _) { wants_loads(old @choice, road, trips) }

  tidy = tidied(services)
  if @scores.get(tidy) is some(score) { return Position { services, score } }

  plan = try @checked(tidy)
  score = @choice.consider(Estimate.of(@choice.corridor, plan))
  @tally.count(score.overfill)
  @scores[tidy] = score
  Position { services, score }
}

fn Search.checked(self, services: [Service]) -> Plan? {
  Plan.checked(services, @choice.corridor.size(), @choice.baseline.plan.fleet)
}

fn Search.step(edit self, from: Position, move: Move) -> Position? {
  claim has_same_terms(@choice, old @choice)

  @visit(try move.applied_to(from.services))
}

// Returns the position with its overfill worked out, if that could change how it ranks.
fn Search.with_overfill(edit self, take position: Position, ranking: Ranking) -> Position {
  claim has_same_terms(@choice, old @choice)
  claim before OldModule.segment_loads(road, trips, _) { wants_loads(old @choice, road, trips) }

  if position.score.overfill is not :pending { return position }
  if ranking is :strict and position.score.is_refused { return position }

  plan = @checked(tidied(position.services)) else panic("a position is a plan")
  position.score.overfill = @choice.overfill_of(plan)
  @tally.count(position.score.overfill)
  @scores[plan.services] = position.score
  position
}

// Makes each move that helps, in a random order, until none does.
fn Search.descend(
  edit self,
  take position: Position,
  take moves: List<Move>,
  ranking: Ranking = :strict,
) -> Position {
  claim has_same_terms(@choice, old @choice)
  claim before OldModule.segment_loads(road, trips, _) { wants_loads(old @choice, road, trips) }

  loop {
    invariant has_same_terms(@choice, old @choice)

    position = @with_overfill(position, ranking)
    before = position.score
    @rng.shuffle(edit moves)
    for move in moves {
      // Loads are slow, so they're only worked out for a move that would help if the plan fit.
      // Until some plan is overfull, once for each round of moves is enough.
      if @step(position, move) is some(hopeful) and ranking.prefers(hopeful.score, position.score) {
        next = if @tally.has_seen_overfill { @with_overfill(hopeful, ranking) } else { hopeful }
        if ranking.prefers(next.score, position.score) { position = next }
      }
    }

    if position.score == before { return position }
  }
}

// Returns none while the adopted plan is still the old one.
fn Search.adopted_position(self) -> Position? {
  if @choice.adopted == @choice.baseline { return none }

  services = @choice.adopted.plan.services
  Position { services, score: try @scores.get(services) }
}

// Under a tight limit, a strict descent gives up any saving to get back within it, and so tends to
// end near the old plan. This descends with a soft ranking instead, and hardens them by degrees.
fn Search.tighten(edit self, take position: Position) -> Position {
  claim has_same_terms(@choice, old @choice)
  claim before OldModule.segment_loads(road, trips, _) { wants_loads(old @choice, road, trips) }

  // These did best in trials. At first, a second of excess costs a second for the riders of 2 to 16
  // average journeys, and a busload of overfill costs every rider 10 to 80 seconds.
  riders = F64(@choice.corridor.trips.sum(row => row.sum(count => Int(count))))
  excess = riders / F64(@choice.corridor.size().pow(2))
  overfill = @choice.capacity().map(busload => 5000.0 * riders / F64(busload)) else 0.0
  var hardness = F64(2 << @rng.below(4))
  for _ in 0..6 {
    invariant has_same_terms(@choice, old @choice)

    prices = Prices { excess: hardness * excess, overfill: hardness * overfill }
    position = @descend(position, @simple_moves, :soft(prices))

    // Overfill needn't reach 0, since there may be no plan that fits, and an overfull one can still
    // be adopted. Its price only keeps the descent from heading for fast plans that are fuller.
    if position.score.excess == 0 { break }
    hardness *= 3.0
  }

  position
}

// Makes up to `most` random moves, whether or not they help.
fn Search.shake(edit self, take position: Position, most: Size) -> Position {
  claim has_same_terms(@choice, old @choice)
  claim before OldModule.segment_loads(road, trips, _) { wants_loads(old @choice, road, trips) }

  for _ in 0..@rng.between(least_shake, most) {
    invariant has_same_terms(@choice, old @choice)

    move = @simple_moves[@rng.below(@simple_moves.size)]
    if @step(position, move) is some(next) { position = next }
  }

  position
}
