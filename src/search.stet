// Looks for a better plan by iterated local search. It makes moves while they help, then shakes the
// best plan with a few random moves, and starts again from there. It may pass through plans that
// break the limit, since the Choice won't adopt those.
import random
import ./choice { Choice, Score, has_same_terms }
import ./estimate { Estimate }
import ./moves { Move, every_plan, simple_moves, skippable_stations, tidied, trades, with_stops }
import ./old_module { OldModule }
import ./plan { Plan, Service }

// The seed is fixed, so that the same input always gives the same plan.
const seed = 1

// Every plan is tried if there are no more than this.
const few_plans = 50_000

type Search {
  choice: Choice,
  scores: Map<List<Service>, Score>,  // of each plan that has been estimated
  rng: random.Rng,
}

// Where the search stands.
data Position { services: List<Service>, score: Score }

pub fn improve(take choice: Choice, restarts: Size) -> Choice {
  require choice.adopted.plan.services.size >= 2

  // The search changes only what's adopted, and times every plan on the same corridor.
  claim if succeeds { has_same_terms(result, old choice) }
  claim before Estimate.of(corridor, _) { corridor == (old choice).corridor }

  // With no capacity, it spends no time on loads.
  claim before OldModule.segment_loads(_, _, _) { (old choice).capacity() is not none }

  // It restarts as often as it's asked to.
  claim if succeeds { Search.shake.calls.size == restarts }

  start = copy choice.adopted.plan
  skippable = skippable_stations(start.station_count, choice.required)
  simple = simple_moves(start.services.size, skippable, start.fleet)
  every_move = simple + trades(start.services.size, skippable)
  var search = Search { choice, scores: Map(), rng: random.new(seed) }
  var best = search.visit(with_stops(start.services, search.choice.required))
    else panic("adding stops to a plan and tidying it leaves a plan")
  best = search.descend(search.descend(best, simple), every_move)

  for _ in 0..restarts {
    invariant has_same_terms(search.choice, old choice)

    found = search.descend(search.shake(best, simple), simple)

    // There are many more trades than simple moves, so they're only tried on a new best plan.
    if found.score.beats(best.score) { best = search.descend(found, every_move) }
  }

  // The best plan may have only bad neighbors, so that no descent leads to it.
  if every_plan(start.services.size, start.station_count, skippable, start.fleet, few_plans)
      is some(plans) {
    for services in plans {
      invariant has_same_terms(search.choice, old choice)

      _ = search.visit(services)
    }
  }

  take search.choice
}

// Offers these services to the Choice. Returns none if they'd leave a trip impossible.
fn Search.visit(edit self, take services: List<Service>) -> Position? {
  claim has_same_terms(@choice, old @choice)
  claim before OldModule.segment_loads(_, _, _) { old @choice.capacity() is not none }

  tidy = tidied(services)
  if @scores.get(tidy) is some(score) { return Position { services, score } }

  plan = try Plan.checked(tidy, @choice.corridor.size(), @choice.baseline.plan.fleet)
  score = @choice.consider(Estimate.of(@choice.corridor, plan))
  @scores[tidy] = score
  Position { services, score }
}

fn Search.step(edit self, from: Position, move: Move) -> Position? {
  claim has_same_terms(@choice, old @choice)

  @visit(try move.applied_to(from.services))
}

// Makes each move that helps, in a random order, until none does.
fn Search.descend(edit self, take position: Position, take moves: List<Move>) -> Position {
  claim has_same_terms(@choice, old @choice)
  claim before OldModule.segment_loads(_, _, _) { old @choice.capacity() is not none }

  loop {
    invariant has_same_terms(@choice, old @choice)

    before = position.score
    @rng.shuffle(edit moves)
    for move in moves {
      invariant has_same_terms(@choice, old @choice)

      if @step(position, move) is some(next) and next.score.beats(position.score) {
        position = next
      }
    }

    if position.score == before { return position }
  }
}

// Makes some random moves, whether or not they help.
fn Search.shake(edit self, take position: Position, moves: [Move]) -> Position {
  claim has_same_terms(@choice, old @choice)
  claim before OldModule.segment_loads(_, _, _) { old @choice.capacity() is not none }

  for _ in 0..@rng.between(2, moves.size) {
    invariant has_same_terms(@choice, old @choice)

    move = moves[@rng.below(moves.size)]
    if @step(position, move) is some(next) { position = next }
  }

  position
}
