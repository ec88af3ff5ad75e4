// The journeys that gain or lose against the old plan.
import ./choice { Choice }
import ./old_module { Milliseconds }

pub data Journey { from: Size, to: Size, riders: u32, before: Milliseconds, after: Milliseconds }

// Returns how much longer the journey has become, which is negative for a gain.
pub fn Journey.change(self) -> Int { @after - @before }

pub fn changed_journeys(choice: Choice) -> List<Journey> {
  // No journey that gains or loses is left out, even one that has no riders.
  claim every from in 0..choice.corridor.size() {
    every to in 0..choice.corridor.size() { is_covered(choice, result, from, to) }
  }

  claim every journey in result { is_true_change(choice, journey) }

  // None is listed twice, so none of its riders is counted twice.
  claim has_no_repeats(result)

  var journeys = List<Journey>()
  for from, row in choice.corridor.trips {
    for to, riders in row {
      invariant every done in 0..from {
        every other in 0..choice.corridor.size() { is_covered(choice, journeys, done, other) }
      }

      // The journeys from this station are covered as far as the loop has come.
      invariant every done in 0..to { is_covered(choice, journeys, from, done) }

      invariant every journey in journeys {
        journey.from < from or (journey.from == from and journey.to < to)
      }

      before = choice.baseline.times[from][to]
      after = choice.adopted.times[from][to]
      if before != after { journeys.push(Journey { from, to, riders, before, after }) }
    }
  }

  journeys
}

spec fn is_covered(choice: Choice, journeys: [Journey], from: Int, to: Int) -> Bool {
  choice.baseline.times[from][to] == choice.adopted.times[from][to]
    or any journey in journeys { journey.from == from and journey.to == to }
}

spec fn has_no_repeats(journeys: [Journey]) -> Bool {
  every later in 0..journeys.size {
    every earlier in 0..later {
      journeys[earlier].from != journeys[later].from or journeys[earlier].to != journeys[later].to
    }
  }
}

spec fn is_true_change(choice: Choice, journey: Journey) -> Bool {
  journey.from < choice.corridor.size()
    and journey.to < choice.corridor.size()
    and journey.riders == choice.corridor.trips[journey.from][journey.to]
    and journey.before == choice.baseline.times[journey.from][journey.to]
    and journey.after == choice.adopted.times[journey.from][journey.to]
    and journey.before != journey.after
}
