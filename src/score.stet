// How good a plan is. A Choice gives the scores, and the search steers by them.
import ./load_table { Riders }

// How far a plan's fullest bus is above the capacity.
pub type Overfill =
  | no_capacity
  | pending  // loads are slow to work out, so they wait until they matter
  | known(Riders)

// Takes a plan to fit unless it's known not to.
pub fn Overfill.at_best(self) -> Riders {
  match self {
    :no_capacity | :pending => 0
    :known(riders) => riders
  }
}

pub data Score {
  excess: i128,      // how far journeys go beyond the limit, added up, in milliseconds
  is_refused: Bool,  // whether the plan breaks a rule on times or stops
  overfill: Overfill,
  total: i128,  // passenger time, in milliseconds
}

pub fn Score.beats(self, other: Score) -> Bool { @rank() < other.rank() }

// Lower is better. A refused plan gets no credit for fitting.
fn Score.rank(self) -> (i128, Bool, Riders, i128) {
  (@excess, @is_refused, if @is_refused { 0 } else { @overfill.at_best() }, @total)
}
