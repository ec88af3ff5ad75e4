test "scores rank by excess, by being refused, by overfill and then by total time" {
  best_first = [
    Score { excess: 0, is_refused: false, overfill: :pending, total: 7 },
    Score { excess: 0, is_refused: false, overfill: :known(0), total: 8 },
    Score { excess: 0, is_refused: false, overfill: :pending, total: 9 },
    Score { excess: 0, is_refused: false, overfill: :known(1), total: 6 },
    Score { excess: 0, is_refused: false, overfill: :known(2), total: 5 },
    // Among refused plans, overfill doesn't count.
    Score { excess: 0, is_refused: true, overfill: :known(9), total: 3 },
    Score { excess: 0, is_refused: true, overfill: :known(0), total: 4 },
    Score { excess: 1, is_refused: true, overfill: :pending, total: 2 },
    Score { excess: 2, is_refused: true, overfill: :pending, total: 1 },
  ]

  for place, score in best_first {
    for other_place, other in best_first { expect score.beats(other) == (place < other_place) }
  }
}
