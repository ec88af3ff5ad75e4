import ./samples { fraction }

test "a half rounds up, and anything less rounds down" {
  expect fraction(0, 1).rounded() == 0
  expect fraction(824_999, 10_000).rounded() == 82
  expect fraction(824_999_999_999_999_999, 10_000_000_000_000_000).rounded() == 82
  expect fraction(165, 2).rounded() == 83
}

test "an amount may be too large for an Int" {
  amount = fraction(1_700_000_000_000_000_001, 1).divided_by(fraction(1, 10))
  expect amount.rounded() == 17_000_000_000_000_000_010
}
