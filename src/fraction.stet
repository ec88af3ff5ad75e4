// Exact amounts, from zero up. A float can't tell a half from a little less.
import big { Nat }

pub type Denominator = Nat where not it.is_zero()

// It needn't be in its lowest terms.
pub data Fraction { numerator: Nat, denominator: Denominator }

pub fn Fraction.is_zero(self) -> Bool { @numerator.is_zero() }

pub fn Fraction.divided_by(self, divisor: Fraction) -> Fraction {
  require not divisor.is_zero()

  Fraction {
    numerator: @numerator.mul(divisor.denominator),
    denominator: @denominator.mul(divisor.numerator),
  }
}

pub fn Fraction.floor(self) -> i128 {
  claim result == @numerator.value() / @denominator.value()

  division = @numerator.div_rem(@denominator) else panic("a denominator isn't zero")
  division.quotient.to_integer().to_i128() else panic("the input's limits keep an amount in range")
}

pub fn Fraction.rounded(self) -> i128 {
  claim rounds_to(@numerator.value(), @denominator.value(), result)

  half_more = Fraction {
    numerator: @numerator.add(@numerator).add(@denominator),
    denominator: @denominator.add(@denominator),
  }

  half_more.floor()
}

// It's at least `whole` less a half, and under `whole` plus a half.
pub spec fn rounds_to(numerator: Int, denominator: Int, whole: Int) -> Bool {
  (2 * whole - 1) * denominator <= 2 * numerator < (2 * whole + 1) * denominator
}
