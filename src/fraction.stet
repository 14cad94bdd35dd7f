// Exact fractions of any size. Scaling a recipe through many levels with rounded numbers would turn
// three thirds of a batch into a little over one, and so into two batches.
import big { Nat }

// It's always in its lowest terms.
pub type Fraction { numerator: Nat, denominator: Nat }

pub fn Fraction.new(numerator: Int, denominator: Int = 1) -> Fraction {
  require numerator >= 0, denominator > 0

  reduced(Nat.from_u64(u64(numerator)), Nat.from_u64(u64(denominator)))
}

fn divide(dividend: Nat, divisor: Nat) -> big.NatDivision {
  dividend.div_rem(divisor) else panic("a denominator is never zero")
}

fn reduced(numerator: Nat, denominator: Nat) -> Fraction {
  common = numerator.gcd(denominator)
  Fraction {
    numerator: divide(numerator, common).quotient,
    denominator: divide(denominator, common).quotient,
  }
}

pub fn Fraction.times(self, other: Fraction) -> Fraction {
  reduced(@numerator.mul(other.numerator), @denominator.mul(other.denominator))
}

pub fn Fraction.plus(self, other: Fraction) -> Fraction {
  total = @numerator.mul(other.denominator).add(other.numerator.mul(@denominator))
  reduced(total, @denominator.mul(other.denominator))
}

const billion = 1_000_000_000

// A fraction that's small enough for quick arithmetic.
pub data Rate { numerator: Int, denominator: Int }
  where 1 <= denominator <= billion and 0 <= numerator <= billion * denominator

// The rate is exact if its denominator fits, and is otherwise rounded up to a billionth, so that a
// cost or a time is never understated. Returns none if it's over a billion.
pub fn Fraction.to_rate(self) -> Rate? {
  denominator = min(@denominator.to_u64() else billion, billion)
  scaled = divide(@numerator.mul(Nat.from_u64(denominator)), @denominator)
  numerator =
    try scaled.quotient.add(Nat.from_u64(if scaled.remainder.is_zero() { 0 } else { 1 })).to_u64()
  if numerator > billion * denominator { return none }
  Rate { numerator: Int(numerator), denominator: Int(denominator) }
}

expect Fraction(1, 3).plus(Fraction(2, 3)).to_rate() == Rate { numerator: 1, denominator: 1 }
expect Fraction(2, 7).times(Fraction(7, 6)).to_rate() == Rate { numerator: 1, denominator: 3 }
expect Fraction(1, 3 * billion).to_rate() == Rate { numerator: 1, denominator: billion }
expect Fraction(billion + 1).to_rate() is none
