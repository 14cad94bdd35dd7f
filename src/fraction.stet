// Exact fractions of any size. Scaling a recipe through many levels with rounded numbers would turn
// three thirds of a batch into a little over one, and so into two batches.
part proofs/fraction

import big { Nat }

// It's always in its lowest terms.
pub type Fraction { numerator: Nat, denominator: Nat }
  claim @denominator.value() > 0

pub spec fn Fraction.top(self) -> Int { @numerator.value() }
pub spec fn Fraction.bottom(self) -> Int { @denominator.value() }

// Whether this is the same number as top / bottom.
pub spec fn Fraction.equals(self, top: Int, bottom: Int) -> Bool {
  @top() * bottom == top * @bottom()
}

pub fn Fraction.new(numerator: Int, denominator: Int = 1) -> Fraction {
  require numerator >= 0, denominator > 0
  claim result.equals(numerator, denominator)

  reduced(Nat.from_u64(u64(numerator)), Nat.from_u64(u64(denominator)))
}

fn divide(dividend: Nat, divisor: Nat) -> big.NatDivision {
  dividend.div_rem(divisor) else panic("a denominator is never zero")
}

fn reduced(numerator: Nat, denominator: Nat) -> Fraction {
  proved require denominator.value() > 0
  claim result.equals(numerator.value(), denominator.value())

  common = numerator.gcd(denominator)
  (top, bottom) = (divide(numerator, common), divide(denominator, common))

  // `gcd` is only tested, so this keeps the fraction's value from depending on it.
  if not top.remainder.is_zero() or not bottom.remainder.is_zero() {
    return Fraction { numerator, denominator }
  }

  Fraction { numerator: top.quotient, denominator: bottom.quotient }
}

pub fn Fraction.times(self, other: Fraction) -> Fraction {
  claim result.equals(@top() * other.top(), @bottom() * other.bottom())

  reduced(@numerator.mul(other.numerator), @denominator.mul(other.denominator))
}

pub fn Fraction.plus(self, other: Fraction) -> Fraction {
  claim result.equals(@top() * other.bottom() + other.top() * @bottom(), @bottom() * other.bottom())

  total = @numerator.mul(other.denominator).add(other.numerator.mul(@denominator))
  reduced(total, @denominator.mul(other.denominator))
}

const billion = 1_000_000_000

// The most that a Rate is ever multiplied by.
pub const max_count = 1_000_000

// A fraction that's small enough for quick arithmetic.
pub data Rate { numerator: Int, denominator: Int }
  where 1 <= denominator <= max_count and 0 <= numerator <= billion * denominator

pub spec fn Rate.rounds_like(self, top: Int, bottom: Int) -> Bool {
  bottom > 0 and every count in 0..=max_count {
    (@numerator * count).ceil_div(@denominator) == (top * count).ceil_div(bottom)
  }
}

// Returns a rate that gives just what the fraction does, when it's multiplied by any count up to
// `max_count` and rounded up. Returns none if the fraction is over a billion.
//
// That's the lowest Rate that isn't below the fraction. Rounding to a number of decimal places
// won't do, since just under a third would become just over a third.
pub fn Fraction.to_rate(self) -> Rate? {
  claim (result is none) == (@top() > billion * @bottom())
  claim if result is some(rate) { rate.rounds_like(@top(), @bottom()) }

  if @exceeds(Rate { numerator: billion, denominator: 1 }) { return none }
  if @numerator.is_zero() { return Rate { numerator: 0, denominator: 1 } }

  division = divide(@numerator, @denominator)
  floor = Int(division.quotient.to_u64() else panic("it's at most a billion"))
  ceiling = if division.remainder.is_zero() { floor } else { floor + 1 }

  // Two rates close in on the fraction, down the Stern-Brocot tree, until no Rate is between them.
  var below = Rate { numerator: ceiling - 1, denominator: 1 }
  var above = Rate { numerator: ceiling, denominator: 1 }
  var stride = 1
  while below.denominator + above.denominator <= max_count {
    // The two stay neighbors in the tree, on either side of the fraction.
    invariant above.numerator * below.denominator == below.numerator * above.denominator + 1
    invariant @is_over(below) and not @is_over(above)

    if below.toward(above, stride) is some(higher) and @exceeds(higher) {
      below = higher
      stride *= 2
    } else if above.toward(below, stride) is some(lower) and not @exceeds(lower) {
      above = lower
      stride *= 2
    } else {
      stride /= 2  // A stride of 1 always moves one of them.
    }
  }

  proof neighbors_round_alike(self, below, above)
  above
}

spec fn Fraction.is_over(self, rate: Rate) -> Bool {
  @top() * rate.denominator > @bottom() * rate.numerator
}

fn Fraction.exceeds(self, rate: Rate) -> Bool {
  claim result == @is_over(rate)

  left = @numerator.mul(Nat.from_u64(u64(rate.denominator)))
  left.compare(@denominator.mul(Nat.from_u64(u64(rate.numerator)))) > 0
}

// A rate between the two, which a longer stride puts nearer to the other, or none if it's too fine.
fn Rate.toward(self, other: Rate, stride: Int) -> Rate? {
  denominator = @denominator + stride * other.denominator
  if denominator > max_count { return none }
  Rate { numerator: @numerator + stride * other.numerator, denominator }
}

expect Fraction(1, 3).plus(Fraction(2, 3)).to_rate() == Rate { numerator: 1, denominator: 1 }
expect Fraction(2, 7).times(Fraction(7, 6)).to_rate() == Rate { numerator: 1, denominator: 3 }
expect Fraction(1, 3 * billion).to_rate() == Rate { numerator: 1, denominator: max_count }
expect Fraction(billion, 3 * billion + 1).to_rate() == Rate { numerator: 1, denominator: 3 }

expect Fraction(billion, 3 * billion - 1).to_rate()
  == Rate { numerator: 333_333, denominator: 999_998 }

expect Fraction(0).to_rate() == Rate { numerator: 0, denominator: 1 }
expect Fraction(billion).to_rate() == Rate { numerator: billion, denominator: 1 }
expect Fraction(billion + 1).to_rate() is none
