// For proofs only: the algebra of fractions, and why a Rate rounds as its fraction does.
part of fraction

proof fn same_ratio(a: Int, b: Int, c: Int, d: Int, e: Int, f: Int) {
  require a * d == c * b, c * f == e * d, d > 0
  claim a * f == e * b
}

// If `first` is before / whole, multiplying it by times / over gives after / whole.
pub proof fn product_equals(
  first: Fraction,
  before: Int,
  times: Int,
  over: Int,
  after: Int,
  whole: Int,
) {
  require 0 <= times <= Int.max_value(), 0 < over <= Int.max_value()
  require first.equals(before, whole), after * over == before * times
  claim if Fraction(times, over) returns factor and first.times(factor) returns product {
    product.equals(after, whole)
  }

  if Fraction(times, over) returns factor and first.times(factor) returns product {
    (top, bottom) = (first.top() * factor.top(), first.bottom() * factor.bottom())
    multiply_both_sides(first.top() * whole, before * first.bottom(), factor.top() * over)
    multiply_both_sides(factor.top() * over, times * factor.bottom(), before * first.bottom())
    multiply_both_sides(after * over, before * times, bottom)
    same_ratio(product.top(), product.bottom(), top, bottom, after, whole)
  }
}

// If the two are a / whole and b / whole, their sum is (a + b) / whole.
pub proof fn sum_equals(first: Fraction, second: Fraction, a: Int, b: Int, whole: Int) {
  require first.equals(a, whole), second.equals(b, whole)
  claim if first.plus(second) returns sum { sum.equals(a + b, whole) }

  top = first.top() * second.bottom() + second.top() * first.bottom()
  if first.plus(second) returns sum {
    same_ratio(sum.top(), sum.bottom(), top, first.bottom() * second.bottom(), a + b, whole)
  }
}

// If a / b is at most c / d, it doesn't round up to more.
proof fn rounding_keeps_order(a: Int, b: Int, c: Int, d: Int, count: Int) {
  require b > 0, d > 0, count >= 0, a * d <= c * b
  claim (a * count).ceil_div(b) <= (c * count).ceil_div(d)

  upper = (c * count).ceil_div(d)
  mul_monotonic(c * count, upper * d, b)
}

pub proof fn equals_round_alike(exact: Fraction, rate: Rate, top: Int, bottom: Int) {
  require rate.rounds_like(exact.top(), exact.bottom()), exact.equals(top, bottom), bottom > 0
  claim rate.rounds_like(top, bottom)

  prove every count in 0..=max_count {
    (exact.top() * count).ceil_div(exact.bottom()) == (top * count).ceil_div(bottom)
  } by {
    rounding_keeps_order(exact.top(), exact.bottom(), top, bottom, count)
    rounding_keeps_order(top, bottom, exact.top(), exact.bottom(), count)
  }
}

// A fraction between the neighbors a / b and c / d has a denominator of at least b + d.
proof fn between_is_finer(a: Int, b: Int, c: Int, d: Int, top: Int, bottom: Int) {
  require b > 0, d > 0, c * b == a * d + 1, a * bottom < top * b, top * d < c * bottom
  claim bottom >= b + d
}

// If `above` rounded up to more for some count, then rounded / count would be between the two.
proof fn neighbors_round_alike(exact: Fraction, below: Rate, above: Rate) {
  require above.numerator * below.denominator == below.numerator * above.denominator + 1
  require below.denominator + above.denominator > max_count
  require exact.is_over(below), not exact.is_over(above)
  claim above.rounds_like(exact.top(), exact.bottom())

  (top, bottom) = (exact.top(), exact.bottom())
  prove every count in 0..=max_count {
    (above.numerator * count).ceil_div(above.denominator) == (top * count).ceil_div(bottom)
  } by {
    rounded = (top * count).ceil_div(bottom)
    rounding_keeps_order(top, bottom, above.numerator, above.denominator, count)
    if count > 0 and rounded * above.denominator < above.numerator * count {
      scaling_keeps_order(below.numerator * count, rounded * below.denominator, bottom)

      // That would take a count that's over `max_count`.
      between_is_finer(
        below.numerator, below.denominator, above.numerator, above.denominator, rounded, count,
      )
    }
  }
}
