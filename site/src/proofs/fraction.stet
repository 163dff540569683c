// Lemmas about fractions. Most say that an answer is the same in any terms, reduced or not.
part of fraction

proof fn equal_fractions_round_down_alike(value: Fraction, top: Int, bottom: Int) {
  require bottom > 0 and value.equals(top, bottom)

  spec units = value.n() / value.d()
  claim units * bottom <= top < (units + 1) * bottom
}

// `off` is what `value.off_whole()` gives.
pub proof fn is_off_whole_in_any_terms(value: Fraction, off: Fraction?, top: Int, bottom: Int) {
  spec own_gap = gap_to_whole(value.n(), value.d())
  spec gap = gap_to_whole(top, bottom)

  require bottom > 0 and value.equals(top, bottom)
  require if off is some(part) { part.equals(own_gap, value.d()) } else { own_gap == 0 }

  claim if off is some(part) { part.equals(gap, bottom) } else { gap == 0 }

  prove (top % bottom) * value.d() == (value.n() % value.d()) * bottom
  prove gap * value.d() == own_gap * bottom
}

// The gap is the distance to one of the two whole numbers on either side, and no other is nearer.
pub proof fn gap_is_to_the_nearest_whole(top: Int, bottom: Int, other: Int) {
  spec gap = gap_to_whole(top, bottom)

  require top > 0 and bottom > 0

  claim gap == top - top / bottom * bottom or gap == (top / bottom + 1) * bottom - top
  claim 0 <= gap <= (top - other * bottom).abs()
}

// x and y are a and b before they were reduced.
pub proof fn divides_in_any_terms(
  quotient: Fraction,
  a: Fraction,
  b: Fraction,
  x: (Int, Int),
  y: (Int, Int),
) {
  require quotient.equals(a.n() * b.d(), a.d() * b.n())
    and a.equals(x.0, x.1)
    and b.equals(y.0, y.1)
  claim quotient.equals(x.0 * y.1, x.1 * y.0)

  (left, right) = (quotient.n() * (x.1 * y.0), (x.0 * y.1) * quotient.d())

  // Multiplied by the same number, the right side comes to this too.
  prove left * (a.d() * b.n()) == quotient.d() * (a.n() * x.1) * (y.0 * b.d())
  cancel(left, right, a.d() * b.n())
}

pub proof fn cancel(left: Int, right: Int, factor: Int) {
  require factor > 0 and left * factor == right * factor
  claim left == right
}

pub proof fn order_is_transitive(low: Fraction, middle: Fraction, high: Fraction) {
  require not is_less(middle, low) and not is_less(high, middle)
  claim not is_less(high, low)
  claim if is_less(low, middle) or is_less(middle, high) { is_less(low, high) }
}

pub proof fn compares_in_any_terms(value: Fraction, top: Int, bottom: Int, limit: Fraction) {
  require bottom > 0 and value.equals(top, bottom)
  claim is_less(value, limit) == (top * limit.d() < limit.n() * bottom)
}

pub proof fn have_same_sign(a: Int, a_factor: Int, b: Int, b_factor: Int) {
  require a_factor > 0 and b_factor > 0 and a * a_factor == b * b_factor
  claim (a > 0) == (b > 0)
}

// Counting the digits above and below the line gives the magnitude, or one more.
proof fn digits_bound_the_value(value: Fraction, guess: Int) {
  spec above = decimal(value.n()).size
  spec below = decimal(value.d()).size

  require guess == above - below

  claim not is_under_power(value.n(), value.d(), guess - 1)
    and is_under_power(value.n(), value.d(), guess + 1)

  count_digits(value.n())
  count_digits(value.d())
  powers_divide(above, below - 1)
  powers_divide(above - 1, below)
}

proof fn count_digits(number: Int) {
  require number > 0
  claim big.power(10, decimal(number).size - 1) <= number < big.power(10, decimal(number).size)

  if number >= 10 { count_digits(number / 10) }
}

// 10^above over 10^below is 10^(above - below), with each side cross-multiplied.
proof fn powers_divide(above: Int, below: Int) {
  require above >= 0 and below >= 0
  claim big.power(10, above) * big.power(10, below - above)
    == big.power(10, above - below) * big.power(10, below)
}

pub proof fn is_under_power_in_any_terms(value: Fraction, top: Int, bottom: Int, exponent: Int) {
  require bottom > 0
    and value.equals(top, bottom)
    and is_under_power(value.n(), value.d(), exponent)
  claim is_under_power(top, bottom, exponent)
}

pub proof fn is_under_higher_power(top: Int, bottom: Int, low: Int, high: Int) {
  about is_under_power(top, bottom, low), is_under_power(top, bottom, high)

  require top > 0 and bottom > 0 and low <= high and is_under_power(top, bottom, low)

  claim is_under_power(top, bottom, high)

  powers_grow(-high, -low)
}

proof fn powers_grow(low: Int, high: Int) {
  require low <= high
  decreases high
  claim big.power(10, low) <= big.power(10, high)

  if high > 0 { powers_grow(low - 1, high - 1) }
}
