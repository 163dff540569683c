// Exact positive fractions of any size. Every rate, speed and frequency on the page is one.
import big { Nat }

part proofs/fraction

pub type Positive = Int where it > 0

// A fraction is always in lowest terms, so `==` compares values.
pub type Fraction { pub readonly top: Nat, pub readonly bottom: Nat }
  claim @top.value() > 0 and @bottom.value() > 0

// The numerator and the denominator as unbounded numbers, for claims.
pub spec fn Fraction.n(self) -> Int { @top.value() }
pub spec fn Fraction.d(self) -> Int { @bottom.value() }

pub spec fn Fraction.equals(self, top: Int, bottom: Int) -> Bool { @n() * bottom == top * @d() }
pub spec fn Fraction.is_integer(self, number: Int) -> Bool { @n() == number and @d() == 1 }
pub spec fn is_less(a: Fraction, b: Fraction) -> Bool { a.n() * b.d() < b.n() * a.d() }

// Says that top/bottom is less than 10^exponent. `big.power` is 1 unless its exponent is positive.
pub spec fn is_under_power(top: Int, bottom: Int, exponent: Int) -> Bool {
  top * big.power(10, -exponent) < big.power(10, exponent) * bottom
}

pub spec fn is_product(product: Fraction, a: Fraction, b: Fraction) -> Bool {
  product.n() * (a.d() * b.d()) == (a.n() * b.n()) * product.d()
}

// Says that a is to b as x is to y.
pub spec fn have_same_ratio(a: Fraction, b: Fraction, x: Fraction, y: Fraction) -> Bool {
  (a.n() * b.d()) * (x.d() * y.n()) == (a.d() * b.n()) * (x.n() * y.d())
}

fn reduced(top: Nat, bottom: Nat) -> Fraction {
  proved require top.value() > 0 and bottom.value() > 0
  claim result.n() * bottom.value() == top.value() * result.d()
  claim if bottom.value() == 1 { result.is_integer(top.value()) }

  common = top.gcd(bottom)
  Fraction { top: divide_exactly(top, common), bottom: divide_exactly(bottom, common) }
}

// The library's gcd isn't proved, so this checks that it left no remainder.
fn divide_exactly(number: Nat, divisor: Nat) -> Nat {
  claim result.value() * divisor.value() == number.value()

  division = number.div_rem(divisor) else panic("a common divisor isn't zero")
  if not division.remainder.is_zero() { panic("a common divisor leaves no remainder") }
  division.quotient
}

pub fn Fraction.new(top: Positive, bottom: Positive) -> Fraction {
  claim result.n() * bottom == top * result.d()

  reduced(Nat.from_u64(u64(top)), Nat.from_u64(u64(bottom)))
}

pub fn whole(number: Positive) -> Fraction {
  claim result.is_integer(number)

  Fraction(number, 1)
}

// Returns none if either part is zero.
pub fn from_parts(top: Nat, bottom: Nat) -> Fraction? {
  claim (result is none) == (top.value() == 0 or bottom.value() == 0)
  claim if result is some(found) { found.equals(top.value(), bottom.value()) }
  claim if result is some(found) and bottom.value() == 1 { found.is_integer(top.value()) }

  if top.is_zero() or bottom.is_zero() { return none }
  reduced(top, bottom)
}

pub fn power_of_ten(exponent: Int) -> Fraction {
  claim if exponent >= 0 { result.is_integer(big.power(10, exponent)) }
  claim if exponent < 0 { result.n() == 1 and result.d() == big.power(10, -exponent) }

  power = from_parts(Nat.from_u64(10).pow(exponent.abs()), Nat.from_u64(1))
    else panic("a power of ten isn't zero")
  if exponent < 0 { power.inverse() } else { power }
}

pub fn Fraction.inverse(self) -> Fraction {
  claim result.n() == @d() and result.d() == @n()

  Fraction { top: @bottom, bottom: @top }
}

pub fn Fraction.times(self, other: Fraction) -> Fraction {
  claim is_product(result, self, other)

  reduced(@top.mul(other.top), @bottom.mul(other.bottom))
}

pub fn Fraction.over(self, other: Fraction) -> Fraction {
  claim result.n() * (@d() * other.n()) == (@n() * other.d()) * result.d()

  @times(other.inverse())
}

pub fn Fraction.plus(self, other: Fraction) -> Fraction {
  claim result.n() * (@d() * other.d()) == (@n() * other.d() + other.n() * @d()) * result.d()

  reduced(@top.mul(other.bottom).add(other.top.mul(@bottom)), @bottom.mul(other.bottom))
}

// It's none unless something is left.
pub fn Fraction.minus(self, other: Fraction) -> Fraction? {
  claim (result is not none) == is_less(other, self)
  claim if result is some(rest) {
    rest.equals(@n() * other.d() - other.n() * @d(), @d() * other.d())
  }

  top = try @top.mul(other.bottom).checked_sub(other.top.mul(@bottom))
  from_parts(top, @bottom.mul(other.bottom))
}

pub fn Fraction.is_below(self, other: Fraction) -> Bool {
  claim result == is_less(self, other)

  @top.mul(other.bottom).compare(other.top.mul(@bottom)) < 0
}

pub fn Fraction.at_most(self, limit: Fraction) -> Fraction {
  claim result == self or result == limit
  claim not is_less(self, result) and not is_less(limit, result)

  if limit.is_below(self) { limit } else { self }
}

pub fn Fraction.at_least(self, limit: Fraction) -> Fraction {
  claim result == self or result == limit
  claim not is_less(result, self) and not is_less(result, limit)

  if @is_below(limit) { limit } else { self }
}

pub fn Fraction.is_whole(self) -> Bool {
  claim result == (@d() == 1)

  @bottom.compare(Nat.from_u64(1)) == 0
}

// The power of ten of the first digit, which is 2 for 730 and -2 for 0.05.
pub fn Fraction.magnitude(self) -> Int {
  claim not is_under_power(@n(), @d(), result) and is_under_power(@n(), @d(), result + 1)

  guess = @top.decimal().size - @bottom.decimal().size
  proof digits_bound_the_value(self, guess)
  if @is_below(power_of_ten(guess)) { guess - 1 } else { guess }
}

// The nearest whole number, where a half rounds up. It's none if that's zero.
pub fn Fraction.nearest_whole(self) -> Fraction? {
  claim (result is none) == (2 * @n() < @d())
  claim if result is some(near) {
    near.d() == 1 and (2 * near.n() - 1) * @d() <= 2 * @n() < (2 * near.n() + 1) * @d()
  }

  raised = @plus(Fraction(1, 2))
  proof equal_fractions_round_down_alike(raised, 2 * @n() + @d(), 2 * @d())
  raised.split().0
}

// How far top/bottom is from the nearest whole number, in units of 1/bottom.
pub spec fn gap_to_whole(top: Int, bottom: Int) -> Int { min(top % bottom, bottom - top % bottom) }

// The distance to the nearest whole number. It's none if that's zero.
pub fn Fraction.off_whole(self) -> Fraction? {
  spec gap = gap_to_whole(@n(), @d())
  claim if result is some(off) { off.equals(gap, @d()) } else { gap == 0 }

  past = (@top.div_rem(@bottom) else panic("a denominator isn't zero")).remainder
  short = @bottom.checked_sub(past) else panic("a remainder is less than its divisor")
  from_parts(if past.compare(short) < 0 { past } else { short }, @bottom)
}

// The whole part and what's left over. Either is none if it's zero.
pub fn Fraction.split(self) -> (Fraction?, Fraction?) {
  claim if result.0 is some(units) { units.is_integer(@n() / @d()) } else { @n() < @d() }
  claim if result.1 is some(rest) { rest.equals(@n() % @d(), @d()) } else { @n() % @d() == 0 }

  division = @top.div_rem(@bottom) else panic("a denominator isn't zero")
  (from_parts(division.quotient, Nat.from_u64(1)), from_parts(division.remainder, @bottom))
}

// Rounds to this many significant digits.
pub fn Fraction.rounded(self, digits: Positive) -> Fraction {
  last_place = power_of_ten(@magnitude() + 1 - digits)
  (@over(last_place).nearest_whole() else panic("the first digit isn't zero")).times(last_place)
}

// The nearest float, for drawing and for sound.
pub fn Fraction.to_float(self) -> F64 {
  @top.to_integer().divide_to_float(@bottom.to_integer()) else F64.infinity()
}

// Writes "7/6", or just "7" for a whole number.
pub fn Fraction.written(self) -> Text {
  if @is_whole() { @top.decimal() } else { "{@top.decimal()}/{@bottom.decimal()}" }
}

// The digits of "29.53" are 2953, and its scale is 100.
spec fn digits_in(numeral: [u8]) -> [u8] { numeral.cut('.').0 + (numeral.cut('.').1 else []) }
spec fn units_in(numeral: [u8]) -> Int { value_of_digits(digits_in(numeral), 10) }
spec fn scale_of(numeral: [u8]) -> Int { big.power(10, (numeral.cut('.').1 else []).size) }

// Digits, with at most one point among them, that aren't all zeros.
spec fn is_numeral(text: [u8]) -> Bool {
  0 < digits_in(text).size <= 5000
    and (every c in digits_in(text) { '0' <= c <= '9' })
    and units_in(text) > 0
}

// Reads "7", "29.53", ".5" or "7/6". Zero isn't a Fraction, so it gives none.
pub fn parse(text: Str) -> Fraction? {
  spec above = text.bytes.cut('/').0
  spec below = text.bytes.cut('/').1 else "1".bytes
  claim (result is not none) == (is_numeral(above) and is_numeral(below))
  claim if result is some(found) {
    found.equals(units_in(above) * scale_of(below), scale_of(above) * units_in(below))
  }

  (top, bottom) = text.cut('/')
  (dividend, divisor) = (try parse_decimal(top), try parse_decimal(bottom else "1"))
  quotient = dividend.over(divisor)
  proof divides_in_any_terms(
    quotient,
    dividend,
    divisor,
    (units_in(above), scale_of(above)),
    (units_in(below), scale_of(below)),
  )
  quotient
}

fn parse_decimal(text: Str) -> Fraction? {
  claim (result is not none) == is_numeral(text)
  claim if result is some(found) { found.equals(units_in(text), scale_of(text)) }

  (before_point, after_point) = text.cut('.')
  places = after_point else ""
  from_parts(try Nat.parse_decimal("{before_point}{places}"), Nat.from_u64(10).pow(places.size))
}
