// Exact positive fractions of any size. Every rate, speed and frequency on the page is one.
import big { Nat }

pub type Positive = Int where it > 0

// A fraction is always in lowest terms, so `==` compares values.
pub type Fraction { pub readonly top: Nat, pub readonly bottom: Nat }
  claim @top.value() > 0 and @bottom.value() > 0

// The numerator and the denominator as unbounded numbers, for claims.
pub spec fn Fraction.n(self) -> Int { @top.value() }
pub spec fn Fraction.d(self) -> Int { @bottom.value() }

pub spec fn is_product(product: Fraction, a: Fraction, b: Fraction) -> Bool {
  product.n() * (a.d() * b.d()) == (a.n() * b.n()) * product.d()
}

// Says that a is to b as x is to y.
pub spec fn have_same_ratio(a: Fraction, b: Fraction, x: Fraction, y: Fraction) -> Bool {
  (a.n() * b.d()) * (x.d() * y.n()) == (a.d() * b.n()) * (x.n() * y.d())
}

fn reduced(top: Nat, bottom: Nat) -> Fraction {
  proved require top.value() > 0 and bottom.value() > 0
  claim result.n() * bottom.value() == top.value() * result.d()

  common = top.gcd(bottom)
  Fraction { top: divide_exactly(top, common), bottom: divide_exactly(bottom, common) }
}

// The library's gcd isn't proved, so this checks that it left no remainder.
fn divide_exactly(number: Nat, divisor: Nat) -> Nat {
  claim result.value() * divisor.value() == number.value()

  division = number.div_rem(divisor) else panic("a common divisor isn't zero")
  if not division.remainder.is_zero() { panic("a common divisor leaves no remainder") }
  division.quotient
}

pub fn Fraction.new(top: Positive, bottom: Positive) -> Fraction {
  claim result.n() * bottom == top * result.d()

  reduced(Nat.from_u64(u64(top)), Nat.from_u64(u64(bottom)))
}

pub fn whole(number: Positive) -> Fraction {
  claim result.n() == number * result.d()

  Fraction(number, 1)
}

// Returns none if either part is zero.
pub fn from_parts(top: Nat, bottom: Nat) -> Fraction? {
  if top.is_zero() or bottom.is_zero() { return none }
  reduced(top, bottom)
}

pub fn power_of_ten(exponent: Int) -> Fraction {
  power = from_parts(Nat.from_u64(10).pow(exponent.abs()), Nat.from_u64(1))
    else panic("a power of ten isn't zero")
  if exponent < 0 { power.inverse() } else { power }
}

pub fn Fraction.inverse(self) -> Fraction {
  claim result.n() == @d() and result.d() == @n()

  Fraction { top: @bottom, bottom: @top }
}

pub fn Fraction.times(self, other: Fraction) -> Fraction {
  claim is_product(result, self, other)

  reduced(@top.mul(other.top), @bottom.mul(other.bottom))
}

pub fn Fraction.over(self, other: Fraction) -> Fraction {
  claim result.n() * (@d() * other.n()) == (@n() * other.d()) * result.d()

  @times(other.inverse())
}

pub fn Fraction.plus(self, other: Fraction) -> Fraction {
  claim result.n() * (@d() * other.d()) == (@n() * other.d() + other.n() * @d()) * result.d()

  reduced(@top.mul(other.bottom).add(other.top.mul(@bottom)), @bottom.mul(other.bottom))
}

pub fn Fraction.is_below(self, other: Fraction) -> Bool {
  claim result == (@n() * other.d() < other.n() * @d())

  @top.mul(other.bottom).compare(other.top.mul(@bottom)) < 0
}

pub fn Fraction.at_most(self, limit: Fraction) -> Fraction {
  if limit.is_below(self) { limit } else { self }
}

pub fn Fraction.at_least(self, limit: Fraction) -> Fraction {
  if @is_below(limit) { limit } else { self }
}

pub fn Fraction.is_whole(self) -> Bool { @bottom == Nat.from_u64(1) }

// The power of ten of the first digit, which is 2 for 730 and -2 for 0.05.
pub fn Fraction.magnitude(self) -> Int {
  guess = @top.decimal().size - @bottom.decimal().size
  if @is_below(power_of_ten(guess)) { guess - 1 } else { guess }
}

// The nearest whole number, where a half rounds up. It's none if that's zero.
pub fn Fraction.nearest_whole(self) -> Fraction? { @plus(Fraction(1, 2)).split().0 }

// The whole part and what's left over. Either is none if it's zero.
pub fn Fraction.split(self) -> (Fraction?, Fraction?) {
  division = @top.div_rem(@bottom) else panic("a denominator isn't zero")
  (from_parts(division.quotient, Nat.from_u64(1)), from_parts(division.remainder, @bottom))
}

// Rounds to this many significant digits.
pub fn Fraction.rounded(self, digits: Positive) -> Fraction {
  last_place = power_of_ten(@magnitude() + 1 - digits)
  (@over(last_place).nearest_whole() else panic("the first digit isn't zero")).times(last_place)
}

// The nearest float, for drawing and for sound.
pub fn Fraction.to_float(self) -> F64 {
  @top.to_integer().divide_to_float(@bottom.to_integer()) else F64.infinity()
}

// Writes "7/6", or just "7" for a whole number.
pub fn Fraction.written(self) -> Text {
  if @is_whole() { @top.decimal() } else { "{@top.decimal()}/{@bottom.decimal()}" }
}

// Reads "7", "29.53", ".5" or "7/6". Zero isn't a Fraction, so it gives none.
pub fn parse(text: Str) -> Fraction? {
  (top, bottom) = text.cut('/')
  (try parse_decimal(top)).over(try parse_decimal(bottom else "1"))
}

fn parse_decimal(text: Str) -> Fraction? {
  (before_point, after_point) = text.cut('.')
  places = after_point else ""
  from_parts(try Nat.parse_decimal("{before_point}{places}"), Nat.from_u64(10).pow(places.size))
}
