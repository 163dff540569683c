// What an ear makes of something that happens so many times a second.
import ./fraction { Fraction, have_same_ratio, is_less, is_product, whole }

pub table Band | label: Str {
  too_slow     | "Too slow to hear"
  beats        | "Beats"
  tone         | "Tone"
  too_high     | "Too high to hear"
}

// Each band starts at its own limit, in hertz, and stops just short of the next.
pub fn slowest_beat() -> Fraction { Fraction(1, 10) }
pub fn lowest_tone() -> Fraction { whole(20) }
pub fn top_of_hearing() -> Fraction { whole(20_000) }

pub spec fn is_in(hertz: Fraction, band: Band) -> Bool {
  match band {
    :too_slow => 10 * hertz.n() < hertz.d()
    :beats => hertz.d() <= 10 * hertz.n() and hertz.n() < 20 * hertz.d()
    :tone => 20 * hertz.d() <= hertz.n() < 20_000 * hertz.d()
    :too_high => 20_000 * hertz.d() <= hertz.n()
  }
}

pub fn band_of(hertz: Fraction) -> Band {
  claim every band: Band { (result == band) == is_in(hertz, band) }

  if hertz.is_below(slowest_beat()) { return :too_slow }
  if hertz.is_below(lowest_tone()) { return :beats }
  if hertz.is_below(top_of_hearing()) { :tone } else { :too_high }
}

pub fn Band.is_audible(self) -> Bool { self is :beats | :tone }

// How many times a second something is heard, when time runs `speed` times as fast as usual.
pub fn frequency(per_second: Fraction, speed: Fraction) -> Fraction {
  claim is_product(result, per_second, speed)

  per_second.times(speed)
}

// The speed at which something is heard so many times a second.
pub fn speed_for(per_second: Fraction, hertz: Fraction) -> Fraction {
  claim is_product(hertz, per_second, result)

  hertz.over(per_second)
}

// Of two speeds, the faster gives the higher frequency.
pub proof fn faster_is_higher(
  rate: Fraction,
  a: Fraction,
  b: Fraction,
  at_a: Fraction,
  at_b: Fraction,
) {
  require is_product(at_a, rate, a) and is_product(at_b, rate, b)
  claim is_less(a, b) == is_less(at_a, at_b)

  (speed_gap, hertz_gap) =
    (b.n() * a.d() - a.n() * b.d(), at_b.n() * at_a.d() - at_a.n() * at_b.d())

  // One gap is the other times a positive number.
  fraction.have_same_sign(
    hertz_gap,
    rate.d() * a.d() * b.d(),
    speed_gap,
    rate.n() * at_a.d() * at_b.d(),
  )
}

// Whatever the speed, the frequencies `a` and `b` are in exactly the ratio of their rates.
pub proof fn speed_keeps_ratios(
  first: Fraction,
  second: Fraction,
  speed: Fraction,
  a: Fraction,
  b: Fraction,
) {
  require is_product(a, first, speed) and is_product(b, second, speed)
  claim have_same_ratio(a, b, first, second)

  // The two sides are equal once both are multiplied by the speed's denominator.
  left = (a.n() * b.d()) * (first.d() * second.n())
  right = (a.d() * b.n()) * (first.n() * second.d())

  // The prover needs only one of these halves, but a reader needs both.
  prove left * speed.d() == a.d() * b.d() * first.n() * second.n() * speed.n()

  // This is the other half.
  prove right * speed.d() == a.d() * b.d() * first.n() * second.n() * speed.n()
  fraction.cancel(left, right, speed.d())
}
