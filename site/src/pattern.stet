// The cycle that two rates make together, in a form that's small enough to draw.
import ./fraction { Fraction, gap_to_whole, whole }
import ./mortar { Pair }

// More marks than this would run together on the wheel.
const most_marks = 240

// A cycle with this few slow strikes is drawn exactly, however many fast ones it has.
const short_cycle = 12

// The strikes of each voice in one cycle. If the exact cycle is too long to draw, this is the one
// after which the two come closest to striking together.
pub data Pattern { fast: Fraction, slow: Fraction, is_exact: Bool }

// Says that both counts are whole, and that in the time of the slow strikes, the fast voice makes
// that many strikes to within a half. If the pattern is called exact, it makes just that many.
spec fn Pattern.is_true_of(self, ratio: Fraction) -> Bool {
  miss = ratio.n() * @slow.n() - @fast.n() * ratio.d()
  @fast.d() == 1
    and @slow.d() == 1
    and -ratio.d() <= 2 * miss < ratio.d()
    and (miss == 0 or not @is_exact)
}

// `ratio` is the faster rate over the slower.
pub fn Pattern.new(ratio: Fraction) -> Pattern {
  claim result.is_true_of(ratio)

  for slow in 1..=short_cycle {
    if ratio.times(whole(slow)).is_whole() { return nearest_cycle(ratio, slow) }
  }

  var best = nearest_cycle(ratio, 1)
  for slow in 2..=most_marks {
    cycle = nearest_cycle(ratio, slow)
    if whole(most_marks).is_below(cycle.fast) { break }
    if cycle.drift(ratio) < best.drift(ratio) { best = cycle }
  }

  best
}

fn nearest_cycle(ratio: Fraction, slow: Int) -> Pattern {
  claim result.is_true_of(ratio)

  strikes = ratio.times(whole(slow))
  fast = strikes.nearest_whole() else panic("the ratio is at least 1")

  // The miss is measured in the terms of `strikes`, and the claim measures it in those of `ratio`.
  spec miss = strikes.n() - fast.n() * strikes.d()
  proof fraction.have_same_sign(
    strikes.d() - 2 * miss,
    ratio.d(),
    ratio.d() - 2 * (ratio.n() * slow - fast.n() * ratio.d()),
    strikes.d(),
  )
  Pattern { fast, slow: whole(slow), is_exact: strikes.is_whole() }
}

// The part of a fast strike by which the two miss each other after one cycle.
fn Pattern.drift(self, ratio: Fraction) -> F64 {
  (ratio.times(@slow).to_float() - @fast.to_float()).abs()
}

// The real time, in seconds, from the cycle's start to its last slow strike.
pub fn Pattern.length(self, pair: Pair) -> Fraction {
  spec rate = pair.slow().rate.per_second
  claim result.equals(@slow.n() * rate.d(), @slow.d() * rate.n())

  @slow.over(pair.slow().rate.per_second)
}

// How a cycle ends. Its miss is the real time, in seconds, between its last slow strike and the
// fast strike that's nearest to that.
pub type Ending = together | near(miss: Fraction) | apart(miss: Fraction)

// Says that the nearest strike of a voice is `miss` seconds from `time`, where none means zero.
spec fn is_miss(miss: Fraction?, time: Fraction, rate: Fraction) -> Bool {
  // By that time, the voice has made top/bottom strikes.
  (top, bottom) = (time.n() * rate.n(), time.d() * rate.d())
  gap = gap_to_whole(top, bottom)
  if miss is some(span) { span.equals(gap * rate.d(), bottom * rate.n()) } else { gap == 0 }
}

// Says that a span is at most a tenth of the time between two strikes.
spec fn is_within_a_tenth(span: Fraction, rate: Fraction) -> Bool {
  span.n() * (10 * rate.n()) <= rate.d() * span.d()
}

pub fn Pattern.ending(self, pair: Pair) -> Ending {
  spec end = @length(pair)
  spec fast = pair.fast().rate.per_second
  claim match result {
    :together => is_miss(none, end, fast)
    :near(miss) => is_miss(miss, end, fast) and is_within_a_tenth(miss, fast)
    :apart(miss) => is_miss(miss, end, fast) and not is_within_a_tenth(miss, fast)
  }

  rate = pair.fast().rate.per_second
  miss = miss_at(@length(pair), rate) else return :together
  if is_near(miss, rate) { :near(miss) } else { :apart(miss) }
}

fn miss_at(time: Fraction, rate: Fraction) -> Fraction? {
  claim is_miss(result, time, rate)

  strikes = time.times(rate)
  spec top = time.n() * rate.n()
  spec bottom = time.d() * rate.d()
  proof fraction.is_off_whole_in_any_terms(strikes, strikes.off_whole(), top, bottom)
  off = try strikes.off_whole()
  miss = off.over(rate)
  proof fraction.divides_in_any_terms(
    miss,
    off,
    rate,
    (gap_to_whole(top, bottom), bottom),
    (rate.n(), rate.d()),
  )
  miss
}

fn is_near(miss: Fraction, rate: Fraction) -> Bool {
  claim result == is_within_a_tenth(miss, rate)

  limit = rate.inverse().over(whole(10))
  not limit.is_below(miss)
}

// How many fast strikes each mark stands for, which is 1 or a power of ten.
pub fn Pattern.strikes_per_mark(self) -> Fraction {
  var strikes = whole(1)
  while strikes.times(whole(most_marks)).is_below(@fast) { strikes = strikes.times(whole(10)) }
  strikes
}
