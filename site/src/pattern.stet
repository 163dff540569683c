// The cycle that two rates make together, in a form that's small enough to draw.
import ./fraction { Fraction, whole }

// More marks than this would run together on the wheel.
const most_marks = 240

// A cycle with this few slow strikes is drawn exactly, however many fast ones it has.
const short_cycle = 12

// The strikes of each voice in one cycle. If the exact cycle is too long to draw, this is the one
// after which the two come closest to striking together.
pub data Pattern { fast: Fraction, slow: Fraction, is_exact: Bool }

// Says that both counts are whole, and that in the time of the slow strikes, the fast voice makes
// that many strikes to within a half. If the pattern is called exact, it makes just that many.
spec fn Pattern.is_true_of(self, ratio: Fraction) -> Bool {
  miss = ratio.n() * @slow.n() - @fast.n() * ratio.d()
  @fast.d() == 1
    and @slow.d() == 1
    and -ratio.d() <= 2 * miss < ratio.d()
    and (miss == 0 or not @is_exact)
}

// `ratio` is the faster rate over the slower.
pub fn Pattern.new(ratio: Fraction) -> Pattern {
  claim result.is_true_of(ratio)

  for slow in 1..=short_cycle {
    if ratio.times(whole(slow)).is_whole() { return nearest_cycle(ratio, slow) }
  }

  var best = nearest_cycle(ratio, 1)
  for slow in 2..=most_marks {
    cycle = nearest_cycle(ratio, slow)
    if whole(most_marks).is_below(cycle.fast) { break }
    if cycle.drift(ratio) < best.drift(ratio) { best = cycle }
  }

  best
}

fn nearest_cycle(ratio: Fraction, slow: Int) -> Pattern {
  claim result.is_true_of(ratio)

  strikes = ratio.times(whole(slow))
  fast = strikes.nearest_whole() else panic("the ratio is at least 1")

  // The miss is measured in the terms of `strikes`, and the claim measures it in those of `ratio`.
  spec miss = strikes.n() - fast.n() * strikes.d()
  proof fraction.have_same_sign(
    strikes.d() - 2 * miss,
    ratio.d(),
    ratio.d() - 2 * (ratio.n() * slow - fast.n() * ratio.d()),
    strikes.d(),
  )
  Pattern { fast, slow: whole(slow), is_exact: strikes.is_whole() }
}

// The part of a fast strike by which the two miss each other after one cycle.
fn Pattern.drift(self, ratio: Fraction) -> F64 {
  (ratio.times(@slow).to_float() - @fast.to_float()).abs()
}

// How many fast strikes each mark stands for, which is 1 or a power of ten.
pub fn Pattern.strikes_per_mark(self) -> Fraction {
  var strikes = whole(1)
  while strikes.times(whole(most_marks)).is_below(@fast) { strikes = strikes.times(whole(10)) }
  strikes
}
