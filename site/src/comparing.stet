// Finds the speeds at which two rates are easiest to compare by ear.
import ./fraction { Fraction, is_less, is_product, order_is_transitive, whole }
import ./hearing { Band, band_of, faster_is_higher, frequency, is_in, speed_for }

// Each way puts the slower voice at a comfortable frequency, unless that would take the faster one
// past its own. Both are in hertz.
pub table Way | title: Str | slow_band: Band | fast_band: Band | slow_comfort: Int
    | fast_comfort: Int {
  rhythm        | "As a rhythm"          | :beats | :beats | 1   | 8
  beat_and_tone | "As a beat and a tone" | :beats | :tone  | 1   | 3520
  chord         | "As a chord"           | :tone  | :tone  | 220 | 3520
}

pub data Suggestion { key way: Way, speed: Fraction, slow_hertz: Fraction, fast_hertz: Fraction }

// Says that the speed gives the two frequencies, and that they're in the bands that the way names.
spec fn Suggestion.is_true_of(self, slow: Fraction, fast: Fraction) -> Bool {
  is_product(@slow_hertz, slow, @speed)
    and is_in(@slow_hertz, @way.slow_band)
    and is_product(@fast_hertz, fast, @speed)
    and is_in(@fast_hertz, @way.fast_band)
}

spec fn is_worth_offering(way: Way, slow: Fraction, fast: Fraction) -> Bool {
  way != :beat_and_tone or fast.n() * slow.d() >= 40 * slow.n() * fast.d()
}

// It's empty if no speed lets both be heard at once.
pub fn suggestions(slow: Fraction, fast: Fraction) -> List<Suggestion> {
  claim every found in result {
    found.is_true_of(slow, fast) and is_worth_offering(found.way, slow, fast)
  }

  // A way is offered whenever any speed at all would do for it.
  claim every possible: Suggestion {
    if possible.is_true_of(slow, fast) and is_worth_offering(possible.way, slow, fast) {
      any found in result { found.way == possible.way }
    }
  }

  Way.all
    .filter(way => way != :beat_and_tone or not are_close(slow, fast))
    .filter_map(way => suggest(way, slow, fast))
}

// Close rates could only be a beat and a tone by crowding round 20 Hz, where those sound alike.
fn are_close(slow: Fraction, fast: Fraction) -> Bool {
  claim result == (fast.n() * slow.d() < 40 * slow.n() * fast.d())

  (ratio, limit) = (fast.over(slow), whole(40))
  proof fraction.compares_in_any_terms(ratio, fast.n() * slow.d(), fast.d() * slow.n(), limit)
  ratio.is_below(limit)
}

fn suggest(way: Way, slow: Fraction, fast: Fraction) -> Suggestion? {
  claim if result is some(found) { found.way == way and found.is_true_of(slow, fast) }
  claim every possible: Suggestion {
    if possible.way == way and possible.is_true_of(slow, fast) { result is not none }
  }

  (slow_start, fast_start) = (start_of(way.slow_band), start_of(way.fast_band))
  (slow_comfort, fast_comfort) = (whole(way.slow_comfort), whole(way.fast_comfort))
  (slow_most, fast_most) = (speed_for(slow, slow_comfort), speed_for(fast, fast_comfort))
  comfortable = slow_most.at_most(fast_most)

  // This is the least speed that reaches both bands, so if it overshoots one, every speed does.
  (slow_least, fast_least) = (speed_for(slow, slow_start), speed_for(fast, fast_start))
  least = slow_least.at_least(fast_least)
  speed = comfortable.at_least(least)
  (slow_hertz, fast_hertz) = (frequency(slow, speed), frequency(fast, speed))

  // The speed is no higher than the comfortable one, or else than any other that would do.
  prove every other: Suggestion {
    if other.way == way and other.is_true_of(slow, fast) {
      is_in(slow_hertz, way.slow_band) and is_in(fast_hertz, way.fast_band)
    }
  } by {
    if other.way == way and other.is_true_of(slow, fast) {
      order_is_transitive(slow_least, least, speed)
      order_is_transitive(fast_least, least, speed)
      faster_is_higher(slow, other.speed, slow_least, other.slow_hertz, slow_start)
      faster_is_higher(fast, other.speed, fast_least, other.fast_hertz, fast_start)
      (slow_high, fast_high) = if speed == least {
        ((other.speed, other.slow_hertz), (other.speed, other.fast_hertz))
      } else {
        ((slow_most, slow_comfort), (fast_most, fast_comfort))
      }

      band_has_no_gaps(
        way.slow_band,
        slow,
        (slow_least, slow_start),
        (speed, slow_hertz),
        slow_high,
      )
      band_has_no_gaps(
        way.fast_band,
        fast,
        (fast_least, fast_start),
        (speed, fast_hertz),
        fast_high,
      )
    }
  }

  if band_of(slow_hertz) != way.slow_band or band_of(fast_hertz) != way.fast_band { return none }
  Suggestion { way, speed, slow_hertz, fast_hertz }
}

// A speed, and the frequency that it gives a voice.
type Setting = (Fraction, Fraction)

// A voice that's in a band at two speeds is in it at every speed between them.
proof fn band_has_no_gaps(
  band: Band,
  rate: Fraction,
  low: Setting,
  middle: Setting,
  high: Setting,
) {
  require is_product(low.1, rate, low.0)
    and is_product(middle.1, rate, middle.0)
    and is_product(high.1, rate, high.0)
  require is_in(low.1, band) and is_in(high.1, band)
  require not is_less(middle.0, low.0) and not is_less(high.0, middle.0)
  claim is_in(middle.1, band)

  faster_is_higher(rate, middle.0, low.0, middle.1, low.1)
  faster_is_higher(rate, high.0, middle.0, high.1, middle.1)
}

fn start_of(audible: Band) -> Fraction {
  claim if audible is :beats | :tone {
    is_in(result, audible) and every hertz: Fraction {
      if is_in(hertz, audible) { not is_less(hertz, result) }
    }
  }

  if audible == :beats { hearing.slowest_beat() } else { hearing.lowest_tone() }
}

// Whether a rate lies between two others, and can be heard together with each.
pub fn is_bridge(slow: Fraction, middle: Fraction, fast: Fraction) -> Bool {
  is_between = slow.is_below(middle) and middle.is_below(fast)
  is_between
    and not suggestions(slow, middle).is_empty()
    and not suggestions(middle, fast).is_empty()
}
