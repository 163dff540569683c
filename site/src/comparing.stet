// Finds the speeds at which two rates are easiest to compare by ear.
import ./fraction { Fraction, is_product, whole }
import ./hearing { Band, band_of, frequency, is_in }

// Each way puts the slower voice at a comfortable frequency, unless that would take the faster one
// past its own. Both are in hertz.
pub table Way | title: Str | slow_band: Band | fast_band: Band | slow_comfort: Int
    | fast_comfort: Int {
  rhythm        | "As a rhythm"          | :beats | :beats | 1   | 8
  beat_and_tone | "As a beat and a tone" | :beats | :tone  | 1   | 3520
  chord         | "As a chord"           | :tone  | :tone  | 220 | 3520
}

pub data Suggestion { key way: Way, speed: Fraction, slow_hertz: Fraction, fast_hertz: Fraction }

// It's empty if no speed lets both be heard at once.
pub fn suggestions(slow: Fraction, fast: Fraction) -> List<Suggestion> {
  // Close rates could only be a beat and a tone by crowding round 20 Hz, where those sound alike.
  are_close = fast.is_below(slow.times(whole(40)))
  Way.all
    .filter(way => way != :beat_and_tone or not are_close)
    .filter_map(way => suggest(way, slow, fast))
}

fn suggest(way: Way, slow: Fraction, fast: Fraction) -> Suggestion? {
  claim if result is some(found) {
    is_product(found.slow_hertz, slow, found.speed) and is_in(found.slow_hertz, way.slow_band)
  }

  claim if result is some(found) {
    is_product(found.fast_hertz, fast, found.speed) and is_in(found.fast_hertz, way.fast_band)
  }

  comfortable = whole(way.slow_comfort).over(slow).at_most(whole(way.fast_comfort).over(fast))

  // This is the least speed that reaches both bands, so if it overshoots one, every speed does.
  least = start_of(way.slow_band).over(slow).at_least(start_of(way.fast_band).over(fast))
  speed = comfortable.at_least(least)
  (slow_hertz, fast_hertz) = (frequency(slow, speed), frequency(fast, speed))
  if band_of(slow_hertz) != way.slow_band or band_of(fast_hertz) != way.fast_band { return none }
  Suggestion { way, speed, slow_hertz, fast_hertz }
}

fn start_of(audible: Band) -> Fraction {
  if audible == :beats { hearing.slowest_beat() } else { hearing.lowest_tone() }
}

// Whether a rate lies between two others, and can be heard together with each.
pub fn is_bridge(slow: Fraction, middle: Fraction, fast: Fraction) -> Bool {
  is_between = slow.is_below(middle) and middle.is_below(fast)
  is_between
    and not suggestions(slow, middle).is_empty()
    and not suggestions(middle, fast).is_empty()
}
