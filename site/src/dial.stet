// The scale of the time dial. A position on it runs from 0 to 1, and equal turns multiply the speed
// by equal amounts. A speed is the number of seconds that pass in each second.
import ./fraction { Fraction, is_less, is_under_power, power_of_ten }
import ./hearing
import ./mortar { Mortar }
import ./rate
import ./wording

// The powers of ten at the dial's two ends.
pub data Scale { low: Int, high: Int }
pub data Landmark { key label: Text, speed: Fraction, position: F64 }

// Where two would crowd each other, the earlier one is kept.
const landmark_spans: List<Text> = [
  "second", "year", "day", "minute", "hour", "ms", "µs", "ns", "million yr", "billion yr",
  "trillion yr", "century", "10,000 yr", "month", "week", "decade",
]

const landmark_gap = 0.07

// Says that a rate is too slow to hear at the speed 10^low, and too high at 10^high.
spec fn spans_all_bands(rate: Fraction, low: Int, high: Int) -> Bool {
  is_under_power(10 * rate.n(), rate.d(), -low)
    and is_under_power(20_000 * rate.d(), rate.n(), high)
}

// The scale includes real time, and takes every voice from too slow to too high.
pub fn Scale.covering(mortar: Mortar) -> Scale {
  claim result.low < 0 < result.high
  claim every voice in mortar.voices {
    spans_all_bands(voice.rate.per_second, result.low, result.high)
  }

  var low = -1, high = 4
  for voice in mortar.voices {
    own = Scale.around(voice.rate.per_second)
    low = min(low, own.low)
    high = max(high, own.high)
  }

  Scale { low, high }
}

fn Scale.around(per_second: Fraction) -> Scale {
  claim spans_all_bands(per_second, result.low, result.high)

  (above, below) =
    (per_second.over(hearing.slowest_beat()), hearing.top_of_hearing().over(per_second))
  scale = Scale { low: -1 - above.magnitude(), high: 1 + below.magnitude() }
  proof fraction.is_under_power_in_any_terms(above, 10 * per_second.n(), per_second.d(), -scale.low)
  proof fraction.is_under_power_in_any_terms(
    below,
    20_000 * per_second.d(),
    per_second.n(),
    scale.high,
  )
  scale
}

pub fn Scale.limit(self, speed: Fraction) -> Fraction {
  spec slowest = power_of_ten(@low)
  spec fastest = power_of_ten(@high)
  claim if not is_less(speed, slowest) and not is_less(fastest, speed) { result == speed }
  claim not is_less(fastest, result) and (not is_less(result, slowest) or result == fastest)

  speed.at_least(power_of_ten(@low)).at_most(power_of_ten(@high))
}

pub fn Scale.decades(self) -> F64 { F64(@high - @low) }

pub fn Scale.position_of(self, speed: Fraction) -> F64 {
  (speed.to_float().log10() - F64(@low)) / @decades()
}

// This is rounded to seven digits, so that sums of such speeds stay short.
pub fn ten_to_the(exponent: F64) -> Fraction {
  decade = exponent.floor().to_int_clamped()
  millionths = (10.0.pow(exponent - F64(decade)) * 1e6).round().to_int_clamped(1, 10_000_000)
  Fraction(millionths, 1_000_000).times(power_of_ten(decade))
}

// The speed has three digits in its everyday unit, so what the readout says is exact.
pub fn Scale.speed_at(self, position: F64) -> Fraction {
  seconds = ten_to_the(F64(@low) + position.clamp(0.0, 1.0) * @decades())
  unit = wording.unit_for(seconds).seconds()
  @limit(seconds.over(unit).rounded(3).times(unit))
}

pub fn Scale.landmarks(self) -> List<Landmark> {
  var kept = List<Landmark>()
  for span in landmark_spans {
    speed = rate.parse_span(span) else panic("a landmark's span can be read")
    position = @position_of(speed)
    has_room = kept.all(other => (other.position - position).abs() >= landmark_gap)
    if 0.0 <= position <= 1.0 and has_room {
      kept.push(Landmark {
        label: if span == "second" { "real time" } else { span },
        speed,
        position,
      })
    }
  }

  kept.sorted_by(landmark => landmark.position)
}
