// Puts exact fractions into everyday words. Whatever has been rounded is marked with "≈".
import ./fraction { Fraction, power_of_ten, whole }
import ./hearing { band_of }
import ./units { Unit }

const large_numbers: List<Text> = ["million", "billion", "trillion"]
const raised_digits: List<Text> = ["⁰", "¹", "²", "³", "⁴", "⁵", "⁶", "⁷", "⁸", "⁹"]
const note_names: List<Text> = ["C", "C♯", "D", "D♯", "E", "F", "F♯", "G", "G♯", "A", "A♯", "B"]

const interval_names: List<Text> = [
  "a semitone", "a whole tone", "a minor third", "a major third", "a fourth", "a tritone",
  "a fifth", "a minor sixth", "a major sixth", "a minor seventh", "a major seventh",
]

const counting_units: List<Unit> = [
  :nanosecond, :microsecond, :millisecond, :second, :minute, :hour, :day, :year,
]

// Writes "730.5", "86,400", "≈1.17" or "≈31.6 million".
pub fn number(value: Fraction) -> Text {
  if is_rounded(value) { "≈{digits(value.rounded(3))}" } else { digits(value) }
}

// Whether a number has too many digits to be written in full.
pub fn is_rounded(value: Fraction) -> Bool {
  is_short = value.magnitude() < 6 and value.times(whole(100)).is_whole()
  not is_short and value.rounded(4) != value
}

// The value has only a few digits, so the nearest float prints as just those.
fn digits(value: Fraction) -> Text {
  magnitude = value.magnitude()
  match magnitude {
    -3..=2 => value.to_float().without_exponent()
    3..=5 => {
      plain = value.to_float().without_exponent()
      "{plain[..magnitude - 2]},{plain[magnitude - 2..]}"
    }
    6..=14 =>
      "{digits(value.over(power_of_ten(magnitude / 3 * 3)))} {large_numbers[magnitude / 3 - 2]}"
    else => "{digits(value.over(power_of_ten(magnitude)))} × 10{raised(magnitude)}"
  }
}

fn raised(exponent: Int) -> Text {
  "{exponent}".bytes.map(c => if c == '-' { "⁻" } else { raised_digits[c - '0'] }).join("")
}

// Writes "1 week", "12 hours" or "230 million years".
pub fn span(seconds: Fraction) -> Text {
  unit = unit_for(seconds)
  count = number(seconds.over(unit.seconds()))
  "{count} {if count is "1" | "≈1" { unit.name } else { unit.plural }}"
}

// The unit that a span is written in. People say "1 week", but "10 days" and not "1.43 weeks".
pub fn unit_for(seconds: Fraction) -> Unit {
  if seconds == Unit.week.seconds() { return :week }
  if seconds == Unit.month.seconds() { return :month }
  counting_units.last_where(unit => not seconds.is_below(unit.seconds())) else :nanosecond
}

// Writes "12 hours" or "year", to follow a word such as "every" or "first".
pub fn bare_span(seconds: Fraction) -> Text {
  unit = unit_for(seconds)
  if seconds == unit.seconds() { unit.name } else { span(seconds) }
}

pub fn one_every(hertz: Fraction) -> Text { "one every {bare_span(hertz.inverse())}" }

// Says how often something is heard, in the terms that suit its band.
pub fn how_often(hertz: Fraction) -> Text {
  match band_of(hertz) {
    :beats if not hertz.is_below(whole(1)) => "{number(hertz)} a second"
    :too_slow | :beats => one_every(hertz)
    :tone => "{number(hertz)} Hz, near {nearest_note(hertz.to_float())}"
    :too_high => "{number(hertz)} Hz"
  }
}

fn nearest_note(hertz: F64) -> Text {
  // Concert A, at 440 Hz, is 57 semitones above C0.
  semitones =
    (57.0 + 12.0 * (hertz / 440.0).log2()).round().to_int() else panic("a tone has a pitch")
  "{note_names[semitones % 12]}{semitones / 12}"
}

// Names the nearest musical interval to a ratio of at least 1.
pub fn interval(ratio: Fraction) -> Text {
  semitones = (12.0 * ratio.to_float().log2()).round().to_int() else panic("a ratio is finite")
  match (semitones / 12, semitones % 12) {
    (0, 0) => "a unison"
    (0, rest) => interval_names[rest - 1]
    (octaves, 0) => octaves.with_noun("octave", "octaves")
    (octaves, rest) => "{octaves.with_noun("octave", "octaves")} and {interval_names[rest - 1]}"
  }
}
