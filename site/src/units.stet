// The everyday units of time, and spans such as "29.53 days".
import ./fraction { Fraction, whole }
import ./numbers

// A year is 365.25 days, as astronomers count it, and a month is a twelfth of that.
pub table Unit | plural: Str    | short_forms: Str                 | top: Int       | bottom: Int {
  nanosecond   | "nanoseconds"  | "ns"                             | 1              | 1_000_000_000
  microsecond  | "microseconds" | "us µs"                          | 1              | 1_000_000
  millisecond  | "milliseconds" | "ms"                             | 1              | 1000
  second       | "seconds"      | "s sec secs"                     | 1              | 1
  minute       | "minutes"      | "min mins"                       | 60             | 1
  hour         | "hours"        | "h hr hrs"                       | 3600           | 1
  day          | "days"         | "d night nights morning evening" | 86_400         | 1
  week         | "weeks"        | "wk wks"                         | 604_800        | 1
  fortnight    | "fortnights"   | ""                               | 1_209_600      | 1
  month        | "months"       | "mo"                             | 2_629_800      | 1
  year         | "years"        | "y yr yrs"                       | 31_557_600     | 1
  decade       | "decades"      | ""                               | 315_576_000    | 1
  century      | "centuries"    | ""                               | 3_155_760_000  | 1
  millennium   | "millennia"    | ""                               | 31_557_600_000 | 1
}

pub fn Unit.seconds(self) -> Fraction { Fraction(@top, @bottom) }

pub fn unit_called(word: Str) -> Unit? {
  Unit.all.first_where(
    it => word == it.name or word == it.plural or it.short_forms.words().list().has(word)
  )
}

// Returns the seconds in a span such as "day", "half an hour" or "3/4 of an hour", which is given
// as lowercase words.
pub fn parse_span(words: [Text]) -> Fraction? {
  unit = try unit_called(try words.last())
  count = match words[..words.size - 1] {
    [] => whole(1)
    ["other"] => whole(2)
    [.., "of", "a" | "an"] => try numbers.parse_share(words[..words.size - 3])
    else => try numbers.parse(words[..words.size - 1])
  }

  count.times(unit.seconds())
}
