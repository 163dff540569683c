// How marks, odd spaces, hyphens and dashes are read in a phrase.
import ./fraction { Fraction, whole }
import ./rate {
  Figure, Rate, RateError, Small, Zeros, is_read_as_or_refused, is_refused, number_places, numerals,
  parse, parse_span, reading, reading_or_advice, spans, spelled,
}
import ./units { Unit }

// Phrases with a hyphen in their count, their span or their name.
fn hyphenated(number: Int) -> List<Text> {
  words = spelled(number, true)
  counts: List<Text> = [copy words, words.replace(" ", "-"), "one-and-a-half", "33-1/3", "2-3"]
  counts.flat_map(count => number_places.map(place => place.replace("#", count))) + [
    "a check-up every year",
    "two-thirds of a pizza every day",
    "a meal and three-quarters every day",
    "a bus every three-quarters of an hour",
    "a bus every three-quarters an hour",
  ]
}

test "punctuation doesn't hide a count" {
  expect reading("pills twice, daily") == "pills = 1/43200"
  expect reading("visitors: 2 million, every year") == "visitors = 2500/39447"
  expect reading("seventy\u{a0}beats every minute") == "beats = 7/6"
  typed = each("pills (twice) daily", "pills:2 every day", "seventy–two beats every minute")
  expect reading_or_advice(typed) == RateError.unclear_count.advice
}

test "a comma before the span, or an odd space, changes nothing" (
  number: Small,
  length: Small,
  unit: Unit,
) {
  counts = numerals(number).map(numeral => numeral.0) + ["twice", "2 million", "3 times"]
  for span in spans(length, unit) {
    for count in counts {
      plain = "knocks: {count} {span}"
      expect reading_or_advice("knocks: {count}, {span}") == reading_or_advice(plain)
      for space in ["\u{a0}", "\u{2009}", "\u{202f}"] {
        expect reading_or_advice("knocks: {"{count} {span}".replace(" ", space)}")
          == reading_or_advice(plain)
      }
    }
  }
}

test "a count with marks round it is read or refused" (number: Small, unit: Unit) {
  marked = each("(#)", "[#]", "“#”", "\"#\"", "*#*", "~#", "≈#", "#!", "#.", "#;", "#,", "door:#")
  for (numeral, value) in numerals(number) + [("twice", whole(2)), ("seventy–two", whole(72))] {
    expect is_read_as_or_refused("{marked.replace("#", numeral)} knocks", value, unit)
  }

  // A range has no one value.
  for dash in ["-", "–"] { expect is_refused("two{dash}three knocks every {unit.name}") }
}

test "a typographic hyphen joins a number as “-” does" {
  hyphen = each("\u{2011}", "\u{2010}")
  steps = "twenty{hyphen}five thousand steps a day"
  expect parse(steps) == Rate { phrase: steps, name: "steps", per_second: Fraction(125, 432) }
  expect reading("seventy{hyphen}two beats every minute") == "beats = 6/5"
  expect parse_span("twenty{hyphen}five hours") == whole(25 * 3600)
  expect reading("a check{hyphen}up every year") == "check{hyphen}up = 1/31557600"
}

test "a phrase reads the same with any kind of hyphen" (figure: Figure, zeros: Zeros) {
  for plain in hyphenated(figure * 10.pow(zeros)) {
    for hyphen in ["\u{2010}", "\u{2011}"] {
      expect reading_or_advice(plain.replace("-", hyphen)).replace(hyphen, "-")
        == reading_or_advice(plain)
    }
  }
}

test "number words that are joined by a dash or a minus sign are refused" {
  dash = each("–", "—", "−")
  expect parse("twenty{dash}five thousand steps a day") fails RateError.unclear_count
  expect parse("seventy{dash}two beats every minute") fails RateError.unclear_count
  expect parse_span("twenty{dash}five hours") is none
  expect reading("a London{dash}Paris train every hour") == "London{dash}Paris train = 1/3600"
}

test "no dash in a number leaves some of it unread" (figure: Figure, zeros: Zeros) {
  for plain in hyphenated(figure * 10.pow(zeros)) {
    is_in_number = plain.has('-') and not plain.contains("check-up")
    for dash in ["–", "—", "−"] { expect is_refused(plain.replace("-", dash)) == is_in_number }
  }
}
