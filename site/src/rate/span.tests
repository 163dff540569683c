// Spans of one word, spans that are a part of a unit, and where a count ends and its span begins.

fn expect_same_as_with_per(counted: Str, unit: Unit) {
  for article in ["a", "An"] {
    expect reading_or_advice("births: {counted} {article} {unit.name}")
      == reading_or_advice("births: {counted} per {unit.name}")
  }
}

// The generated tests take an ending's meaning from the table that they check, so it's given here.
test "each one-word ending has its everyday meaning" {
  meanings: List<(Text, Text)> = [
    ("Hz", "a second"), ("hertz", "a second"), ("fps", "a second"), ("kHz", "a millisecond"),
    ("MHz", "a microsecond"), ("GHz", "a nanosecond"), ("THz", "every 0.001 ns"),
    ("bpm", "a minute"), ("rpm", "a minute"), ("hourly", "an hour"), ("daily", "a day"),
    ("weekly", "a week"), ("monthly", "a month"), ("yearly", "a year"), ("annually", "a year"),
  ]
  expect meanings.size == SpanWord.all.size
  for (ending, span) in meanings {
    expect parse("3 knocks {ending}").per_second == parse("3 knocks {span}").per_second
  }
}

test "any count in any span is read exactly" (count: Small, spans: Small, unit: Unit) {
  rate = parse("{count} knocks every {spans} {unit.plural}")
  expect rate.name == "knocks"
  expect rate.per_second == Fraction(count * unit.bottom, spans * unit.top)
}

test "a span may be a part of a unit" {
  expect reading("a frame every 1/24 of a second") == "frame = 24"
  expect reading("a heartbeat every 0.8 of a second") == "heartbeat = 5/4"
  expect reading("bus every 3/4 of an hour") == "bus = 1/2700"
  expect reading("a bus every three quarters of an hour") == "bus = 1/2700"
  expect reading("A blink every Tenth of a second") == "blink = 10"
  expect reading("a pulse every millionth of a second") == "pulse = 1000000"
  expect reading("a tick every half of a second") == "tick = 2"
  expect reading("a click every two hundredths of a second") == "click = 50"
  expect reading("3 flashes in a tenth of a second") == "flashes = 30"
  expect reading("a bus every quarter of an hour") == "bus = 1/900"
}

expect reading("a sample every 1/44,100 of a sec.") == "sample = 44100"
expect reading("we check in twice a quarter of an hour") == "we check in = 1/450"
expect reading("3 flashes in about a tenth of a second") == "flashes in about = 30"

test "any part of any unit is read exactly, in a rate and as a speed" (
  count: Small,
  top: Small,
  bottom: Small,
  unit: Unit,
) {
  opener = each("every", "Each", "in", "per", "/", "a", "an")
  article = if unit == :hour { "an" } else { "a" }
  for (part, value) in parts(top, bottom) {
    span = "{part} of {article} {unit.name}"
    seconds = value.times(unit.seconds())
    expect parse_span(span) == seconds
    per_second = whole(count).over(seconds)
    expect reading_or_advice("{count} knocks {opener} {span}")
      == if power_of_ten(20).is_below(per_second) {
        RateError.out_of_range.advice
      } else {
        "knocks = {per_second.written()}"
      }
  }
}

test "a part that can't be read is refused" {
  typed = each(
    "a frame every twenty fifth of a second",
    "a pulse every ten thousandth of a second",
    "a flash every fraction of a second",
  )
  expect reading_or_advice(typed) == unclear_span_advice
}

test "a part is refused if it isn't in one of the listed forms" {
  part = each(
    "twenty-fifth",
    "two third",
    "one thirds",
    "ten hundredths",
    "3 quarters",
    "two",
    "1/24th",
    "a 1/24",
    "2 million",
    "other",
    "0",
    "0,8",
    "1/0,500",
    "1/2/3",
    "-1/2",
    "2-3",
    "",
  )
  expect reading_or_advice("a flash every {part} of a second") == unclear_span_advice
}

// However its words are put together, none of a span's may end up in the count or the name. The
// speed field has neither of those, so it gives the whole span's reading, if there is one.
test "a span that ends with “of a second” or the like is read whole or refused" (unit: Unit) {
  opener = each("every", "each", "in", "per")
  for start in "half|a half|one and a half|two|twenty|ten thousand|3/4|1|0|a few".split('|') {
    for link in "|a|of a|and a|and|of|/".split('|') {
      for end in "tenth|fifths|half|quarter|24|1/24|24th|fraction".split('|') {
        span = "{start} {link} {end} of a {unit.name}"
        expect reading_or_advice("a knock {opener} {span}") == match parse_span(span) {
          some(seconds) => "knock = {seconds.inverse().written()}"
          none => unclear_span_advice
        }
      }
    }
  }
}

test "the front of a span isn't taken for the count" {
  typed = each(
    "bus every 3/4 an hour",
    "ice every 1/10 of a million years",
    "a flip every third of a million years",
    "a frame every 1 / 24 second",
    "a bus every roughly half an hour",
    "a bus in about half an hour",
    "bus: half hourly",
    "audit semi annually",
  )
  expect reading_or_advice(typed) == unclear_span_advice
}

test "a span that opens with a part is read whole or refused, however it ends" (unit: Unit) {
  opener = each("every", "each", "in", "per")
  fronts: List<(Text, Fraction)> = [
    ("half", Fraction(1, 2)), ("quarter", Fraction(1, 4)), ("3/4", Fraction(3, 4)),
    ("0.1", Fraction(1, 10)), ("1/24", Fraction(1, 24)), ("third", Fraction(1, 3)),
    ("a tenth", Fraction(1, 10)), ("two thirds", Fraction(2, 3)),
    ("three-quarters", Fraction(3, 4)),
  ]
  ends: List<(Text, Fraction)> = [
    ("a", whole(1)), ("of a", whole(1)), ("a hundred", whole(100)), ("of a dozen", whole(12)),
    ("/ 24", Fraction(1, 24)),
  ]
  for hedge in ["", "about", "Roughly"] {
    for (front, part) in fronts {
      for (end, size) in ends {
        typed = "a knock {opener} {hedge} {front} {end} {unit.name}"
        meant = part.times(size).times(unit.seconds()).inverse()
        expect is_refused(typed) or parse(typed).per_second == meant
      }
    }
  }
}

test "an “of” elsewhere isn't part of the span" {
  expect reading("three cups of tea a day") == "cups of tea = 1/28800"
  expect reading("2 slices of a cake a day") == "slices of a cake = 1/43200"
  expect parse("a fraction of a second every day") fails RateError.unclear_count
}

test "a word that could open a span may still be in the name" {
  expect reading("each cell divides twice a day") == "each cell divides = 1/43200"
  expect reading("every adult takes 15 a minute") == "every adult takes = 1/4"
  expect reading("we breathe in about 15 a minute") == "we breathe in = 1/4"
  expect reading("we water each twice a week") == "we water each = 1/302400"
  expect reading("a quake every about a hundred years") == "quake every about = 1/3155760000"
  expect reading("pills: two and a half daily") == "pills = 1/34560"
}

test "a round count may stand just before its span" {
  expect reading("births: half a million a year") == "births = 625/39447"
  expect reading("eggs: half a dozen a week") == "eggs = 1/100800"
  expect reading("pulse: a hundred a minute") == "pulse = 5/3"
  expect reading("heartbeats: a hundred thousand a day") == "heartbeats = 125/108"
  expect reading("a dozen a day") == "a dozen a day = 1/7200"
}

test "a round count is read the same before “a year” as before “per year”" (unit: Unit) {
  opening = each("", "about", "they come in")
  scales = "dozen hundred thousand million billion trillion".words().list()
  for start in "|a|two|2.5|half a|a half|quarter of a|one and a half|a hundred and one".split('|') {
    for scale in scales {
      for end in "|and one|and a dozen|two hundred|thousand|million".split('|') {
        expect_same_as_with_per("{opening} {start} {scale} {end}", unit)
      }
    }
  }
}

expect reading("pills: two and a half a day") == "pills = 1/34560"
expect reading("pills: a half a day") == "pills = 1/172800"

test "a small count is read the same before “a year” as before “per year”" (
  number: Small,
  unit: Unit,
) {
  for opening in ["", "About"] {
    for count in "once|twice|one|half|a half|one half|quarter|a quarter|one quarter".split('|') {
      expect_same_as_with_per("{opening} {count}", unit)
    }
  }

  for opening in ["", "About", "a town has"] {
    for (numeral, _) in numerals(number) {
      expect_same_as_with_per("{opening} {numeral}", unit)
      expect_same_as_with_per("{opening} {numeral} and a half", unit)
    }
  }
}

test "a round number may be in a span, or in a longer count" {
  expect reading("impact: once in a million years") == "impact = 1/31557600000000"
  expect reading("flip: every half a million years") == "flip = 1/15778800000000"
  expect reading("a tale every thousand and a night") == "tale = 1/86486400"
  expect reading("flights: a hundred and twenty a day") == "flights = 1/720"
}

test "“half an hour” is a span where it can't be the count" {
  expect reading("a bus every half an hour") == "bus = 1/1800"
  expect reading("3 buses a half an hour") == "buses = 1/600"
  expect parse("bus every one and a half an hour") fails RateError.unclear_count
  expect parse("a meal and a half a day") fails RateError.unclear_count
  expect parse("bus in a half an hour") fails RateError.no_count
  expect reading("a bus a half an hour") == "bus = 1/1800"
  expect parse("we eat a half a day") fails RateError.no_count
}

test "a span that's a round number needs “per” or “every” after a round count" {
  expect reading("births: half a million a hundred years") == "births = 1/63121511520000"
  opening = each("per", "every")
  expect reading("births: half a million {opening} hundred years") == "births = 25/157788"
}
