type Small = Int where 1 <= it <= 100_000

pub const count_or_name_advice = "Is that number the count, or part of the name? Write “magnitude 8 earthquake: once a year” or “searches: 99,000 every second”."

pub const unclear_span_advice =
  "That span can't be read. Write it like “a frame every 1/25 of a second”."

fn reading(typed: Str) -> Text {
  rate = parse(typed)
  "{rate.name} = {rate.per_second.written()}"
}

fn reading_or_advice(typed: Str) -> Text {
  reading(typed) catch error { "{error.advice}" }
}

expect reading("seventy heartbeats a minute") == "heartbeats = 7/6"
expect reading("two meals a day") == "meals = 1/43200"
expect reading(" One birthday a Year. ") == "birthday = 1/31557600"
expect reading("a full moon every 29.53 days") == "full moon = 1/2551392"
expect reading("Halley's comet every 76 years") == "Halley's comet = 1/2398377600"
expect reading("laundry, twice a week") == "laundry = 1/302400"
expect reading("tea 3 times per day") == "tea = 1/28800"
expect reading("a dozen eggs in 2 weeks") == "eggs = 1/100800"
expect reading("a bus every half an hour") == "bus = 1/1800"
expect reading("5 km run: twice a week") == "5 km run = 1/302400"
expect reading("record 33 1/3 rpm") == "record = 5/9"
expect reading("70 beats/min") == "beats = 7/6"
expect reading("2.4GHz") == "2.4GHz = 2400000000"
expect reading("orbit every 90min") == "orbit = 1/5400"
expect reading("café ☕ daily") == "café ☕ = 1/86400"

expect parse("") fails RateError.no_span
expect parse("seventy heartbeats") fails RateError.no_span
expect parse("once every 0 days") fails RateError.no_span
expect parse("3 mHz") fails RateError.no_span
expect parse("sevnty heartbeats a minute") fails RateError.no_count
expect parse("once in 4 trillion years") fails RateError.out_of_range
expect parse("a trillion THz") fails RateError.out_of_range
expect parse("{"o".repeat(95)} daily") fails RateError.too_long

test "a phrase and a rate may be right at their limits, and no further" {
  expect parse("{"é".repeat(94)} daily").per_second == Fraction(1, 86_400)
  expect parse("1{"0".repeat(20)} Hz").per_second == power_of_ten(20)
  expect parse("1{"0".repeat(19)}1 Hz") fails RateError.out_of_range
  expect parse("once every 1{"0".repeat(20)} seconds").per_second == power_of_ten(-20)
  expect parse("once every 1{"0".repeat(19)}1 seconds") fails RateError.out_of_range
  expect parse_span("{"0".repeat(97)}2 s") == whole(2)
  expect parse_span("{"0".repeat(98)}2 s") is none
}

// The drawn tests below take an ending's meaning from the table that they check, so it's given
// here.
test "each one-word ending has its everyday meaning" {
  meanings: List<(Text, Text)> = [
    ("Hz", "a second"), ("hertz", "a second"), ("fps", "a second"), ("kHz", "a millisecond"),
    ("MHz", "a microsecond"), ("GHz", "a nanosecond"), ("THz", "every 0.001 ns"),
    ("bpm", "a minute"), ("rpm", "a minute"), ("hourly", "an hour"), ("daily", "a day"),
    ("weekly", "a week"), ("monthly", "a month"), ("yearly", "a year"), ("annually", "a year"),
  ]
  expect meanings.size == SpanWord.all.size
  for (ending, span) in meanings {
    expect parse("3 knocks {ending}").per_second == parse("3 knocks {span}").per_second
  }
}

test "a count that could be misread is refused" {
  typed = each(
    "0 meals a day",
    "no meals every day",
    "-2 meals every day",
    "2 or 3 meals a day",
    "a few meals every day",
    "a couple of times a week",
    "2 millions cells a second",
    "½ pill every day",
    "1,5 meals a day",
    "10k steps every day",
    "a 10 minute walk every day",
    "a 5 km run every day",
    "twice a day every week",
    "two and a half hours",
  )
  expect parse(typed) fails RateError.unclear_count
}

test "a count is refused if only some of it can be read" {
  typed = each(
    "a meal and a half per day",
    "two thirds of a pizza a day",
    "a third of a million births a year",
    "2 ⅓ pills a day",
    "10 k steps a day",
    "5 bn searches a day",
    "2 quintillion bytes a day",
    "3 kilo hertz",
  )
  expect reading_or_advice(typed) == RateError.unclear_count.advice
}

test "a phrase with two spans is refused" {
  typed = each(
    "two pills a day for a week",
    "a pill every hour for a day",
    "70 bpm for a year",
    "3 beats/min for a day",
    "70 beats a minute, all night, every day",
  )
  expect reading_or_advice(typed) == RateError.unclear_count.advice
}

test "punctuation doesn't hide a count" {
  expect reading("pills twice, daily") == "pills = 1/43200"
  expect reading("visitors: 2 million, every year") == "visitors = 2500/39447"
  expect reading("seventy\u{a0}beats every minute") == "beats = 7/6"
  typed = each("pills (twice) daily", "pills:2 every day", "seventy–two beats every minute")
  expect reading_or_advice(typed) == RateError.unclear_count.advice
}

test "a number that could be the count or part of the name is refused" {
  typed = each(
    "a magnitude 8 earthquake every year",
    "Category 5 hurricane every 3 years",
    "a category five hurricane each decade",
    "bus 9 hourly",
    "quakes: magnitude 8 every year",
    "Google handles 99,000 searches every second",
  )
  expect reading_or_advice(typed) == count_or_name_advice
}

test "“about” and its like are left out of the name, just before the count" {
  expect reading("About 15 blinks a minute") == "blinks = 1/4"
  expect reading("Roughly, 15 blinks every minute") == "blinks = 1/4"
  expect reading("blinks, roughly about 15 times a minute") == "blinks = 1/4"
  expect reading("almost a dozen eggs a week") == "eggs = 1/50400"
  expect reading("About 70/min") == "70/min = 7/6"
  expect reading("the Earth turns around once a day") == "the Earth turns = 1/86400"
  for hedge in "about Around roughly, APPROXIMATELY nearly almost over".words() {
    expect reading("we blink {hedge} 15 times a minute") == "we blink = 1/4"
  }
}

test "“about” and its like stay anywhere else in a name" {
  expect reading("2 laps around the park a day") == "laps around the park = 1/43200"
  expect reading("over easy eggs twice a day") == "over easy eggs = 1/43200"
  expect reading("about town every day") == "about town = 1/86400"
  expect reading("roll over: about twice a day") == "roll over = 1/43200"
  expect reading("turnover 2 times a day") == "turnover = 1/43200"
}

test "a number that's plainly the count, or plainly in the name, is read" {
  expect reading("magnitude 8 earthquake: every year") == "magnitude 8 earthquake = 1/31557600"
  expect reading("magnitude 8 earthquake: once a year") == "magnitude 8 earthquake = 1/31557600"
  expect reading("searches: 99,000 every second") == "searches = 99000"
  expect reading("About 15 blinks every minute") == "blinks = 1/4"
  expect reading("97 leap days every 400 years") == "leap days = 97/12623040000"
  expect reading("a dozen eggs every week") == "eggs = 1/50400"
  expect reading("lightning strikes 100 times every second") == "lightning strikes = 100"
  expect reading("Earth spins once every 24 hours") == "Earth spins = 1/86400"
  expect reading("payday twice monthly") == "payday = 1/1314900"
}

expect reading("the cock crows Thrice each morning") == "the cock crows = 1/28800"
expect reading("sevnty beats every minute") == "sevnty beats = 1/60"
expect parse("bus twice hundred daily") fails RateError.unclear_count

test "a phrase with another mistake too gets the advice for that one" {
  expect parse("magnitude 8 quake every 100 trillion years") fails RateError.out_of_range
  expect parse("3 magnitude 8 quakes every year") fails RateError.unclear_count
  expect parse("magnitude 8 quake every so often") fails RateError.no_span
}

test "a phrase with two mistakes gets one piece of advice" {
  expect reading_or_advice("a few flashes every fraction of a second") == unclear_span_advice
  expect reading_or_advice("a few eggs mHz").starts_with("End with a span of time")
  expect reading_or_advice("10 k steps every 100 trillion years").starts_with("That's off the dial")
  expect reading_or_advice("between a hundred and a thousand every day") == count_or_name_advice
}

test "a unit of time can't follow the count, but may be in “name: ”" {
  expect reading_or_advice("365 days a year").starts_with("Give one count above zero")
  expect reading("days: 365 a year") == "days = 73/6311520"
}

test "a span that needs a count takes it from anywhere" {
  expect reading("Google handles 99,000 searches a second") == "Google handles searches = 99000"
  expect reading("middle C 261.63 Hz") == "middle C = 26163/100"
  expect reading("a magnitude 8 earthquake a year") == "a magnitude earthquake = 1/3944700"
}

test "a span may be a part of a unit" {
  expect reading("a frame every 1/24 of a second") == "frame = 24"
  expect reading("a heartbeat every 0.8 of a second") == "heartbeat = 5/4"
  expect reading("bus every 3/4 of an hour") == "bus = 1/2700"
  expect reading("a bus every three quarters of an hour") == "bus = 1/2700"
  expect reading("A blink every Tenth of a second") == "blink = 10"
  expect reading("a pulse every millionth of a second") == "pulse = 1000000"
  expect reading("a tick every half of a second") == "tick = 2"
  expect reading("a click every two hundredths of a second") == "click = 50"
  expect reading("3 flashes in a tenth of a second") == "flashes = 30"
  expect reading("a bus every quarter of an hour") == "bus = 1/900"
}

test "a part that can't be read is refused" {
  typed = each(
    "a frame every twenty fifth of a second",
    "a pulse every ten thousandth of a second",
    "a flash every fraction of a second",
  )
  expect reading_or_advice(typed) == unclear_span_advice
}

test "a part is refused if it isn't in one of the listed forms" {
  part = each(
    "twenty-fifth",
    "two third",
    "one thirds",
    "ten hundredths",
    "3 quarters",
    "two",
    "1/24th",
    "a 1/24",
    "2 million",
    "other",
    "0",
    "0,8",
    "1/0,500",
    "1/2/3",
    "-1/2",
    "2-3",
    "",
  )
  expect reading_or_advice("a flash every {part} of a second") == unclear_span_advice
}

expect reading("a sample every 1/44,100 of a sec.") == "sample = 44100"
expect reading("we check in twice a quarter of an hour") == "we check in = 1/450"
expect reading("3 flashes in about a tenth of a second") == "flashes in about = 30"

test "a part of a unit doesn't make a name's number the count" {
  expect reading_or_advice("bus 9 every tenth of an hour") == count_or_name_advice
  expect reading("bus 9: every tenth of an hour") == "bus 9 = 1/360"
}

test "the front of a span isn't taken for the count" {
  typed = each(
    "bus every 3/4 an hour",
    "ice every 1/10 of a million years",
    "a flip every third of a million years",
    "a frame every 1 / 24 second",
    "a bus every roughly half an hour",
    "a bus in about half an hour",
    "bus: half hourly",
    "audit semi annually",
  )
  expect reading_or_advice(typed) == unclear_span_advice
}

test "an “of” elsewhere isn't part of the span" {
  expect reading("three cups of tea a day") == "cups of tea = 1/28800"
  expect reading("2 slices of a cake a day") == "slices of a cake = 1/43200"
  expect parse("a fraction of a second every day") fails RateError.unclear_count
}

test "a round count may stand just before its span" {
  expect reading("births: half a million a year") == "births = 625/39447"
  expect reading("eggs: half a dozen a week") == "eggs = 1/100800"
  expect reading("pulse: a hundred a minute") == "pulse = 5/3"
  expect reading("heartbeats: a hundred thousand a day") == "heartbeats = 125/108"
  expect reading("a dozen a day") == "a dozen a day = 1/7200"
}

test "a round number may still be in a span, or in a longer count" {
  expect reading("impact: once in a million years") == "impact = 1/31557600000000"
  expect reading("flip: every half a million years") == "flip = 1/15778800000000"
  expect reading("a tale every thousand and a night") == "tale = 1/86486400"
  expect reading("flights: a hundred and twenty a day") == "flights = 1/720"
}

expect reading("pills: two and a half a day") == "pills = 1/34560"
expect reading("pills: a half a day") == "pills = 1/172800"

test "“half an hour” is still a span where it can't be the count" {
  expect reading("a bus every half an hour") == "bus = 1/1800"
  expect reading("3 buses a half an hour") == "buses = 1/600"
  expect parse("bus every one and a half an hour") fails RateError.unclear_count
  expect parse("a meal and a half a day") fails RateError.unclear_count
  expect parse("bus in a half an hour") fails RateError.no_count
  expect reading("a bus a half an hour") == "bus = 1/1800"
  expect parse("we eat a half a day") fails RateError.no_count
}

test "a span that's a round number needs “per” or “every” after a round count" {
  expect reading("births: half a million a hundred years") == "births = 1/63121511520000"
  opening = each("per", "every")
  expect reading("births: half a million {opening} hundred years") == "births = 25/157788"
}

test "any count in any span is read exactly" (count: Small, spans: Small, unit: Unit) {
  rate = parse("{count} knocks every {spans} {unit.plural}")
  expect rate.name == "knocks"
  expect rate.per_second == Fraction(count * unit.bottom, spans * unit.top)
}

// Ways to write a number, each with its value.
fn numerals(number: Small) -> List<(Text, Fraction)> {
  [
    ("{number}", whole(number)),
    (number.with_commas(), whole(number)),
    ("{number}.5", Fraction(2 * number + 1, 2)),
    ("{number} 1/3", Fraction(3 * number + 1, 3)),
    ("one", whole(1)),
    ("Seventy-two", whole(72)),
    ("two hundred and five", whole(205)),
    ("a dozen", whole(12)),
    ("half a million", whole(500_000)),
  ]
}

// Every way to end a phrase, whether or not it needs a count.
fn spans(length: Small, unit: Unit) -> List<Text> {
  openers: List<Text> = [
    "every {length}",
    "Every other",
    "each",
    "a",
    "per",
    "in {length}",
    "every 1/{length} of a",
    "in a tenth of a",
  ]
  openers.map(opener => "{opener} {unit.name}") + SpanWord.all.map(ending => "{ending.name}")
}

fn is_refused(typed: Str) -> Bool {
  _ = parse(typed) catch _ { return true }
  false
}

fn makes_sense_with_no_count(span: Str) -> Bool { not is_refused("knock {span}") }

type NameWord = bus | a | the | about | over | times
type NameWords = List<NameWord> where it.size <= 2

test "a number inside a name never changes the rate" (
  before: NameWords,
  after: NameWords,
  number: Small,
  length: Small,
  unit: Unit,
) {
  label = each("", "quakes: ")
  opening = "{label}{before.map(word => word.name).join(" ")} magnitude"
  ending = "quake {after.map(word => word.name).join(" ")}"
  for span in spans(length, unit).filter(span => makes_sense_with_no_count(span)) {
    meant = parse("quake {span}").per_second
    for (numeral, _) in numerals(number) {
      typed = "{opening} {numeral} {ending} {span}"
      expect is_refused(typed) or parse(typed).per_second == meant
    }
  }
}

// With a span that needs no count, # is either plainly the count, or may be part of the name.
table Placing        | pattern: Str              | is_plainly_count: Bool {
  first              | "# knocks"                | true
  alone              | "#"                       | true
  after_label        | "door 9: # knocks"        | true
  about              | "About # knocks"          | true
  around             | "around # knocks"         | true
  roughly            | "Roughly, # knocks"       | true
  approximately      | "APPROXIMATELY # knocks"  | true
  nearly             | "nearly # knocks"         | true
  almost             | "almost # knocks"         | true
  over               | "door 9: over # knocks"   | true
  before_time        | "we knock # time"         | true
  before_times       | "we knock # Times"        | true
  before_comma       | "we knock # times,"       | true
  middle             | "a magnitude # quake"     | false
  second             | "Category # hurricane"    | false
  last               | "bus #"                   | false
  middle_after_label | "quakes: magnitude #"     | false
  after_article      | "the # bus"               | false
  after_late_hedge   | "quake over # in size"    | false
  after_two_hedges   | "roughly about # knocks"  | false
  apart_from_hedge   | "about magnitude # quake" | false
  apart_from_times   | "bus # running times"     | false
  before_longer_word | "bus # timetable"         | false
}

test "where a number stands decides whether it's the count" (
  number: Small,
  length: Small,
  unit: Unit,
) {
  placing = each(Placing.all)
  for span in spans(length, unit) {
    once = parse("once {span}").per_second
    for (numeral, value) in numerals(number) {
      typed = "{placing.pattern.replace("#", numeral)} {span}"
      if placing.is_plainly_count or not makes_sense_with_no_count(span) {
        expect parse(typed).per_second == once.times(value)
      } else {
        expect reading_or_advice(typed) == count_or_name_advice
      }
    }
  }
}

fn expect_same_as_with_per(counted: Str, unit: Unit) {
  for article in ["a", "An"] {
    expect reading_or_advice("births: {counted} {article} {unit.name}")
      == reading_or_advice("births: {counted} per {unit.name}")
  }
}

test "a round count is read the same before “a year” as before “per year”" (unit: Unit) {
  opening = each("", "about", "they come in")
  scales = "dozen hundred thousand million billion trillion".words().list()
  for start in "|a|two|2.5|half a|a half|quarter of a|one and a half|a hundred and one".split('|') {
    for scale in scales {
      for end in "|and one|and a dozen|two hundred|thousand|million".split('|') {
        expect_same_as_with_per("{opening} {start} {scale} {end}", unit)
      }
    }
  }
}

test "a small count is read the same before “a year” as before “per year”" (
  number: Small,
  unit: Unit,
) {
  for opening in ["", "About"] {
    for count in "once|twice|one|half|a half|one half|quarter|a quarter|one quarter".split('|') {
      expect_same_as_with_per("{opening} {count}", unit)
    }
  }

  for opening in ["", "About", "a town has"] {
    for (numeral, _) in numerals(number) {
      expect_same_as_with_per("{opening} {numeral}", unit)
      expect_same_as_with_per("{opening} {numeral} and a half", unit)
    }
  }
}

// Every part that has a name, and some in digits, each with its value.
fn parts(top: Small, bottom: Small) -> List<(Text, Fraction)> {
  var found: List<(Text, Fraction)> = [
    ("{top}", whole(top)),
    ("{top}/{bottom}", Fraction(top, bottom)),
    ("{top.with_commas()}/{bottom.with_commas()}", Fraction(top, bottom)),
    ("0.{top.zero_pad(6)}", Fraction(top, 1_000_000)),
    ("{top} 1/2", Fraction(2 * top + 1, 2)),
    ("an eighth", Fraction(1, 8)),
    ("one-tenth", Fraction(1, 10)),
    ("three-quarters", Fraction(3, 4)),
  ]
  names = "Half quarter third fourth fifth sixth seventh eighth ninth TENTH hundredth thousandth millionth billionth"
  sizes = [2, 4, 3, 4, 5, 6, 7, 8, 9, 10, 100, 1000, 1_000_000, 1_000_000_000]
  for at, name in names.words().list() {
    for lead in ["", "a ", "One "] { found.push(("{lead}{name}", Fraction(1, sizes[at]))) }
    plural = if name == "Half" { "halves" } else { "{name}s" }
    for above_two, count in "two Three four five six seven eight nine".words().list() {
      found.push(("{count} {plural}", Fraction(2 + above_two, sizes[at])))
    }
  }

  found
}

test "any part of any unit is read exactly, in a rate and as a speed" (
  count: Small,
  top: Small,
  bottom: Small,
  unit: Unit,
) {
  opener = each("every", "Each", "in", "per", "/", "a", "an")
  article = if unit == :hour { "an" } else { "a" }
  for (part, value) in parts(top, bottom) {
    span = "{part} of {article} {unit.name}"
    seconds = value.times(unit.seconds())
    expect parse_span(span) == seconds
    per_second = whole(count).over(seconds)
    expect reading_or_advice("{count} knocks {opener} {span}")
      == if power_of_ten(20).is_below(per_second) {
        RateError.out_of_range.advice
      } else {
        "knocks = {per_second.written()}"
      }
  }
}

// However its words are put together, none of a span's may end up in the count or the name. The
// speed field has neither of those, so it gives the whole span's reading, if there is one.
test "a span that ends with “of a second” or the like is read whole or refused" (unit: Unit) {
  opener = each("every", "each", "in", "per")
  for start in "half|a half|one and a half|two|twenty|ten thousand|3/4|1|0|a few".split('|') {
    for link in "|a|of a|and a|and|of|/".split('|') {
      for end in "tenth|fifths|half|quarter|24|1/24|24th|fraction".split('|') {
        span = "{start} {link} {end} of a {unit.name}"
        expect reading_or_advice("a knock {opener} {span}") == match parse_span(span) {
          some(seconds) => "knock = {seconds.inverse().written()}"
          none => unclear_span_advice
        }
      }
    }
  }
}

test "a span that opens with a part is read whole or refused, however it ends" (unit: Unit) {
  opener = each("every", "each", "in", "per")
  fronts: List<(Text, Fraction)> = [
    ("half", Fraction(1, 2)), ("quarter", Fraction(1, 4)), ("3/4", Fraction(3, 4)),
    ("0.1", Fraction(1, 10)), ("1/24", Fraction(1, 24)), ("third", Fraction(1, 3)),
    ("a tenth", Fraction(1, 10)), ("two thirds", Fraction(2, 3)),
    ("three-quarters", Fraction(3, 4)),
  ]
  ends: List<(Text, Fraction)> = [
    ("a", whole(1)), ("of a", whole(1)), ("a hundred", whole(100)), ("of a dozen", whole(12)),
    ("/ 24", Fraction(1, 24)),
  ]
  for hedge in ["", "about", "Roughly"] {
    for (front, part) in fronts {
      for (end, size) in ends {
        typed = "a knock {opener} {hedge} {front} {end} {unit.name}"
        meant = part.times(size).times(unit.seconds()).inverse()
        expect is_refused(typed) or parse(typed).per_second == meant
      }
    }
  }
}

test "a word that could open a span may still be in the name" {
  expect reading("each cell divides twice a day") == "each cell divides = 1/43200"
  expect reading("every adult takes 15 a minute") == "every adult takes = 1/4"
  expect reading("we breathe in about 15 a minute") == "we breathe in = 1/4"
  expect reading("we water each twice a week") == "we water each = 1/302400"
  expect reading("a quake every about a hundred years") == "quake every about = 1/3155760000"
  expect reading("pills: two and a half daily") == "pills = 1/34560"
}

fn is_read_as_or_refused(counted: Str, count: Fraction, unit: Unit) -> Bool {
  openers: List<Text> = ["a", "per", "every"]
  openers.all(opener => {
    typed = "{counted} {opener} {unit.name}"
    is_refused(typed) or parse(typed).per_second == count.over(unit.seconds())
  })
}

test "a count with a part in it is read whole or refused" (top: Small, bottom: Small, unit: Unit) {
  for (part, value) in parts(top, bottom).filter(((_, value)) => value.is_below(whole(1))) {
    expect is_read_as_or_refused("{part} of a pizza", value, unit)
    expect is_read_as_or_refused("{part} of a million births", value.times(whole(1_000_000)), unit)
    expect is_read_as_or_refused("a meal and {part}", value.plus(whole(1)), unit)
    expect is_read_as_or_refused("pills: two and {part}", value.plus(whole(2)), unit)
  }
}

test "a count with a scale or a sign in it is read whole or refused" (count: Small, unit: Unit) {
  scales: List<(Text, Int)> = [
    ("K", 3), ("lakh", 5), ("million", 6), ("crore", 7), ("bn", 9), ("tn", 12), ("quadrillion", 15),
    ("quintillion", 18), ("sextillion", 21),
  ]
  for (scale, zeros) in scales {
    meant = whole(count).times(power_of_ten(zeros))
    expect is_read_as_or_refused("{count} {scale} steps", meant, unit)
  }

  for at, sign in "½ ⅓ ¼ ⅕ ⅙ ⅐ ⅛ ⅑ ⅒".words().list() {
    expect is_read_as_or_refused("{sign} pill", Fraction(1, at + 2), unit)
    expect is_read_as_or_refused(
      "{count} {sign} pills",
      Fraction(1, at + 2).plus(whole(count)),
      unit,
    )
  }

  expect is_read_as_or_refused("３ meals", whole(3), unit)
}

test "a word that could be part of a count may still be in the name" {
  expect reading("four quarters a year") == "quarters = 1/7889400"
  expect reading("the Fourth of July every year") == "the Fourth of July = 1/31557600"
  expect reading("a third party audit every year") == "third party audit = 1/31557600"
  expect reading("a quarter of a pizza a day") == "of a pizza = 1/345600"
  expect reading("half-and-half twice a day") == "half-and-half = 1/43200"
  expect reading("vitamin K daily") == "vitamin K = 1/86400"
  expect reading("one mega quake a century") == "mega quake = 1/3155760000"
  expect reading("a CO₂ reading every hour") == "CO₂ reading = 1/3600"
}

test "a comma before the span, or an odd space, changes nothing" (
  number: Small,
  length: Small,
  unit: Unit,
) {
  counts = numerals(number).map(numeral => numeral.0) + ["twice", "2 million", "3 times"]
  for span in spans(length, unit) {
    for count in counts {
      plain = "knocks: {count} {span}"
      expect reading_or_advice("knocks: {count}, {span}") == reading_or_advice(plain)
      for space in ["\u{a0}", "\u{2009}", "\u{202f}"] {
        expect reading_or_advice("knocks: {"{count} {span}".replace(" ", space)}")
          == reading_or_advice(plain)
      }
    }
  }
}

test "a count with marks round it is read or refused" (number: Small, unit: Unit) {
  marked = each("(#)", "[#]", "“#”", "\"#\"", "*#*", "~#", "≈#", "#!", "#.", "#;", "#,", "door:#")
  for (numeral, value) in numerals(number) + [("twice", whole(2)), ("seventy–two", whole(72))] {
    expect is_read_as_or_refused("{marked.replace("#", numeral)} knocks", value, unit)
  }

  // A range has no one value.
  for dash in ["-", "–"] { expect is_refused("two{dash}three knocks every {unit.name}") }
}

test "a second span never takes the place of the first" (length: Small, first: Unit, last: Unit) {
  counted = each("a knock", "three knocks", "knocks: twice")
  for span in spans(length, first) {
    for link in [" ", ", ", " for ", " over ", " during ", " throughout ", ", all night, "] {
      for ending in ["a {last.name}", "every {last.name}", "daily"] {
        expect is_refused("{counted} {span}{link}{ending}")
      }
    }
  }
}

test "words that could be a span may still be in the name" {
  expect reading("a night bus every hour") == "night bus = 1/3600"
  expect reading("we take a day trip every month") == "we take a day trip = 1/2629800"
  expect reading("3 daily papers a week") == "daily papers = 1/201600"
  expect reading("a walk in the morning, twice a week") == "a walk in the morning = 1/302400"
}

test "any jumble is refused or given a name" (picks: List<u8>, noise: Text) {
  words = "a and half every 2 1/3 hundred day /min Hz times : é , of thirds for {noise}"
  vocabulary = words.split(' ').list()
  typed = picks.map(pick => vocabulary[Int(pick) % vocabulary.size]).join(" ")
  rate = parse("{typed}{each("", " daily", " a day")}") catch _ { return }
  expect not rate.name.is_blank()
  expect parse(rate.phrase) == rate
}

expect parse_span("3 Weeks") == whole(1_814_400)
expect parse_span("90min") == whole(5400)
expect parse_span("soon") is none

test "“dozen” multiplies the whole number before it" {
  expect reading("two hundred dozen eggs a day") == "eggs = 1/36"
  expect reading("a thousand dozen eggs a day") == "eggs = 5/36"
  expect reading("two thousand five hundred dozen eggs a day") == "eggs = 25/72"
  expect reading("7.8 billion dozen eggs a year") == "eggs = 13000000/4383"
  expect reading("half a dozen eggs a week") == reading("6 eggs a week")
  expect reading("a dozen dozen eggs a day") == reading("144 eggs a day")
  expect reading("two hundred dozen and three eggs a day") == reading("2,403 eggs a day")
}

test "numbers that only stand side by side aren't added" {
  expect reading("eggs: a thousand million a day") == reading("eggs: 1,000,000,000 a day")
  expect reading("eggs: 1 million 200 thousand a day") == reading("eggs: 1,200,000 a day")
  typed = each(
    "eggs: two dozen twice a day",
    "a hundred twice a day",
    "a billion million a day",
    "a thousand hundred a day",
    "a hundred and a dozen eggs a day",
    "two dozen and three dozen eggs a day",
  )
  expect reading_or_advice(typed) == RateError.unclear_count.advice
}

// A whole number as a person would say it, such as "two hundred and seventy-two thousand five".
fn spelled(number: Int, has_and: Bool) -> Text {
  small = "one two three four five six seven eight nine ten eleven twelve thirteen fourteen fifteen sixteen seventeen eighteen nineteen"
  large: List<(Text, Int)> = [("million", 1_000_000), ("thousand", 1000), ("hundred", 100)]
  for (name, size) in large {
    if number < size { continue }
    (front, rest) = ("{spelled(number / size, has_and)} {name}", number % size)
    if rest == 0 { return front }
    return "{front}{if has_and and rest < 100 { " and" } else { "" }} {spelled(rest, has_and)}"
  }

  if number < 20 { return small.words().list()[number - 1] }
  ten = "twenty thirty forty fifty sixty seventy eighty ninety".words().list()[number / 10 - 2]
  if number % 10 == 0 { ten } else { "{ten}-{spelled(number % 10, has_and)}" }
}

// The places for a number in a phrase.
const number_places: List<Text> = ["# eggs a day", "# eggs every day", "an egg every # days"]

type Figure = Int where 1 <= it <= 999
type Zeros = Int where 0 <= it <= 5

test "a number in words, or of dozens, has the rate that it has in digits" (
  figure: Figure,
  zeros: Zeros,
  has_and: Bool,
) {
  number = figure * 10.pow(zeros)
  words = spelled(number, has_and)
  for place in number_places {
    for (said, meant) in [(copy words, number), ("{words} dozen", 12 * number)] {
      expect reading(place.replace("#", said)) == reading(place.replace("#", "{meant}"))
    }
  }
}

test "scales in a row are multiplied or refused" {
  scales: List<(Text, Int)> = [
    ("", 1), ("dozen", 12), ("hundred", 100), ("thousand", 1000), ("million", 1_000_000),
  ]
  (first, second, third) = (each(scales), each(scales), each(scales))
  said = "two {first.0} {second.0} {third.0}".words().list().join(each(" ", "-"))
  for place in number_places {
    typed = place.replace("#", said)
    digits = place.replace("#", "{2 * first.1 * second.1 * third.1}")
    expect is_refused(typed) or reading(typed) == reading(digits)
  }
}

test "“once”, “twice” and “thrice” are never part of a longer number" (
  figure: Figure,
  zeros: Zeros,
) {
  words = spelled(figure * 10.pow(zeros), true)
  for times in "once twice thrice".words() {
    for longer in "# @|# and @|@ #|@ and a half|@ million|a hundred @ thousand".split('|') {
      for joint in [" ", "-"] {
        said = longer.replace("#", words).replace("@", times).replace(" ", joint)
        for place in number_places { expect is_refused(place.replace("#", said)) }
      }
    }
  }
}

test "a range in words isn't read as one number" {
  typed = each(
    "meteors: between a hundred and a thousand a day",
    "Between about two hundred and three thousand a day",
    "an eruption once in between a hundred and a thousand years",
    "trains between towns a hundred and ten a day",
  )
  expect reading_or_advice(typed) == RateError.unclear_count.advice
}

test "“between” and “and” do no harm apart, or in the other order, or in “name: ”" {
  expect reading("eggs: two hundred and three thousand a day") == reading("203,000 eggs a day")
  expect reading("snacks between meals twice a day") == "snacks between meals = 1/43200"
  expect reading("trains between London and Paris: a hundred and ten a day")
    == "trains between London and Paris = 11/8640"
  expect reading("trains between London and Paris twice a day")
    == "trains between London and Paris = 1/43200"
  expect reading("a hundred and ten trains between London and Paris a day")
    == "trains between London and Paris = 11/8640"
}

test "any range after “between” is refused, as it is in digits" (
  low: Figure,
  high: Figure,
  zeros: (Zeros, Zeros),
) {
  (from, to) = (low * 10.pow(zeros.0), high * 10.pow(zeros.1))
  words = "{spelled(from, false)} and {spelled(to, false)}"
  for between in "between|Between about|BETWEEN,|(between|in-between|between, say,".split('|') {
    for range in ["{from} and {to}", copy words, "{words} thousand".replace(" ", "-")] {
      for place in ["@ # a day", "meteors: @ # times every day", "one eruption @ every # years"] {
        expect is_refused(place.replace("@", between).replace("#", range))
      }
    }
  }
}

test "a typographic hyphen joins a number as “-” does" {
  hyphen = each("\u{2011}", "\u{2010}")
  steps = "twenty{hyphen}five thousand steps a day"
  expect parse(steps) == Rate { phrase: steps, name: "steps", per_second: Fraction(125, 432) }
  expect reading("seventy{hyphen}two beats every minute") == "beats = 6/5"
  expect parse_span("twenty{hyphen}five hours") == whole(25 * 3600)
  expect reading("a check{hyphen}up every year") == "check{hyphen}up = 1/31557600"
}

test "number words that are joined by a dash or a minus sign are refused" {
  dash = each("–", "—", "−")
  expect parse("twenty{dash}five thousand steps a day") fails RateError.unclear_count
  expect parse("seventy{dash}two beats every minute") fails RateError.unclear_count
  expect parse_span("twenty{dash}five hours") is none
  expect reading("a London{dash}Paris train every hour") == "London{dash}Paris train = 1/3600"
}

// Phrases with a hyphen in their count, their span or their name.
fn hyphenated(number: Int) -> List<Text> {
  words = spelled(number, true)
  counts: List<Text> = [copy words, words.replace(" ", "-"), "one-and-a-half", "33-1/3", "2-3"]
  counts.flat_map(count => number_places.map(place => place.replace("#", count))) + [
    "a check-up every year",
    "two-thirds of a pizza every day",
    "a meal and three-quarters every day",
    "a bus every three-quarters of an hour",
    "a bus every three-quarters an hour",
  ]
}

test "a phrase reads the same with any kind of hyphen" (figure: Figure, zeros: Zeros) {
  for plain in hyphenated(figure * 10.pow(zeros)) {
    for hyphen in ["\u{2010}", "\u{2011}"] {
      expect reading_or_advice(plain.replace("-", hyphen)).replace(hyphen, "-")
        == reading_or_advice(plain)
    }
  }
}

test "no dash in a number leaves some of it unread" (figure: Figure, zeros: Zeros) {
  for plain in hyphenated(figure * 10.pow(zeros)) {
    is_in_number = plain.has('-') and not plain.contains("check-up")
    for dash in ["–", "—", "−"] { expect is_refused(plain.replace("-", dash)) == is_in_number }
  }
}
