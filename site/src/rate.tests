// What the tests of phrases share, and the tests of a phrase as a whole. The rest are in rate/ and
// in characters.tests.
pub type Small = Int where 1 <= it <= 100_000
pub type Figure = Int where 1 <= it <= 999
pub type Zeros = Int where 0 <= it <= 5

pub const count_or_name_advice = "Is that number the count, or part of the name? Write “magnitude 8 earthquake: once a year” or “searches: 99,000 every second”."

pub const unclear_span_advice =
  "That span can't be read. Write it like “a frame every 1/25 of a second”."

// The places for a number in a phrase.
pub const number_places: List<Text> = ["# eggs a day", "# eggs every day", "an egg every # days"]

pub fn reading(typed: Str) -> Text {
  rate = parse(typed)
  "{rate.name} = {rate.per_second.written()}"
}

pub fn reading_or_advice(typed: Str) -> Text {
  reading(typed) catch error { "{error.advice}" }
}

pub fn is_refused(typed: Str) -> Bool {
  _ = parse(typed) catch _ { return true }
  false
}

pub fn is_read_as_or_refused(counted: Str, count: Fraction, unit: Unit) -> Bool {
  openers: List<Text> = ["a", "per", "every"]
  openers.all(opener => {
    typed = "{counted} {opener} {unit.name}"
    is_refused(typed) or parse(typed).per_second == count.over(unit.seconds())
  })
}

// Ways to write a number, each with its value.
pub fn numerals(number: Small) -> List<(Text, Fraction)> {
  [
    ("{number}", whole(number)),
    (number.with_commas(), whole(number)),
    ("{number}.5", Fraction(2 * number + 1, 2)),
    ("{number} 1/3", Fraction(3 * number + 1, 3)),
    ("one", whole(1)),
    ("Seventy-two", whole(72)),
    ("two hundred and five", whole(205)),
    ("a dozen", whole(12)),
    ("half a million", whole(500_000)),
  ]
}

// A whole number as a person would say it, such as "two hundred and seventy-two thousand five".
pub fn spelled(number: Int, has_and: Bool) -> Text {
  small = "one two three four five six seven eight nine ten eleven twelve thirteen fourteen fifteen sixteen seventeen eighteen nineteen"
  large: List<(Text, Int)> = [("million", 1_000_000), ("thousand", 1000), ("hundred", 100)]
  for (name, size) in large {
    if number < size { continue }
    (front, rest) = ("{spelled(number / size, has_and)} {name}", number % size)
    if rest == 0 { return front }
    return "{front}{if has_and and rest < 100 { " and" } else { "" }} {spelled(rest, has_and)}"
  }

  if number < 20 { return small.words().list()[number - 1] }
  ten = "twenty thirty forty fifty sixty seventy eighty ninety".words().list()[number / 10 - 2]
  if number % 10 == 0 { ten } else { "{ten}-{spelled(number % 10, has_and)}" }
}

// Every part that has a name, and some in digits, each with its value.
fn parts(top: Small, bottom: Small) -> List<(Text, Fraction)> {
  var found: List<(Text, Fraction)> = [
    ("{top}", whole(top)),
    ("{top}/{bottom}", Fraction(top, bottom)),
    ("{top.with_commas()}/{bottom.with_commas()}", Fraction(top, bottom)),
    ("0.{top.zero_pad(6)}", Fraction(top, 1_000_000)),
    ("{top} 1/2", Fraction(2 * top + 1, 2)),
    ("an eighth", Fraction(1, 8)),
    ("one-tenth", Fraction(1, 10)),
    ("three-quarters", Fraction(3, 4)),
  ]
  names = "Half quarter third fourth fifth sixth seventh eighth ninth TENTH hundredth thousandth millionth billionth"
  sizes = [2, 4, 3, 4, 5, 6, 7, 8, 9, 10, 100, 1000, 1_000_000, 1_000_000_000]
  for at, name in names.words().list() {
    for lead in ["", "a ", "One "] { found.push(("{lead}{name}", Fraction(1, sizes[at]))) }
    plural = if name == "Half" { "halves" } else { "{name}s" }
    for above_two, count in "two Three four five six seven eight nine".words().list() {
      found.push(("{count} {plural}", Fraction(2 + above_two, sizes[at])))
    }
  }

  found
}

// Every way to end a phrase, whether or not it needs a count.
pub fn spans(length: Small, unit: Unit) -> List<Text> {
  openers: List<Text> = [
    "every {length}",
    "Every other",
    "each",
    "a",
    "per",
    "in {length}",
    "every 1/{length} of a",
    "in a tenth of a",
  ]
  openers.map(opener => "{opener} {unit.name}") + SpanWord.all.map(ending => "{ending.name}")
}

expect reading("seventy heartbeats a minute") == "heartbeats = 7/6"
expect reading("two meals a day") == "meals = 1/43200"
expect reading(" One birthday a Year. ") == "birthday = 1/31557600"
expect reading("a full moon every 29.53 days") == "full moon = 1/2551392"
expect reading("Halley's comet every 76 years") == "Halley's comet = 1/2398377600"
expect reading("laundry, twice a week") == "laundry = 1/302400"
expect reading("tea 3 times per day") == "tea = 1/28800"
expect reading("a dozen eggs in 2 weeks") == "eggs = 1/100800"
expect reading("a bus every half an hour") == "bus = 1/1800"
expect reading("5 km run: twice a week") == "5 km run = 1/302400"
expect reading("record 33 1/3 rpm") == "record = 5/9"
expect reading("70 beats/min") == "beats = 7/6"
expect reading("2.4GHz") == "2.4GHz = 2400000000"
expect reading("orbit every 90min") == "orbit = 1/5400"
expect reading("café ☕ daily") == "café ☕ = 1/86400"

expect parse("") fails RateError.no_span
expect parse("seventy heartbeats") fails RateError.no_span
expect parse("once every 0 days") fails RateError.no_span
expect parse("3 mHz") fails RateError.no_span
expect parse("sevnty heartbeats a minute") fails RateError.no_count
expect parse("once in 4 trillion years") fails RateError.out_of_range
expect parse("a trillion THz") fails RateError.out_of_range
expect parse("{"o".repeat(95)} daily") fails RateError.too_long

expect parse_span("3 Weeks") == whole(1_814_400)
expect parse_span("90min") == whole(5400)
expect parse_span("soon") is none

test "a phrase and a rate may be right at their limits, and no further" {
  expect parse("{"é".repeat(94)} daily").per_second == Fraction(1, 86_400)
  expect parse("1{"0".repeat(20)} Hz").per_second == power_of_ten(20)
  expect parse("1{"0".repeat(19)}1 Hz") fails RateError.out_of_range
  expect parse("once every 1{"0".repeat(20)} seconds").per_second == power_of_ten(-20)
  expect parse("once every 1{"0".repeat(19)}1 seconds") fails RateError.out_of_range
  expect parse_span("{"0".repeat(97)}2 s") == whole(2)
  expect parse_span("{"0".repeat(98)}2 s") is none
}

test "“about” and its like are left out of the name, just before the count" {
  expect reading("About 15 blinks a minute") == "blinks = 1/4"
  expect reading("Roughly, 15 blinks every minute") == "blinks = 1/4"
  expect reading("blinks, roughly about 15 times a minute") == "blinks = 1/4"
  expect reading("almost a dozen eggs a week") == "eggs = 1/50400"
  expect reading("About 70/min") == "70/min = 7/6"
  expect reading("the Earth turns around once a day") == "the Earth turns = 1/86400"
  for hedge in "about Around roughly, APPROXIMATELY nearly almost over".words() {
    expect reading("we blink {hedge} 15 times a minute") == "we blink = 1/4"
  }
}

test "“about” and its like stay anywhere else in a name" {
  expect reading("2 laps around the park a day") == "laps around the park = 1/43200"
  expect reading("over easy eggs twice a day") == "over easy eggs = 1/43200"
  expect reading("about town every day") == "about town = 1/86400"
  expect reading("roll over: about twice a day") == "roll over = 1/43200"
  expect reading("turnover 2 times a day") == "turnover = 1/43200"
}

test "any jumble is refused or given a name" (picks: List<u8>, noise: Text) {
  words = "a and half every 2 1/3 hundred day /min Hz times : é , of thirds for {noise}"
  vocabulary = words.split(' ').list()
  typed = picks.map(pick => vocabulary[Int(pick) % vocabulary.size]).join(" ")
  rate = parse("{typed}{each("", " daily", " a day")}") catch _ { return }
  expect not rate.name.is_blank()
  expect parse(rate.phrase) == rate
}
