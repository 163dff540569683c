// Which number in a phrase is the count, and counts in words.

type NameWord = bus | a | the | about | over | times
type NameWords = List<NameWord> where it.size <= 2

// With a span that needs no count, # is either plainly the count, or may be part of the name.
table Placing        | pattern: Str              | is_plainly_count: Bool {
  first              | "# knocks"                | true
  alone              | "#"                       | true
  after_label        | "door 9: # knocks"        | true
  about              | "About # knocks"          | true
  around             | "around # knocks"         | true
  roughly            | "Roughly, # knocks"       | true
  approximately      | "APPROXIMATELY # knocks"  | true
  nearly             | "nearly # knocks"         | true
  almost             | "almost # knocks"         | true
  over               | "door 9: over # knocks"   | true
  before_time        | "we knock # time"         | true
  before_times       | "we knock # Times"        | true
  before_comma       | "we knock # times,"       | true
  middle             | "a magnitude # quake"     | false
  second             | "Category # hurricane"    | false
  last               | "bus #"                   | false
  middle_after_label | "quakes: magnitude #"     | false
  after_article      | "the # bus"               | false
  after_late_hedge   | "quake over # in size"    | false
  after_two_hedges   | "roughly about # knocks"  | false
  apart_from_hedge   | "about magnitude # quake" | false
  apart_from_times   | "bus # running times"     | false
  before_longer_word | "bus # timetable"         | false
}

fn makes_sense_with_no_count(span: Str) -> Bool { not is_refused("knock {span}") }

test "a number that's plainly the count, or plainly in the name, is read" {
  expect reading("magnitude 8 earthquake: every year") == "magnitude 8 earthquake = 1/31557600"
  expect reading("magnitude 8 earthquake: once a year") == "magnitude 8 earthquake = 1/31557600"
  expect reading("searches: 99,000 every second") == "searches = 99000"
  expect reading("About 15 blinks every minute") == "blinks = 1/4"
  expect reading("97 leap days every 400 years") == "leap days = 97/12623040000"
  expect reading("a dozen eggs every week") == "eggs = 1/50400"
  expect reading("lightning strikes 100 times every second") == "lightning strikes = 100"
  expect reading("Earth spins once every 24 hours") == "Earth spins = 1/86400"
  expect reading("payday twice monthly") == "payday = 1/1314900"
}

expect reading("the cock crows Thrice each morning") == "the cock crows = 1/28800"
expect reading("sevnty beats every minute") == "sevnty beats = 1/60"
expect parse("bus twice hundred daily") fails RateError.unclear_count

test "a number that could be the count or part of the name is refused" {
  typed = each(
    "a magnitude 8 earthquake every year",
    "Category 5 hurricane every 3 years",
    "a category five hurricane each decade",
    "bus 9 hourly",
    "quakes: magnitude 8 every year",
    "Google handles 99,000 searches every second",
  )
  expect reading_or_advice(typed) == count_or_name_advice
}

test "a part of a unit doesn't make a name's number the count" {
  expect reading_or_advice("bus 9 every tenth of an hour") == count_or_name_advice
  expect reading("bus 9: every tenth of an hour") == "bus 9 = 1/360"
}

test "a span that needs a count takes it from anywhere" {
  expect reading("Google handles 99,000 searches a second") == "Google handles searches = 99000"
  expect reading("middle C 261.63 Hz") == "middle C = 26163/100"
  expect reading("a magnitude 8 earthquake a year") == "a magnitude earthquake = 1/3944700"
}

test "a number inside a name never changes the rate" (
  before: NameWords,
  after: NameWords,
  number: Small,
  length: Small,
  unit: Unit,
) {
  label = each("", "quakes: ")
  opening = "{label}{before.map(word => word.name).join(" ")} magnitude"
  ending = "quake {after.map(word => word.name).join(" ")}"
  for span in spans(length, unit).filter(span => makes_sense_with_no_count(span)) {
    meant = parse("quake {span}").per_second
    for (numeral, _) in numerals(number) {
      typed = "{opening} {numeral} {ending} {span}"
      expect is_refused(typed) or parse(typed).per_second == meant
    }
  }
}

test "where a number stands decides whether it's the count" (
  number: Small,
  length: Small,
  unit: Unit,
) {
  placing = each(Placing.all)
  for span in spans(length, unit) {
    once = parse("once {span}").per_second
    for (numeral, value) in numerals(number) {
      typed = "{placing.pattern.replace("#", numeral)} {span}"
      if placing.is_plainly_count or not makes_sense_with_no_count(span) {
        expect parse(typed).per_second == once.times(value)
      } else {
        expect reading_or_advice(typed) == count_or_name_advice
      }
    }
  }
}

test "a number in words, or of dozens, has the rate that it has in digits" (
  figure: Figure,
  zeros: Zeros,
  has_and: Bool,
) {
  number = figure * 10.pow(zeros)
  words = spelled(number, has_and)
  for place in number_places {
    for (said, meant) in [(copy words, number), ("{words} dozen", 12 * number)] {
      expect reading(place.replace("#", said)) == reading(place.replace("#", "{meant}"))
    }
  }
}

test "“dozen” multiplies the whole number before it" {
  expect reading("two hundred dozen eggs a day") == "eggs = 1/36"
  expect reading("a thousand dozen eggs a day") == "eggs = 5/36"
  expect reading("two thousand five hundred dozen eggs a day") == "eggs = 25/72"
  expect reading("7.8 billion dozen eggs a year") == "eggs = 13000000/4383"
  expect reading("half a dozen eggs a week") == reading("6 eggs a week")
  expect reading("a dozen dozen eggs a day") == reading("144 eggs a day")
  expect reading("two hundred dozen and three eggs a day") == reading("2,403 eggs a day")
}

test "numbers that only stand side by side aren't added" {
  expect reading("eggs: a thousand million a day") == reading("eggs: 1,000,000,000 a day")
  expect reading("eggs: 1 million 200 thousand a day") == reading("eggs: 1,200,000 a day")
  typed = each(
    "eggs: two dozen twice a day",
    "a hundred twice a day",
    "a billion million a day",
    "a thousand hundred a day",
    "a hundred and a dozen eggs a day",
    "two dozen and three dozen eggs a day",
  )
  expect reading_or_advice(typed) == RateError.unclear_count.advice
}

test "scales in a row are multiplied or refused" {
  scales: List<(Text, Int)> = [
    ("", 1), ("dozen", 12), ("hundred", 100), ("thousand", 1000), ("million", 1_000_000),
  ]
  (first, second, third) = (each(scales), each(scales), each(scales))
  said = "two {first.0} {second.0} {third.0}".words().list().join(each(" ", "-"))
  for place in number_places {
    typed = place.replace("#", said)
    digits = place.replace("#", "{2 * first.1 * second.1 * third.1}")
    expect is_refused(typed) or reading(typed) == reading(digits)
  }
}

test "“once”, “twice” and “thrice” are never part of a longer number" (
  figure: Figure,
  zeros: Zeros,
) {
  words = spelled(figure * 10.pow(zeros), true)
  for times in "once twice thrice".words() {
    for longer in "# @|# and @|@ #|@ and a half|@ million|a hundred @ thousand".split('|') {
      for joint in [" ", "-"] {
        said = longer.replace("#", words).replace("@", times).replace(" ", joint)
        for place in number_places { expect is_refused(place.replace("#", said)) }
      }
    }
  }
}
