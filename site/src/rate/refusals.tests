// Which advice a phrase gets, and then counts that are read in part, second spans and ranges.

test "a phrase with another mistake too gets the advice for that one" {
  expect parse("magnitude 8 quake every 100 trillion years") fails RateError.out_of_range
  expect parse("3 magnitude 8 quakes every year") fails RateError.unclear_count
  expect parse("magnitude 8 quake every so often") fails RateError.no_span
}

test "a phrase with two mistakes gets one piece of advice" {
  expect reading_or_advice("a few flashes every fraction of a second") == unclear_span_advice
  expect reading_or_advice("a few eggs mHz").starts_with("End with a span of time")
  expect reading_or_advice("10 k steps every 100 trillion years").starts_with("That's off the dial")
  expect reading_or_advice("between a hundred and a thousand every day") == count_or_name_advice
}

test "a count that could be misread is refused" {
  typed = each(
    "0 meals a day",
    "no meals every day",
    "-2 meals every day",
    "2 or 3 meals a day",
    "a few meals every day",
    "a couple of times a week",
    "2 millions cells a second",
    "½ pill every day",
    "1,5 meals a day",
    "10k steps every day",
    "a 10 minute walk every day",
    "a 5 km run every day",
    "twice a day every week",
    "two and a half hours",
  )
  expect parse(typed) fails RateError.unclear_count
}

test "a unit of time can't follow the count, but may be in “name: ”" {
  expect reading_or_advice("365 days a year").starts_with("Give one count above zero")
  expect reading("days: 365 a year") == "days = 73/6311520"
}

test "a count is refused if only some of it can be read" {
  typed = each(
    "a meal and a half per day",
    "two thirds of a pizza a day",
    "a third of a million births a year",
    "2 ⅓ pills a day",
    "10 k steps a day",
    "5 bn searches a day",
    "2 quintillion bytes a day",
    "3 kilo hertz",
  )
  expect reading_or_advice(typed) == RateError.unclear_count.advice
}

test "a count with a part in it is read whole or refused" (top: Small, bottom: Small, unit: Unit) {
  for (part, value) in parts(top, bottom).filter(((_, value)) => value.is_below(whole(1))) {
    expect is_read_as_or_refused("{part} of a pizza", value, unit)
    expect is_read_as_or_refused("{part} of a million births", value.times(whole(1_000_000)), unit)
    expect is_read_as_or_refused("a meal and {part}", value.plus(whole(1)), unit)
    expect is_read_as_or_refused("pills: two and {part}", value.plus(whole(2)), unit)
  }
}

test "a count with a scale or a sign in it is read whole or refused" (count: Small, unit: Unit) {
  scales: List<(Text, Int)> = [
    ("K", 3), ("lakh", 5), ("million", 6), ("crore", 7), ("bn", 9), ("tn", 12), ("quadrillion", 15),
    ("quintillion", 18), ("sextillion", 21),
  ]
  for (scale, zeros) in scales {
    meant = whole(count).times(power_of_ten(zeros))
    expect is_read_as_or_refused("{count} {scale} steps", meant, unit)
  }

  for at, sign in "½ ⅓ ¼ ⅕ ⅙ ⅐ ⅛ ⅑ ⅒".words().list() {
    expect is_read_as_or_refused("{sign} pill", Fraction(1, at + 2), unit)
    expect is_read_as_or_refused(
      "{count} {sign} pills",
      Fraction(1, at + 2).plus(whole(count)),
      unit,
    )
  }

  expect is_read_as_or_refused("３ meals", whole(3), unit)
}

test "a word that could be part of a count may still be in the name" {
  expect reading("four quarters a year") == "quarters = 1/7889400"
  expect reading("the Fourth of July every year") == "the Fourth of July = 1/31557600"
  expect reading("a third party audit every year") == "third party audit = 1/31557600"
  expect reading("a quarter of a pizza a day") == "of a pizza = 1/345600"
  expect reading("half-and-half twice a day") == "half-and-half = 1/43200"
  expect reading("vitamin K daily") == "vitamin K = 1/86400"
  expect reading("one mega quake a century") == "mega quake = 1/3155760000"
  expect reading("a CO₂ reading every hour") == "CO₂ reading = 1/3600"
}

test "a phrase with two spans is refused" {
  typed = each(
    "two pills a day for a week",
    "a pill every hour for a day",
    "70 bpm for a year",
    "3 beats/min for a day",
    "70 beats a minute, all night, every day",
  )
  expect reading_or_advice(typed) == RateError.unclear_count.advice
}

test "a second span never takes the place of the first" (length: Small, first: Unit, last: Unit) {
  counted = each("a knock", "three knocks", "knocks: twice")
  for span in spans(length, first) {
    for link in [" ", ", ", " for ", " over ", " during ", " throughout ", ", all night, "] {
      for ending in ["a {last.name}", "every {last.name}", "daily"] {
        expect is_refused("{counted} {span}{link}{ending}")
      }
    }
  }
}

test "words that could be a span may still be in the name" {
  expect reading("a night bus every hour") == "night bus = 1/3600"
  expect reading("we take a day trip every month") == "we take a day trip = 1/2629800"
  expect reading("3 daily papers a week") == "daily papers = 1/201600"
  expect reading("a walk in the morning, twice a week") == "a walk in the morning = 1/302400"
}

test "a range in words isn't read as one number" {
  typed = each(
    "meteors: between a hundred and a thousand a day",
    "Between about two hundred and three thousand a day",
    "an eruption once in between a hundred and a thousand years",
    "trains between towns a hundred and ten a day",
  )
  expect reading_or_advice(typed) == RateError.unclear_count.advice
}

test "any range after “between” is refused, as it is in digits" (
  low: Figure,
  high: Figure,
  zeros: (Zeros, Zeros),
) {
  (from, to) = (low * 10.pow(zeros.0), high * 10.pow(zeros.1))
  words = "{spelled(from, false)} and {spelled(to, false)}"
  for between in "between|Between about|BETWEEN,|(between|in-between|between, say,".split('|') {
    for range in ["{from} and {to}", copy words, "{words} thousand".replace(" ", "-")] {
      for place in ["@ # a day", "meteors: @ # times every day", "one eruption @ every # years"] {
        expect is_refused(place.replace("@", between).replace("#", range))
      }
    }
  }
}

test "“between” and “and” do no harm apart, or in the other order, or in “name: ”" {
  expect reading("eggs: two hundred and three thousand a day") == reading("203,000 eggs a day")
  expect reading("snacks between meals twice a day") == "snacks between meals = 1/43200"
  expect reading("trains between London and Paris: a hundred and ten a day")
    == "trains between London and Paris = 11/8640"
  expect reading("trains between London and Paris twice a day")
    == "trains between London and Paris = 1/43200"
  expect reading("a hundred and ten trains between London and Paris a day")
    == "trains between London and Paris = 11/8640"
}
