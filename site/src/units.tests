expect parse_span(["day"]) == whole(24 * 60 * 60)
expect parse_span(["other", "week"]) == Unit.fortnight.seconds()
expect parse_span(["half", "an", "hour"]) == whole(1800)
expect parse_span(["20", "ms"]) == Fraction(1, 50)
expect parse_span(["second", "day"]) is none
expect parse_span(["3"]) is none
expect parse_span([]) is none

test "the units agree with each other" {
  expect parse_span(["1000", "ns"]) == Unit.microsecond.seconds()
  expect parse_span(["1000", "microseconds"]) == Unit.millisecond.seconds()
  expect parse_span(["60", "minutes"]) == Unit.hour.seconds()
  expect parse_span(["7", "days"]) == Unit.week.seconds()
  expect parse_span(["365.25", "days"]) == Unit.year.seconds()
  expect parse_span(["12", "months"]) == Unit.year.seconds()
  expect parse_span(["10", "years"]) == Unit.decade.seconds()
  expect parse_span(["10", "decades"]) == Unit.century.seconds()
  expect parse_span(["10", "centuries"]) == Unit.millennium.seconds()
}

test "each short form means its unit" {
  meanings: List<(Text, Unit)> = [
    ("ns", :nanosecond), ("us µs", :microsecond), ("ms", :millisecond), ("s sec secs", :second),
    ("min mins", :minute), ("h hr hrs", :hour), ("d night nights morning evening", :day),
    ("wk wks", :week), ("mo", :month), ("y yr yrs", :year),
  ]
  for (forms, unit) in meanings {
    for form in forms.words() { expect unit_called(form) == unit }
  }
}
