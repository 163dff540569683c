fn value_of(text: Str) -> Fraction? { parse(text.words().list().map(word => "{word}")) }

expect value_of("seventy") == whole(70)
expect value_of("seventy-two") == whole(72)
expect value_of("nineteen") == whole(19)
expect value_of("two hundred and five") == whole(205)
expect value_of("three hundred thousand twenty one") == whole(300_021)
expect value_of("a dozen") == whole(12)
expect value_of("half a million") == whole(500_000)
expect value_of("one and a half million") == whole(1_500_000)
expect value_of("2.5 billion") == whole(2_500_000_000)
expect value_of("33 1/3") == Fraction(100, 3)
expect value_of("12,345.5") == Fraction(24_691, 2)

test "every number word has its own value" {
  words = "one two three four five six seven eight nine ten eleven twelve thirteen fourteen fifteen sixteen seventeen eighteen nineteen twenty"
  for at, word in words.words().list() { expect value_of(word) == whole(at + 1) }
  for at, word in "twenty thirty forty fifty sixty seventy eighty ninety".words().list() {
    expect value_of("{word}-nine") == whole(29 + 10 * at)
  }

  for at, word in "thousand million billion trillion".words().list() {
    expect value_of("a {word}") == fraction.power_of_ten(3 + 3 * at)
  }
}

test "what could be read in two ways is refused" {
  text = each(
    "",
    "1,5",
    "0,500",
    "1,0000",
    "2-3",
    "2 3",
    "-3",
    "two seventy",
    "twenty twenty",
    "a million and a half",
    "hundred and",
  )
  expect value_of(text) is none
}

test "digits read back, with or without commas" (number: fraction.Positive) {
  expect value_of("{number}") == whole(number)
  expect value_of(number.with_commas()) == whole(number)
}

expect looks_numeric("-3") and looks_numeric("1e6") and looks_numeric("zero")
expect not looks_numeric("co2") and not looks_numeric("a")
