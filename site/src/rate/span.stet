// Finds the span of time that a phrase ends with, such as "a minute", "every 3 weeks" or "Hz".
part of rate

// A word that opens a span. "Every day" needs no count, but "a day" does. "A" and "/" also stand
// inside numbers, as in "half a million" and "1 / 24". What looks like a span may be some of a
// name, as in "a day trip" and "a walk in the morning", but "per day" never is.
table Opener | word: Str | needs_count: Bool | can_be_in_number: Bool | can_be_in_name: Bool {
  every      | "every"   | false             | false                  | false
  each       | "each"    | false             | false                  | false
  per        | "per"     | true              | false                  | false
  within     | "in"      | true              | false                  | true
  a          | "a"       | true              | true                   | true
  an         | "an"      | true              | true                   | true
  slash      | "/"       | true              | true                   | true
}

// A word that's a whole span by itself, which is its unit over its divisor.
table SpanWord | divisor: Int | unit: Unit   | needs_count: Bool {
  hz           | 1            | :second      | true
  hertz        | 1            | :second      | true
  fps          | 1            | :second      | true
  khz          | 1            | :millisecond | true
  mhz          | 1            | :microsecond | true
  ghz          | 1            | :nanosecond  | true
  thz          | 1000         | :nanosecond  | true
  bpm          | 1            | :minute      | true
  rpm          | 1            | :minute      | true
  hourly       | 1            | :hour        | false
  daily        | 1            | :day         | false
  weekly       | 1            | :week        | false
  monthly      | 1            | :month       | false
  yearly       | 1            | :year        | false
  annually     | 1            | :year        | false
}

// The end of a phrase, from the word at `start`. A SpanWord has no opener.
type Span { start: Int, opener: Opener?, seconds: Fraction, needs_count: Bool }

fn opener_called(word: Str) -> Opener? { Opener.all.first_where(it => it.word == word) }

// Whether a word opens spans, and is never part of a number.
fn is_plain_opener(word: Str) -> Bool { opener_called(word)?.can_be_in_number == false }

// Takes the longest span, so that "every half an hour" isn't cut down to "an hour".
fn find_span(words: [Text]) -> Span? {
  if SpanWord.from_name(try words.last()) is some(last) {
    seconds = last.unit.seconds().over(whole(last.divisor))
    return Span { start: words.size - 1, opener: none, seconds, needs_count: last.needs_count }
  }

  for start, word in words {
    opener = opener_called(word) else continue
    if words[start..] is ["a", "half", "a" | "an", _] and is_half_counted(words[..start]) {
      continue
    }

    seconds = units.parse_span(words[start + 1..]) else continue
    return Span { start, opener, seconds, needs_count: opener.needs_count }
  }

  none
}

// After these words, "a half a day" is a count and a span, as in "two and a half a day". In "3
// pills a half a day" and "every one and a half a day", the half belongs to the span.
fn is_half_counted(before: [Text]) -> Bool {
  match before {
    [] => true
    [word] => hedges.has(word)
    [.., number, "and"] =>
      numbers.looks_numeric(number) and not before.any(word => is_plain_opener(word))
    else => false
  }
}
