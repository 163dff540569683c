// Turns a phrase such as "seventy heartbeats a minute" into a name and an exact rate.
import ./characters { as_read, with_plain_spaces, without_commas, without_last_comma }
import ./fraction { Fraction, power_of_ten, whole }
import ./numbers
import ./units { Unit }

part rate/span, rate/count, rate/refusals

pub const longest_phrase = 100

// A count still opens its phrase after one of these, and they're no part of the name there.
const hedges: List<Text> = [
  "about", "around", "roughly", "approximately", "nearly", "almost", "over",
]

pub data Rate { phrase: Text, name: Text, per_second: Fraction }

pub table RateError | advice: Str {
  too_long          | "That's too long. Keep it to 100 characters."
  no_span           | "End with a span of time, as in “a minute” or “every 3 weeks”."
  unclear_span      | "That span can't be read. Write it like “a frame every 1/25 of a second”."
  no_count          | "Say how many, as in “two meals a day”."
  unclear_count     | "Give one count above zero. If the name has a number in it, write “5 km run: twice a week”."
  count_or_name     | "Is that number the count, or part of the name? Write “magnitude 8 earthquake: once a year” or “searches: 99,000 every second”."
  out_of_range      | "That's off the dial, which goes from once in 3 trillion years to 10²⁰ times a second."
}

// The words of a phrase after any "name: ", and where its count and its span stand among them. The
// name is made from them as they're `written`, and all else from `words`, which is how they're
// read.
type Phrase { written: List<Text>, words: List<Text>, count: Count, span: Span }

fn Phrase.before_count(self) -> [Text] { @words[..@count.start] }
fn Phrase.in_count(self) -> [Text] { @words[@count.start..@count.end] }
fn Phrase.after_count(self) -> [Text] { @words[@count.end..] }
fn Phrase.before_span(self) -> [Text] { @words[..@span.start] }
fn Phrase.in_span(self) -> [Text] { @words[@span.start..] }

pub fn parse(typed: Str) -> Rate {
  text = typed.trim()
  if text.char_count() > longest_phrase { fail RateError.too_long }
  (label, body) = match text.cut_text(": ") {
    (name, some(rest)) => (name, rest)
    else => ("", text)
  }

  phrase = find_count_and_span(body) else fail RateError.no_span
  per_second = phrase.checked_rate()
  Rate { phrase: text, name: phrase.name(label, text), per_second }
}

// Returns the seconds in a span such as "3 weeks".
pub fn parse_span(typed: Str) -> Fraction? {
  if typed.char_count() > longest_phrase { return none }
  units.parse_span(split_words(as_read(typed.trim())))
}

fn find_count_and_span(body: Str) -> Phrase? {
  written = split_words(body)
  var words = written.map(word => as_read(word))
  span = try find_span(words)

  // A comma before the span, as in "pills twice, daily", is no part of the count.
  if span.start > 0 {
    words[span.start - 1] = without_last_comma(words[span.start - 1])
  }

  count = find_count(words[..span.start])
  Phrase { written, words, count, span }
}

// The unit may be joined to what comes before it, as in "70/min" and "440Hz".
fn split_words(text: Str) -> List<Text> {
  spaced = with_plain_spaces(text)
  var words = (spaced.strip_suffix(".") else spaced).words().list().map(word => "{word}")
  last = words.pop() else return words
  (counted, unit) = last.cut_last('/')
  first_letter = last.bytes.find_where(c => c is not '0'..='9' | '.' | ',' | '/') else 0
  if unit is some(name) and units.unit_called(name.lower_ascii()) is not none {
    words += ["{counted}", "per", "{name}"]
  } else {
    words += ["{last[..first_letter]}", "{last[first_letter..]}"]
  }

  words.filter(word => not word.is_empty())
}

// A rate is named by its label, or else by the words around its count. With neither, it's named by
// its text, from the count on.
fn Phrase.name(self, label: Str, text: Str) -> Text {
  name = if label.is_blank() { @name_around_count() } else { "{label.trim()}" }
  if name.is_empty() { text_after(@written[..@count.start], text) } else { name }
}

fn Phrase.name_around_count(self) -> Text {
  var front = @written[..@count.start]
  while front is [.., last] and hedges.has(without_last_comma(last.lower_ascii())) {
    front = front[..front.size - 1]
  }

  rest = @written[@count.end..@span.start]
  has_times = rest.first()?.lower_ascii() is some("time" | "times")
  name = "{front.join(" ")} {rest[if has_times { 1 } else { 0 }..].join(" ")}"
  without_last_comma(name.trim())
}

fn text_after(opening: [Text], text: Str) -> Text {
  var rest = text
  for word in opening {
    rest = rest.cut_text(word).1 else panic("the word came from the text")
  }

  rest.trim()
}
