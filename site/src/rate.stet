// Turns a phrase such as "seventy heartbeats a minute" into a name and an exact rate.
import ./characters { as_read, with_plain_spaces, without_last_comma }
import ./fraction { Fraction, power_of_ten, whole }
import ./numbers
import ./units { Unit }

part rate/span

pub const longest_phrase = 100

// A count still opens its phrase after one of these, and they're no part of the name there.
const hedges: List<Text> = [
  "about", "around", "roughly", "approximately", "nearly", "almost", "over",
]

pub data Rate { phrase: Text, name: Text, per_second: Fraction }

pub table RateError | advice: Str {
  too_long          | "That's too long. Keep it to 100 characters."
  no_span           | "End with a span of time, as in “a minute” or “every 3 weeks”."
  unclear_span      | "That span can't be read. Write it like “a frame every 1/25 of a second”."
  no_count          | "Say how many, as in “two meals a day”."
  unclear_count     | "Give one count above zero. If the name has a number in it, write “5 km run: twice a week”."
  count_or_name     | "Is that number the count, or part of the name? Write “magnitude 8 earthquake: once a year” or “searches: 99,000 every second”."
  out_of_range      | "That's off the dial, which goes from once in 3 trillion years to 10²⁰ times a second."
}

// The words from `start` up to `end` make the number `value`.
type Count { start: Int, end: Int, value: Fraction }

pub fn parse(typed: Str) -> Rate {
  phrase = typed.trim()
  if phrase.char_count() > longest_phrase { fail RateError.too_long }
  (label, body) = match phrase.cut_text(": ") {
    (name, some(rest)) => (name, rest)
    else => ("", phrase)
  }

  written = split_words(body)
  var words = written.map(word => as_read(word))

  span = find_span(words) else fail RateError.no_span
  if span.start > 0 {
    words[span.start - 1] = without_last_comma(words[span.start - 1])
  }

  if words is [.., "of", "a" | "an", _] and is_mid_span(span, words) { fail RateError.unclear_span }

  // Without its capitals, a millihertz would be taken for a megahertz.
  if written.has("mHz") { fail RateError.no_span }
  count = find_count(words[..span.start], span.needs_count)
  per_second = count.value.over(span.seconds)
  if per_second.is_below(power_of_ten(-20)) or power_of_ten(20).is_below(per_second) {
    fail RateError.out_of_range
  }

  // These checks come last, so that a phrase with another mistake gets the advice for that one.
  if not span.needs_count and could_be_in_name(count, words) { fail RateError.count_or_name }
  if has_lost_its_front(words[..span.start], words[span.start..]) { fail RateError.unclear_span }

  if spills_into_name(count, words, span.start) or has_earlier_span(words[..span.start]) {
    fail RateError.unclear_count
  }

  if could_be_range(words[..count.start], words[count.start..count.end])
      or could_be_range(words[..span.start], words[span.start..]) {
    fail RateError.unclear_count
  }

  name = if label.is_blank() { name_around(count, written[..span.start]) } else { "{label.trim()}" }

  // With no other words, a rate is named by its phrase, from the count on.
  Rate {
    phrase,
    name: if name.is_empty() { text_after(written[..count.start], phrase) } else { name },
    per_second,
  }
}

// Returns the seconds in a span such as "3 weeks".
pub fn parse_span(typed: Str) -> Fraction? {
  if typed.char_count() > longest_phrase { return none }
  units.parse_span(split_words(as_read(typed.trim())))
}

// The unit may be joined to what comes before it, as in "70/min" and "440Hz".
fn split_words(text: Str) -> List<Text> {
  spaced = with_plain_spaces(text)
  var words = (spaced.strip_suffix(".") else spaced).words().list().map(word => "{word}")
  last = words.pop() else return words
  (counted, unit) = last.cut_last('/')
  first_letter = last.bytes.find_where(c => c is not '0'..='9' | '.' | ',' | '/') else 0
  if unit is some(name) and units.unit_called(name.lower_ascii()) is not none {
    words += ["{counted}", "per", "{name}"]
  } else {
    words += ["{last[..first_letter]}", "{last[first_letter..]}"]
  }

  words.filter(word => not word.is_empty())
}

// "A" and "/" open spans, but also stand inside them, as in "every fraction of a second", "every
// half a tenth of a second" and "every 1 / 24 of a second". What follows is then just a span's end.
fn is_mid_span(span: Span, words: [Text]) -> Bool {
  if span.opener?.can_be_in_number != true { return false }
  at = span.start
  match words[..at] {
    [.., "of" | "and"] => true
    [.., last] if opener_called(last)?.needs_count == false => true
    [.., last] if numbers.says_times(last) => false
    else => {
      before_number = words[..at].find_last_where(
        word => not numbers.looks_numeric(word) and word is not "a" | "an" | "and"
      ) else return false
      before_number < at - 1 and is_plain_opener(words[before_number])
    }
  }
}

// Whether a span began in the words before it, as in "every 3/4 an hour" and "half hourly".
fn has_lost_its_front(before: [Text], span: [Text]) -> Bool {
  if span is [ending] and ending.ends_with("ly") {
    return before is [.., "half" | "quarter" | "semi" | "bi"] and before is not [.., "a" | "one", _]
  }

  if span is not ["a" | "an", ..] | ["/", _, _, ..] { return false }
  opener = before.find_last_where(word => is_plain_opener(word)) else return false
  front = before[opener + 1..].filter(word => not hedges.has(word))
  if front.is_empty() or (front is [word] and numbers.says_times(word)) { return false }

  // "In" may belong to a verb, as in "we breathe in 15 a minute".
  is_count = numbers.parse(front) is some(number) and not number.is_below(whole(1))
  if before[opener] == "in" and span[0] != "/" and is_count { return false }
  front.all(
    word => numbers.looks_numeric(word) or numbers.names_part(word) or word is "a" | "an" | "of"
  )
}

fn find_count(words: [Text], is_needed: Bool) -> Count {
  // These are what's left of "twice a day every week" and "two and a half hours".
  if find_span(words) is not none or words is [.., "and"] { fail RateError.unclear_count }
  first = words.find_where(word => numbers.looks_numeric(word)) else {
    if words is ["a" | "an", ..] { return Count { start: 0, end: 1, value: whole(1) } }
    if is_needed { fail RateError.no_count }
    return Count { start: 0, end: 0, value: whole(1) }
  }

  end = (words.find_last_where(word => numbers.looks_numeric(word)) else first) + 1

  // The number in "a 10 minute walk" is a length of time, and not a count.
  if words.get(end) is some(next) and units.unit_called(next) is not none {
    fail RateError.unclear_count
  }

  start = if words[..first] is [.., "a" | "an"] { first - 1 } else { first }
  Count { start, end, value: numbers.parse(words[start..end]) else fail RateError.unclear_count }
}

// Nothing tells "magnitude 8 earthquake" from "Google handles 99,000 searches", so a number is only
// sure to be the count if it comes first or says how many times.
fn could_be_in_name(count: Count, words: [Text]) -> Bool {
  bare = words.map(word => word.replace(",", ""))
  comes_first = count.start == 0 or (count.start == 1 and hedges.has(bare[0]))
  says_times = (bare[count.start..count.end] is [word] and numbers.says_times(word))
    or bare[count.end..] is ["time" | "times", ..]
  not (comes_first or says_times)
}

// Whether the name has some of the count in it, as in "a meal and a half", "10 k steps" or "two
// thirds of a pizza".
fn spills_into_name(count: Count, words: [Text], span_start: Int) -> Bool {
  if words[..count.start] is [.., "and"] and count.value.is_below(whole(1)) { return true }
  has_scale = words[count.end..] is ["k", ..] | ["kilo" | "mega" | "giga" | "milli", "hz" | "hertz"]
  if has_scale and words[..count.end].any(word => numbers.looks_numeric(word)) { return true }
  for at in 0..span_start {
    is_in_name = not (count.start <= at < count.end)
    if is_in_name and numbers.ends_with_part(words[..at + 1], words[at + 1..span_start]) {
      return true
    }
  }

  false
}

// Whether the words before a span have one of their own, as in "two pills a day for a week". "A day
// trip" and "daily papers" are names.
fn has_earlier_span(words: [Text]) -> Bool {
  for end in 1..words.size {
    earlier = split_words(without_last_comma(words[..end].join(" ")))
    span = find_span(earlier) else continue
    if span.opener?.can_be_in_name == false { return true }
    if span.needs_count {
      if span.start == 0 { continue }
      if earlier[..span.start].any(word => numbers.looks_numeric(word)) { return true }
    }

    if words[end - 1].ends_with(",") or words[end] is "for" | "over" | "during" | "throughout" {
      return true
    }
  }

  false
}

// Words can't always tell "between two hundred and three thousand" from 203,000, so any "between"
// before a number with "and" in it counts.
fn could_be_range(before: [Text], number: [Text]) -> Bool {
  mentions(before, "between") and mentions(number, "and")
}

// Marks and hyphens don't hide a word, as in "(between" and "hundred-and-ten".
fn mentions(words: [Text], wanted: Str) -> Bool {
  letters = words.join(" ").bytes.map(c => if c is 'a'..='z' { c } else { ' ' })
  letters.words().list().has(wanted.bytes)
}

fn name_around(count: Count, words: [Text]) -> Text {
  rest = words[count.end..]
  has_times = rest.first()?.lower_ascii() is some("time" | "times")
  var front = words[..count.start]
  while front is [.., last] and hedges.has(without_last_comma(last.lower_ascii())) {
    front = front[..front.size - 1]
  }

  name = "{front.join(" ")} {rest[if has_times { 1 } else { 0 }..].join(" ")}"
  without_last_comma(name.trim())
}

fn text_after(opening: [Text], phrase: Str) -> Text {
  var rest = phrase
  for word in opening {
    rest = rest.cut_text(word).1 else panic("the word came from the phrase")
  }

  rest.trim()
}
