// The reasons to refuse a phrase once its count and its span have been found.
part of rate

// Returns how many times a second the phrase says. One that has several mistakes gets the advice
// for the first of them here, so moving a line changes what people are told.
fn Phrase.checked_rate(self) -> Fraction {
  // The span or the count can't be read.
  if @span_is_end_of_a_longer_one() { fail RateError.unclear_span }
  if @says_millihertz() { fail RateError.no_span }
  if @leaves_some_of_a_span() or @counts_a_unit_of_time() { fail RateError.unclear_count }
  if @span.needs_count and @in_count().is_empty() { fail RateError.no_count }
  count = @count.value else fail RateError.unclear_count

  per_second = count.over(@span.seconds)
  if is_off_the_dial(per_second) { fail RateError.out_of_range }

  // There's a rate, but it may not be the one that was meant.
  if @count_could_be_in_name() { fail RateError.count_or_name }
  if @span_has_lost_its_front() { fail RateError.unclear_span }
  if @count_spills_into_name() or @has_earlier_span() or @could_have_a_range() {
    fail RateError.unclear_count
  }

  per_second
}

// "A" and "/" open spans, but also stand inside them, as in "every fraction of a second", "every
// half a tenth of a second" and "every 1 / 24 of a second". What follows is then just a span's end.
fn Phrase.span_is_end_of_a_longer_one(self) -> Bool {
  if @words is not [.., "of", "a" | "an", _] { return false }
  if @span.opener?.can_be_in_number != true { return false }
  before = @before_span()
  last = before.last() else return false
  if last is "of" | "and" or opener_called(last)?.needs_count == false { return true }
  if numbers.says_times(last) { return false }
  before_number = before.find_last_where(
    word => not numbers.looks_numeric(word) and word is not "a" | "an" | "and"
  ) else return false
  before_number < before.size - 1 and is_plain_opener(before[before_number])
}

// Without its capitals, a millihertz would be taken for a megahertz.
fn Phrase.says_millihertz(self) -> Bool { @written.has("mHz") }

// These are what's left of "twice a day every week" and "two and a half hours".
fn Phrase.leaves_some_of_a_span(self) -> Bool {
  find_span(@before_span()) is not none or @before_span() is [.., "and"]
}

// The number in "a 10 minute walk" is a length of time, and not a count. "A day trip" has no
// number.
fn Phrase.counts_a_unit_of_time(self) -> Bool {
  if @in_count() is [] | ["a" | "an"] { return false }
  @before_span().get(@count.end) is some(next) and units.unit_called(next) is not none
}

fn is_off_the_dial(per_second: Fraction) -> Bool {
  per_second.is_below(power_of_ten(-20)) or power_of_ten(20).is_below(per_second)
}

// Nothing tells "magnitude 8 earthquake" from "Google handles 99,000 searches". So if the span
// needs no count, a number is only sure to be one if it comes first or says how many times.
fn Phrase.count_could_be_in_name(self) -> Bool {
  if @span.needs_count { return false }
  comes_first = match @before_count() {
    [] => true
    [word] => hedges.has(without_commas(word))
    else => false
  }

  says_times = (@in_count() is [word] and numbers.says_times(without_commas(word)))
    or (@after_count() is [next, ..] and without_commas(next) is "time" | "times")
  not (comes_first or says_times)
}

// Whether the span began in the words before it, as in "every 3/4 an hour" and "half hourly".
fn Phrase.span_has_lost_its_front(self) -> Bool {
  before = @before_span()
  if @in_span() is [word] and word.ends_with("ly") {
    return before is [.., "half" | "quarter" | "semi" | "bi"] and before is not [.., "a" | "one", _]
  }

  // A "/" with just a unit after it can't be the middle of a number.
  if @span.opener?.can_be_in_number != true or @in_span() is ["/", _] { return false }
  opened_at = before.find_last_where(word => is_plain_opener(word)) else return false
  front = before[opened_at + 1..].filter(word => not hedges.has(word))
  if front.is_empty() or (front is [word] and numbers.says_times(word)) { return false }

  // "In" may belong to a verb, as in "we breathe in 15 a minute".
  is_count = numbers.parse(front) is some(number) and not number.is_below(whole(1))
  if before[opened_at] == "in" and @span.opener != :slash and is_count { return false }
  front.all(
    word => numbers.looks_numeric(word) or numbers.names_part(word) or word is "a" | "an" | "of"
  )
}

// Whether the name has some of the count in it, as in "a meal and a half", "10 k steps" or "two
// thirds of a pizza".
fn Phrase.count_spills_into_name(self) -> Bool {
  if @before_count() is [.., "and"] and @count.value?.is_below(whole(1)) == true { return true }
  has_prefix = @after_count() is ["k", ..] | ["kilo" | "mega" | "giga" | "milli", "hz" | "hertz"]
  if has_prefix and @in_count().any(word => numbers.looks_numeric(word)) { return true }
  words = @before_span()
  for at in 0..words.size {
    is_in_name = not (@count.start <= at < @count.end)
    if is_in_name and numbers.ends_with_part(words[..at + 1], words[at + 1..]) { return true }
  }

  false
}

// Whether the words before the span have one of their own, as in "two pills a day for a week". "A
// day trip" and "daily papers" are names.
fn Phrase.has_earlier_span(self) -> Bool {
  words = @before_span()
  for end in 1..words.size {
    front = split_words(without_last_comma(words[..end].join(" ")))
    earlier = find_span(front) else continue
    if earlier.opener?.can_be_in_name == false { return true }
    if earlier.needs_count {
      if earlier.start == 0 { continue }
      if front[..earlier.start].any(word => numbers.looks_numeric(word)) { return true }
    }

    if words[end - 1].ends_with(",") or words[end] is "for" | "over" | "during" | "throughout" {
      return true
    }
  }

  false
}

// Words can't always tell "between two hundred and three thousand" from 203,000, so any "between"
// before a number with "and" in it counts.
fn Phrase.could_have_a_range(self) -> Bool {
  (mentions(@before_count(), "between") and mentions(@in_count(), "and"))
    or (mentions(@before_span(), "between") and mentions(@in_span(), "and"))
}

// Marks and hyphens don't hide a word, as in "(between" and "hundred-and-ten".
fn mentions(words: [Text], wanted: Str) -> Bool {
  letters = words.join(" ").bytes.map(c => if c is 'a'..='z' { c } else { ' ' })
  letters.words().list().has(wanted.bytes)
}
