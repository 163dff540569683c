// Reads numbers as people write them, such as "seventy-two", "2.5 million" or "33 1/3".
import ./characters { with_dashes_as_hyphens, without_commas, without_marks }
import ./fraction { Fraction, whole }

const up_to_nineteen: List<Text> = [
  "one", "two", "three", "four", "five", "six", "seven", "eight", "nine", "ten", "eleven", "twelve",
  "thirteen", "fourteen", "fifteen", "sixteen", "seventeen", "eighteen", "nineteen",
]

const tens: List<Text> = [
  "twenty", "thirty", "forty", "fifty", "sixty", "seventy", "eighty", "ninety",
]

// If these were taken as part of a name, "a few meals every day" would be read as one a day.
const unusable_counts: List<Text> = [
  "zero", "no", "minus", "negative", "few", "several", "couple", "many", "some", "dozens",
  "hundreds", "thousands", "millions", "billions", "trillions", "quadrillion", "quintillion",
  "sextillion", "bn", "tn", "lakh", "crore",
]

// The largest comes first, since a number is split at the largest that it has.
table RoundNumber | size: Int {
  trillion        | 1_000_000_000_000
  billion         | 1_000_000_000
  million         | 1_000_000
  thousand        | 1000
  hundred         | 100
  dozen           | 12
}

table Times | count: Int {
  once      | 1
  twice     | 2
  thrice    | 3
}

table Denominator | plural: Str   | size: Int {
  half            | "halves"      | 2
  third           | "thirds"      | 3
  quarter         | "quarters"    | 4
  fourth          | "fourths"     | 4
  fifth           | "fifths"      | 5
  sixth           | "sixths"      | 6
  seventh         | "sevenths"    | 7
  eighth          | "eighths"     | 8
  ninth           | "ninths"      | 9
  tenth           | "tenths"      | 10
  hundredth       | "hundredths"  | 100
  thousandth      | "thousandths" | 1000
  millionth       | "millionths"  | 1_000_000
  billionth       | "billionths"  | 1_000_000_000
}

// Returns the number that these lowercase words make, if all of them are part of it.
pub fn parse(words: [Text]) -> Fraction? {
  parts = split_at_hyphens(words)
  if parts.size > 1 and parts.any(part => says_times(part)) { return none }
  parse_parts(parts)
}

// Reads what stands before "of a second", such as "3/4", "a tenth" or "three quarters". Longer
// forms aren't guessed at, since "two hundred thousandths" has two readings.
pub fn parse_share(words: [Text]) -> Fraction? {
  parts = split_at_hyphens(words)
  if not parts.any(part => has_letter(part)) { return parse_in_digits(parts) }
  match parts {
    [name] | ["a" | "an" | "one", name] => Fraction(1, (try Denominator.from_name(name)).size)
    [count, plural] if up_to_nineteen[1..9].has(count) => {
      denominator = try Denominator.all.first_where(it => it.plural == plural)
      (try parse_word(count)).over(whole(denominator.size))
    }
    else => none
  }
}

// Whether a word was meant as a number, even one that can't be read, such as "-3", "1,5", "(twice)"
// or "two-three".
pub fn looks_numeric(word: Str) -> Bool {
  bare = without_marks(with_dashes_as_hyphens(word))
  for piece in bare.split(':') {
    ends = piece.split('-').list()
    if is_number_like(piece) or ends.all(end => is_number_like(end)) { return true }

    // "A-billion-million" was meant as a number, but "half-and-half" is a name.
    if ends.any(end => is_round_number(end) or says_times(end))
        and ends.all(end => is_number_like(end) or end is "a" | "an" | "and" | "of") {
      return true
    }
  }

  false
}

fn is_round_number(word: Str) -> Bool { RoundNumber.from_name(word) is not none }

pub fn says_times(word: Str) -> Bool { Times.from_name(word) is not none }

fn is_number_like(word: Str) -> Bool {
  if word is "a" | "an" { return false }
  if unusable_counts.has(word) { return true }
  starts_with_digit = word.chars.first() is some('0'..='9' | '０'..='９' | '¼'..='¾' | '⅐'..='⅞')
  starts_with_digit
    or parse([word]) is not none
    or (not has_letter(word) and word.bytes.any(c => c.is_digit()))
}

// Whether a word is one such as "third", "tenths" or "three-quarters".
pub fn names_part(word: Str) -> Bool {
  word == "fraction"
    or denominator_called(with_dashes_as_hyphens(word).cut_last('-').1 else word) is not none
}

// Whether these words end with a part such as "two thirds", going by those that follow. "Four
// quarters", "a third party" and "the Fourth of July" aren't parts.
pub fn ends_with_part(words: [Text], following: [Text]) -> Bool {
  pieces = split_at_hyphens(words.map(word => with_dashes_as_hyphens(word)))
  name = pieces.last() else return false
  denominator = denominator_called(name) else return false
  if following is ["of", "a" | "an", ..] { return true }
  [.., above, _] = pieces else return false
  top = (if above == "and" { whole(1) } else { parse_small([above]) }) else return false
  if following is ["of", ..] { return true }
  top.is_below(whole(denominator.size)) and (name == denominator.plural or following.is_empty())
}

fn denominator_called(word: Str) -> Denominator? {
  Denominator.all.first_where(it => word == it.name or word == it.plural)
}

fn has_letter(word: Str) -> Bool { word.bytes.any(c => c is 'a'..='z') }

fn split_at_hyphens(words: [Text]) -> List<Text> {
  var parts = List<Text>()
  for word in words {
    for part in word.split('-') { parts.push(part) }
  }

  parts
}

// Each side of "1/44,100" has commas of its own.
fn parse_in_digits(parts: [Text]) -> Fraction? {
  if parts is [word] and word.split('/').list() is [top, bottom] {
    return (try parse_word(top)).over(try parse_word(bottom))
  }

  parse_small(parts)
}

fn parse_parts(parts: [Text]) -> Fraction? {
  // Though it's the smallest round number, a last "dozen" multiplies all that's before it.
  if parts.find_last_where(part => is_round_number(part)) is some(at) and parts[at] == "dozen" {
    if ends_in_a_sum(parts[..at]) { return none }
    return parse_multiple(parts[..at], whole(RoundNumber.dozen.size), parts[at + 1..])
  }

  for round in RoundNumber.all {
    if parts.find_where(part => part == round.name) is some(at) {
      return parse_multiple(parts[..at], whole(round.size), parts[at + 1..])
    }
  }

  parse_small(parts)
}

// Whether a "dozen" after these words may have been meant to add, as in "a hundred and a dozen" or
// "two dozen and three dozen".
fn ends_in_a_sum(parts: [Text]) -> Bool {
  parts is [.., "and", "a" | "an"]
    or (parts.has("dozen") and parts is [.., last] and not is_round_number(last))
}

// Reads "two" "hundred" "and five".
fn parse_multiple(leading: [Text], round: Fraction, trailing: [Text]) -> Fraction? {
  multiple = if leading.is_empty() { round } else { (try parse_parts(leading)).times(round) }
  if trailing.is_empty() { return multiple }

  // The last "a" of "a million a year" opens a span, and doesn't add one.
  if trailing is ["a" | "an"] { return none }

  // "A billion million" isn't a sum.
  if is_round_number(trailing[0]) { return none }
  rest = try parse_parts(if trailing[0] == "and" { trailing[1..] } else { trailing })

  // "A million and a half" has two readings, so the rest has to be whole.
  if rest.is_whole() and rest.is_below(round) { multiple.plus(rest) } else { none }
}

fn parse_small(parts: [Text]) -> Fraction? {
  match parts {
    ["a" | "an"] => whole(1)
    [word] if Times.from_name(word) is some(times) => whole(times.count)
    ["half"] | ["a" | "one", "half"] | ["half", "a" | "an"] => Fraction(1, 2)
    ["quarter"] | ["a" | "one", "quarter"] | ["quarter", "of", "a" | "an"] => Fraction(1, 4)
    [_, .., "and", "a", "half"] => (try parse_small(parts[..parts.size - 3])).plus(Fraction(1, 2))
    [word] => parse_word(word)
    [first, second] => parse_two(first, second)
    else => none
  }
}

// Reads "seventy" "two", or "33" "1/3".
fn parse_two(first: Text, second: Text) -> Fraction? {
  (large, small) = (try parse_word(first), try parse_word(second))
  is_spelled = tens.has(first) and up_to_nineteen[..9].has(second)
  is_mixed = large.is_whole() and second.has('/') and small.is_below(whole(1))
  if is_spelled or is_mixed { large.plus(small) } else { none }
}

fn parse_word(word: Text) -> Fraction? {
  if up_to_nineteen.find(word) is some(at) { return whole(at + 1) }
  if tens.find(word) is some(at) { return whole(20 + 10 * at) }
  if word.has(',') and not is_grouped_in_thousands(word) { return none }
  fraction.parse(without_commas(word))
}

// A comma may be someone's decimal point, so "1,5" is refused and not read as 15.
fn is_grouped_in_thousands(word: Str) -> Bool {
  (digits, places) = word.cut('.')
  if (places else "").has(',') or digits.starts_with("0") { return false }
  groups = digits.split(',').list()
  1 <= groups[0].size <= 3 and groups[1..].all(group => group.size == 3)
}
