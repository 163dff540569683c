// Finds the count in the words before a span, such as "seventy" or "half a million".
part of rate

// The words from `start` up to `end`. The value is none if they don't make one number.
type Count { start: Int, end: Int, value: Fraction? }

// A count runs from the first word that looks like a number to the last, and takes in an "a" before
// that. With no such word it's one, as in "a bus every hour" and "rain daily".
fn find_count(words: [Text]) -> Count {
  first = words.find_where(word => numbers.looks_numeric(word)) else return Count {
    start: 0,
    end: if words is ["a" | "an", ..] { 1 } else { 0 },
    value: whole(1),
  }

  start = if words[..first] is [.., "a" | "an"] { first - 1 } else { first }
  end = (words.find_last_where(word => numbers.looks_numeric(word)) else first) + 1
  Count { start, end, value: numbers.parse(words[start..end]) }
}
