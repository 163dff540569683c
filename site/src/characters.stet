// The odd characters that a phrase can have, which mostly come with pasted text.

// A no-break or a thin space often follows a number. These part words as a plain space does.
const odd_spaces: List<Text> = ["\u{a0}", "\u{2009}", "\u{202f}"]

// These look just like "-", so they're read as it is.
const odd_hyphens: List<Text> = ["\u{2010}", "\u{2011}"]

// An en dash, an em dash or a minus sign may make a range or a sum. So words that are joined by one
// are noticed as a number, but are never read as one.
const dashes: List<Text> = ["–", "—", "−"]

// A number with one of these on it, as in "(twice)", is noticed too.
const marks: List<Text> = [
  "(", ")", "[", "]", "\"", "'", "“", "”", "‘", "’", "*", "~", "≈", "!", "?", ".", ";", ",",
]

pub fn with_plain_spaces(text: Str) -> Text { replace_all(text, odd_spaces, " ") }

// A word as it's read, where neither capitals nor the kind of hyphen make a difference.
pub fn as_read(word: Str) -> Text { replace_all(word.lower_ascii(), odd_hyphens, "-") }

pub fn with_dashes_as_hyphens(word: Str) -> Text { replace_all(word, dashes, "-") }

pub fn without_marks(word: Str) -> Text { replace_all(word, marks, "") }

pub fn without_commas(word: Str) -> Text { word.replace(",", "") }

pub fn without_last_comma(word: Str) -> Text { word.strip_suffix(",") else word }

fn replace_all(take text: Text, odd: [Text], plain: Str) -> Text {
  for character in odd {
    if text.contains(character) { text = text.replace(character, plain) }
  }

  text
}
