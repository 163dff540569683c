// What's written beside a voice, in the mortar and in the ratio. `is_projected` means that it's on
// a slide, as it does in the views.
import ../mortar { Heard }
import ../wording

// On the page, a fan of more than six pestles leaves less room for each name.
pub fn name_in_mortar(name: Str, voice_count: Int, is_projected: Bool) -> Text {
  if is_projected { return projected_name(name) }
  shortened(name, if voice_count > 6 { 11 } else { 15 })
}

// On the page, a name in the ratio can run on to more lines.
pub fn name_in_ratio(name: Str, is_projected: Bool) -> Text {
  if is_projected { projected_name(name) } else { name }
}

// A slide has no cards, so there a label also says how often its voice is heard.
pub fn band(heard: Heard, is_projected: Bool) -> Text {
  if not (is_projected and heard.is_sounding()) { return heard.label() }
  "{heard.label()} · {wording.how_often(heard.hertz)}"
}

// An audience sees the whole of a name of up to 16 letters, not counting its spaces, or of up to 17
// characters in all.
fn projected_name(name: Str) -> Text {
  if name.replace(" ", "").char_count() <= 16 { name } else { shortened(name, 17) }
}

// A name is measured in characters, so that a short one is whole in any alphabet. A longer one is
// cut by bytes, which stand in for width: emoji and Chinese characters are wide, and take three or
// four each. The cost is that Cyrillic and Greek, at two each, are cut shorter than they need be.
fn shortened(name: Str, longest: Int) -> Text {
  if name.char_count() <= longest { return name }
  "{name.first_bytes(longest - 1).trim()}…"
}
