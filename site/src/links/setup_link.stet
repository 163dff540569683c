// A setup's form in a link. The names of the fields are in links that people have kept.
import json { Json }
import ../fraction
import ../mortar { Loudness, Mortar, Voice, VoiceId, most_voices, usual_loudness }
import ../rate
import ../setup { Setup }

// Anyone can write a link, and arithmetic on an endless fraction would hang the page.
const longest_speed = 1000

// A voice is named by its place in `rates`.
pub data SetupForm {
  rates: List<Text>,
  speed: Text,
  muted: List<VoiceId> = [],
  pair: List<VoiceId> = [],
  // There's one for each rate. It's left out if they're all 100%.
  loudness: List<Loudness>? = none,
}

SetupForm is Json

// Says that the form gives each of these voices, in order, just the loudness that it has.
spec fn SetupForm.has_loudness_of(self, voices: [Voice]) -> Bool {
  @rates.size == voices.size
    and if @loudness is some(listed) {
      listed.size == voices.size
        and every place, voice in voices { voice.loudness == listed[place] }
    } else {
      every voice in voices { voice.loudness == 100 }
    }
}

pub fn SetupForm.of(given: Setup) -> SetupForm {
  claim result.has_loudness_of(given.mortar.voices)
  claim (result.loudness is none) == every voice in given.mortar.voices { voice.loudness == 100 }

  var form = SetupForm { rates: [], speed: given.speed.written() }
  pair = given.mortar.pair()
  for place, voice in given.mortar.voices {
    form.rates.push(voice.rate.phrase)
    if voice.is_muted() { form.muted.push(place) }
    if pair?.first.id == voice.id { form.pair.insert(0, place) }
    if pair?.second.id == voice.id { form.pair.push(place) }
  }

  if given.mortar.voices.any(voice => voice.loudness != usual_loudness) {
    form.loudness = given.mortar.voices.map(voice => voice.loudness)
  }

  form
}

// The voice at each place gets the color at that place. Returns none if it has none of its own.
pub fn SetupForm.to_setup(self, colors: [VoiceId]) -> Setup? {
  claim if result is some(opened) { @has_loudness_of(opened.mortar.voices) }

  if @rates.size > most_voices or @speed.size > longest_speed { return none }
  settings = @loudness else List.filled(@rates.size, usual_loudness)
  if settings.size != @rates.size { return none }
  var mortar = Mortar()
  for place, phrase in @rates {
    found = rate.parse(phrase) catch _ { return none }
    id = try colors.get(place)
    if not mortar.add_in_color(id, found) { return none }
    mortar.set_loudness(id, settings[place])
  }

  if @pair is [first, second] {
    mortar.choose_pair(try colors.get(first), try colors.get(second))
  }

  for place in @muted { mortar.set_muted(try colors.get(place), true) }
  Setup { mortar, speed: try fraction.parse(@speed) }
}

pub fn encode(given: Setup) -> Text { json.encode(SetupForm.of(given)) }

// Returns none unless all of the link can be read. The colors are dealt out afresh.
pub fn decode(text: Str) -> Setup? {
  form = try json.try_decode<SetupForm>(text)
  form.to_setup(List<VoiceId>.filled_by(most_voices, place => place))
}

// If a setup's link opens, each voice comes back at the loudness that it had.
pub proof fn link_keeps_loudness(given: Setup) {
  claim if decode(encode(given)) is some(opened) {
    opened.mortar.voices.size == given.mortar.voices.size
      and every place, was in given.mortar.voices {
        opened.mortar.voices[place].loudness == was.loudness
      }
  }
}
