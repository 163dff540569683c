// What's set on the page or saved in a step, and its form in a link.
import json { Json }
import ./fraction { Fraction }
import ./mortar { Loudness, Mortar, Voice, VoiceId, most_voices, usual_loudness }
import ./rate

// Anyone can write a link, and arithmetic on an endless fraction would hang the page.
const longest_speed = 1000

pub data Setup { mortar: Mortar, speed: Fraction }

// A voice is named by its place in `rates`.
pub data Link {
  rates: List<Text>,
  speed: Text,
  muted: List<VoiceId> = [],
  pair: List<VoiceId> = [],
  // There's one for each rate. It's left out if they're all 100%, as it is in an older link.
  loudness: List<Loudness>? = none,
}

Link is Json

// Says that the link gives each of these voices, in order, just the loudness that it has.
spec fn Link.has_loudness_of(self, voices: [Voice]) -> Bool {
  @rates.size == voices.size
    and if @loudness is some(listed) {
      listed.size == voices.size
        and every place, voice in voices { voice.loudness == listed[place] }
    } else {
      every voice in voices { voice.loudness == 100 }
    }
}

pub fn Setup.encode(self) -> Text { json.encode(@link()) }

pub fn Setup.link(self) -> Link {
  claim result.has_loudness_of(@mortar.voices)
  claim (result.loudness is none) == every voice in @mortar.voices { voice.loudness == 100 }

  var link = Link { rates: [], speed: @speed.written() }
  pair = @mortar.pair()
  for place, voice in @mortar.voices {
    link.rates.push(voice.rate.phrase)
    if voice.is_muted() { link.muted.push(place) }
    if pair?.first.id == voice.id { link.pair.insert(0, place) }
    if pair?.second.id == voice.id { link.pair.push(place) }
  }

  if @mortar.voices.any(voice => voice.loudness != usual_loudness) {
    link.loudness = @mortar.voices.map(voice => voice.loudness)
  }

  link
}

// Returns none unless all of the link can be read. The colors are dealt out afresh.
pub fn decode(text: Str) -> Setup? {
  (try json.try_decode<Link>(text)).open(List<VoiceId>.filled_by(most_voices, place => place))
}

// The voice at each place gets the color at that place. Returns none if it has none of its own.
pub fn Link.open(self, colors: [VoiceId]) -> Setup? {
  claim if result is some(opened) { @has_loudness_of(opened.mortar.voices) }

  if @rates.size > most_voices or @speed.size > longest_speed { return none }
  settings = @loudness else List.filled(@rates.size, usual_loudness)
  if settings.size != @rates.size { return none }
  var mortar = Mortar()
  for place, phrase in @rates {
    found = rate.parse(phrase) catch _ { return none }
    id = try colors.get(place)
    if not mortar.add_in_color(id, found) { return none }
    mortar.set_loudness(id, settings[place])
  }

  if @pair is [first, second] {
    mortar.choose_pair(try colors.get(first), try colors.get(second))
  }

  for place in @muted { mortar.set_muted(try colors.get(place), true) }
  Setup { mortar, speed: try fraction.parse(@speed) }
}

// If a setup's link opens, each voice comes back at the loudness that it had.
pub proof fn link_keeps_loudness(given: Setup) {
  claim if decode(given.encode()) is some(opened) {
    opened.mortar.voices.size == given.mortar.voices.size
      and every place, was in given.mortar.voices {
        opened.mortar.voices[place].loudness == was.loudness
      }
  }
}
