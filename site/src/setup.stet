// What's set on the page or saved in a step, and its form in a link.
import json { Json }
import ./fraction { Fraction }
import ./mortar { Mortar, VoiceId, most_voices }
import ./rate

// Anyone can write a link, and arithmetic on an endless fraction would hang the page.
const longest_speed = 1000

pub data Setup { mortar: Mortar, speed: Fraction }

// A voice is named by its place in `rates`, which becomes its id when the link is opened.
data Link { rates: List<Text>, speed: Text, muted: List<VoiceId> = [], pair: List<VoiceId> = [] }
Link is Json

pub fn Setup.encode(self) -> Text {
  var link = Link { rates: [], speed: @speed.written() }
  pair = @mortar.pair()
  for place, voice in @mortar.voices {
    link.rates.push(voice.rate.phrase)
    if voice.is_muted() { link.muted.push(place) }
    if pair?.first.id == voice.id { link.pair.insert(0, place) }
    if pair?.second.id == voice.id { link.pair.push(place) }
  }

  json.encode(link)
}

// Returns none unless all of the link can be read.
pub fn decode(text: Str) -> Setup? {
  link = try json.try_decode<Link>(text)
  if link.rates.size > most_voices or link.speed.size > longest_speed { return none }
  var filled = Mortar()
  for phrase in link.rates {
    filled.add(rate.parse(phrase) catch _ { return none })
  }

  if link.pair is [first, second] { filled.choose_pair(first, second) }
  for id in link.muted { filled.set_muted(id, true) }
  Setup { mortar: filled, speed: try fraction.parse(link.speed) }
}
