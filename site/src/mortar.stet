// The voices that share the mortar, and what each one becomes at a given speed. Each change has a
// spec function just above it that says what it does, which session.stet's claims use too.
import ./fraction { Fraction, is_product }
import ./hearing { Band }
import ./rate { Rate }

part mortar/pair, mortar/switch

// This many pestles fit in the mortar, each with a color of its own. The id picks the color.
pub const most_voices = 8
pub type VoiceId = Int where 0 <= it < most_voices

// The switch is "Mute the other voices". Muting that came in a link or from a talk's step, or is
// from before the switch was last turned on, counts as done by hand.
pub type Muting = unmuted | by_hand | by_switch

// How high a voice's wave stands beside the others', in percent.
pub type Loudness = Int where it is 50 | 100 | 200 | 400
pub const loudness_settings: List<Loudness> = [50, 100, 200, 400]
pub const usual_loudness: Loudness = 100

pub data Voice {
  key id: VoiceId,
  name: Text,
  rate: Rate,
  muting: Muting = :unmuted,
  loudness: Loudness = usual_loudness,
}

pub data Heard { voice: Voice, hertz: Fraction, band: Band }

pub fn Voice.is_muted(self) -> Bool { @muting != :unmuted }

pub fn Voice.heard_at(self, speed: Fraction) -> Heard {
  hertz = hearing.frequency(@rate.per_second, speed)
  Heard { voice: self, hertz, band: hearing.band_of(hertz) }
}

pub fn Heard.is_sounding(self) -> Bool { @band.is_audible() and not @voice.is_muted() }

pub fn Heard.label(self) -> Str {
  if @voice.is_muted() { "Muted" } else { @band.label }
}

// `chosen` has the ids of the pair.
pub type Mortar { pub readonly voices: List<Voice>, chosen: (VoiceId, VoiceId) = (0, 1) }
  claim @voices.size <= most_voices
  claim every later in 0..@voices.size {
    every earlier in 0..later { @voices[earlier].id != @voices[later].id }
  }
  claim every later in 0..@voices.size {
    every earlier in 0..later { @voices[earlier].name != @voices[later].name }
  }

pub fn Mortar.new() -> Mortar { Mortar { voices: [] } }

pub fn Mortar.is_full(self) -> Bool { @voices.size == most_voices }

pub spec fn Mortar.has(self, id: VoiceId) -> Bool {
  any voice in @voices { voice.id == id }
}

// A voice has its rate's name, with something after it only if another voice has that name.
spec fn Voice.is_named_for_its_rate(self, voices: [Voice]) -> Bool {
  is_taken = any other in voices { other.id != @id and other.name == @rate.name }
  if is_taken { @name.starts_with(@rate.name) } else { @name == @rate.name }
}

// A second "heartbeats" becomes "heartbeats 2", so that every label means one voice.
fn Mortar.free_name(self, wanted: Str, id: VoiceId) -> Text {
  var name = "{wanted}", copies = 1
  while @voices.any(voice => voice.id != id and voice.name == name) {
    copies += 1
    name = "{wanted} {copies}"
  }

  name
}

pub spec fn is_added(now: [Voice], before: [Voice], rate: Rate) -> Bool {
  if before.size == most_voices { return now == before }
  now.size == before.size + 1
    and now[..before.size] == before
    and now[before.size].rate == rate
    and not now[before.size].is_muted()
    and now[before.size].loudness == 100
    and now[before.size].is_named_for_its_rate(before)
}

// A full mortar is left as it is.
pub fn Mortar.add(edit self, rate: Rate) {
  claim is_added(@voices, old @voices, rate)
  claim if (old self).pair() is some(shown) { @pair() == shown }

  if @is_full() { return }
  @settle_pair()
  for id in 0..most_voices {
    if @voices.any(voice => voice.id == id) { continue }
    @voices.push(Voice { id, name: @free_name(rate.name, id), rate })
    return
  }

  // The loop can't end without a free id, since fewer than eight voices can't hold all eight.
  proof pigeonhole(range_list(0, most_voices), id => id, @voices.map(voice => Int(voice.id)))
}

// Adds a voice in the color that a link gives it. Returns false if that color is taken.
pub fn Mortar.add_in_color(edit self, id: VoiceId, rate: Rate) -> Bool {
  claim if result {
    is_added(@voices, old @voices, rate) and @voices[@voices.size - 1].id == id
  } else {
    self == old self and (@is_full() or @has(id))
  }

  if @is_full() or @voices.any(voice => voice.id == id) { return false }
  @voices.push(Voice { id, name: @free_name(rate.name, id), rate })
  true
}

pub spec fn is_rewritten(now: [Voice], before: [Voice], id: VoiceId, rate: Rate) -> Bool {
  now.size == before.size and every i, was in before {
    if was.id == id {
      now[i] == Voice { ..was, name: now[i].name, rate } and now[i].is_named_for_its_rate(before)
    } else {
      now[i] == was
    }
  }
}

pub fn Mortar.rewrite(edit self, id: VoiceId, rate: Rate) {
  claim is_rewritten(@voices, old @voices, id, rate) and @chosen == old @chosen

  at = @voices.find_where(voice => voice.id == id) else return
  @voices[at] = Voice { ..@voices[at], name: @free_name(rate.name, id), rate }
}

pub spec fn is_removed(now: [Voice], before: [Voice], id: VoiceId) -> Bool {
  now == before.filter(voice => voice.id != id)
}

pub fn Mortar.remove(edit self, id: VoiceId) {
  claim is_removed(@voices, old @voices, id)

  at = @voices.find_where(voice => voice.id == id) else return
  _ = @voices.remove(at)
  @settle_pair()
}

pub spec fn is_muting_set(now: [Voice], before: [Voice], id: VoiceId, is_muted: Bool) -> Bool {
  muting: Muting = if is_muted { :by_hand } else { :unmuted }
  now.size == before.size and every i, was in before {
    now[i] == if was.id == id { Voice { ..was, muting } } else { was }
  }
}

pub fn Mortar.set_muted(edit self, id: VoiceId, is_muted: Bool) {
  claim is_muting_set(@voices, old @voices, id, is_muted) and @chosen == old @chosen

  at = @voices.find_where(voice => voice.id == id) else return
  @voices[at].muting = if is_muted { :by_hand } else { :unmuted }
}

pub spec fn is_loudness_set(now: Mortar, before: Mortar, id: VoiceId, loudness: Loudness) -> Bool {
  now.chosen == before.chosen
    and now.voices.size == before.voices.size
    and every i, was in before.voices {
      now.voices[i] == if was.id == id { Voice { ..was, loudness } } else { was }
    }
}

pub fn Mortar.set_loudness(edit self, id: VoiceId, loudness: Loudness) {
  claim is_loudness_set(self, old self, id, loudness)

  at = @voices.find_where(voice => voice.id == id) else return
  @voices[at].loudness = loudness
}

// Every voice is multiplied by the same speed, so `hearing.speed_keeps_ratios` holds of any two.
pub fn Mortar.heard_at(self, speed: Fraction) -> List<Heard> {
  claim result.size == @voices.size
  claim every i, heard in result {
    heard.voice == @voices[i] and is_product(heard.hertz, @voices[i].rate.per_second, speed)
  }

  claim every heard in result {
    heard.hertz == hearing.frequency(heard.voice.rate.per_second, speed)
  }

  claim every heard in result { hearing.is_in(heard.hertz, heard.band) }

  @voices.map(voice => voice.heard_at(speed))
}

// The least speed at which any voice is heard. It's none if the mortar is empty.
pub fn Mortar.first_audible_speed(self) -> Fraction? {
  var fastest = (try @voices.first()).rate.per_second
  for voice in @voices { fastest = fastest.at_least(voice.rate.per_second) }
  hearing.slowest_beat().over(fastest)
}
