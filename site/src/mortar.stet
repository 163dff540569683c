// The voices that share the mortar, and what each one becomes at a given speed.
import ./fraction { Fraction, is_product }
import ./hearing { Band }
import ./rate { Rate }

// This many pestles fit in the bowl, each with a color of its own. The id picks the color.
pub const most_voices = 8
pub type VoiceId = Int where 0 <= it < most_voices

// The switch is "Mute the other voices". Muting that came in a link or from a talk's step, or is
// from before the switch was last turned on, counts as done by hand.
pub type Muting = unmuted | by_hand | by_switch

// How high a voice's wave stands beside the others', in percent.
pub type Loudness = Int where it is 50 | 100 | 200 | 400
pub const loudness_settings: List<Loudness> = [50, 100, 200, 400]
pub const usual_loudness: Loudness = 100

pub data Voice {
  key id: VoiceId,
  name: Text,
  rate: Rate,
  muting: Muting = :unmuted,
  loudness: Loudness = usual_loudness,
}

pub data Heard { voice: Voice, hertz: Fraction, band: Band }

pub fn Voice.is_muted(self) -> Bool { @muting != :unmuted }

pub fn Voice.heard_at(self, speed: Fraction) -> Heard {
  hertz = hearing.frequency(@rate.per_second, speed)
  Heard { voice: self, hertz, band: hearing.band_of(hertz) }
}

pub fn Heard.is_sounding(self) -> Bool { @band.is_audible() and not @voice.is_muted() }

pub fn Heard.label(self) -> Str {
  if @voice.is_muted() { "Muted" } else { @band.label }
}

// Two different voices, in the order that they were chosen.
pub data Pair { first: Voice, second: Voice }

fn Pair.has(self, id: VoiceId) -> Bool { @first.id == id or @second.id == id }

fn Pair.is_first_slower(self) -> Bool { @first.rate.per_second.is_below(@second.rate.per_second) }

pub fn Pair.slow(self) -> Voice {
  if @is_first_slower() { @first } else { @second }
}

pub fn Pair.fast(self) -> Voice {
  if @is_first_slower() { @second } else { @first }
}

pub fn Pair.ratio(self) -> Fraction {
  spec slow = @slow().rate.per_second
  spec fast = @fast().rate.per_second
  claim (@slow(), @fast()) == (@first, @second) or (@slow(), @fast()) == (@second, @first)
  claim result.equals(fast.n() * slow.d(), fast.d() * slow.n()) and result.n() >= result.d()

  @fast().rate.per_second.over(@slow().rate.per_second)
}

pub type Mortar { pub readonly voices: List<Voice>, chosen: (VoiceId, VoiceId) = (0, 1) }
  claim @voices.size <= most_voices
  claim every later in 0..@voices.size {
    every earlier in 0..later { @voices[earlier].id != @voices[later].id }
  }
  claim every later in 0..@voices.size {
    every earlier in 0..later { @voices[earlier].name != @voices[later].name }
  }

pub spec fn Mortar.has(self, id: VoiceId) -> Bool {
  any voice in @voices { voice.id == id }
}

// A voice has its rate's name, with something after it only if another voice has that name.
spec fn Voice.is_named_for_its_rate(self, voices: [Voice]) -> Bool {
  is_taken = any other in voices { other.id != @id and other.name == @rate.name }
  if is_taken { @name.starts_with(@rate.name) } else { @name == @rate.name }
}

// These say what each change does to the voices, both here and where the page makes it.
pub spec fn is_added(now: [Voice], before: [Voice], rate: Rate) -> Bool {
  if before.size == most_voices { return now == before }
  now.size == before.size + 1
    and now[..before.size] == before
    and now[before.size].rate == rate
    and not now[before.size].is_muted()
    and now[before.size].loudness == 100
    and now[before.size].is_named_for_its_rate(before)
}

pub spec fn is_rewritten(now: [Voice], before: [Voice], id: VoiceId, rate: Rate) -> Bool {
  now.size == before.size and every i, was in before {
    if was.id == id {
      now[i] == Voice { ..was, name: now[i].name, rate } and now[i].is_named_for_its_rate(before)
    } else {
      now[i] == was
    }
  }
}

pub spec fn is_removed(now: [Voice], before: [Voice], id: VoiceId) -> Bool {
  now == before.filter(voice => voice.id != id)
}

pub spec fn is_muting_set(now: [Voice], before: [Voice], id: VoiceId, is_muted: Bool) -> Bool {
  muting: Muting = if is_muted { :by_hand } else { :unmuted }
  now.size == before.size and every i, was in before {
    now[i] == if was.id == id { Voice { ..was, muting } } else { was }
  }
}

pub spec fn is_loudness_set(now: Mortar, before: Mortar, id: VoiceId, loudness: Loudness) -> Bool {
  now.chosen == before.chosen
    and now.voices.size == before.voices.size
    and every i, was in before.voices {
      now.voices[i] == if was.id == id { Voice { ..was, loudness } } else { was }
    }
}

spec fn differ_only_in_muting(now: [Voice], before: [Voice]) -> Bool {
  now.size == before.size
    and every i, was in before { now[i] == Voice { ..was, muting: now[i].muting } }
}

pub spec fn is_pair_chosen(now: Mortar, before: Mortar, first: VoiceId, second: VoiceId) -> Bool {
  differ_only_in_muting(now.voices, before.voices)
    and (before.is_pair_alone() or now.voices == before.voices)
    and (if before.is_pair_alone() and now.pair() is some(next) {
      is_all_muted_but(now.voices, before.voices, next)
    })
    and if first != second and before.has(first) and before.has(second) {
      now.pair() is some(shown) and shown.first.id == first and shown.second.id == second
    }
}

// The pair is unmuted, and the switch mutes each other voice that isn't muted already.
spec fn is_all_muted_but(now: [Voice], before: [Voice], pair: Pair) -> Bool {
  every i, was in before {
    muted = if was.is_muted() { was.muting } else { Muting.by_switch }
    now[i].muting == if pair.has(was.id) { :unmuted } else { muted }
  }
}

pub spec fn is_pair_set_alone(now: Mortar, before: Mortar, is_alone: Bool) -> Bool {
  differ_only_in_muting(now.voices, before.voices)
    and now.chosen == before.chosen
    and if before.pair() is some(kept) {
      if is_alone {
        is_switched_on(now.voices, before.voices, kept)
      } else {
        is_switched_off(now.voices, before.voices, kept)
      }
    }
}

// Just the pair is unmuted, and the switch answers for just the voices that it has now muted.
spec fn is_switched_on(now: [Voice], before: [Voice], pair: Pair) -> Bool {
  every i, was in before {
    now[i].is_muted() == not pair.has(was.id)
      and (now[i].muting == :by_switch) == (now[i].is_muted() and not was.is_muted())
  }
}

// The switch unmutes just the voices that it muted, or just the others if it muted none of them.
spec fn is_switched_off(now: [Voice], before: [Voice], pair: Pair) -> Bool {
  has_muted_another = any was in before { was.muting == :by_switch and not pair.has(was.id) }
  every i, was in before {
    is_unmuted = if has_muted_another { was.muting == :by_switch } else { not pair.has(was.id) }
    now[i].muting == if is_unmuted { :unmuted } else { was.muting }
  }
}

pub spec fn is_pair_unmuted(now: Mortar, before: Mortar) -> Bool {
  differ_only_in_muting(now.voices, before.voices)
    and now.chosen == before.chosen
    and if before.pair() is some(kept) {
      every i, was in before.voices {
        now.voices[i].muting == if kept.has(was.id) { :unmuted } else { was.muting }
      }
    }
}

// The same voices are muted, and none of them by the switch.
pub spec fn is_set_by_hand(now: Mortar, before: Mortar) -> Bool {
  differ_only_in_muting(now.voices, before.voices)
    and now.chosen == before.chosen
    and every i, was in before.voices {
      now.voices[i].muting == if was.is_muted() { :by_hand } else { :unmuted }
    }
}

pub fn Mortar.new() -> Mortar { Mortar { voices: [] } }

pub fn Mortar.is_full(self) -> Bool { @voices.size == most_voices }

// A full mortar is left as it is.
pub fn Mortar.add(edit self, rate: Rate) {
  claim is_added(@voices, old @voices, rate)
  claim if (old self).pair() is some(shown) { @pair() == shown }

  if @is_full() { return }
  @settle_pair()
  for id in 0..most_voices {
    if @voices.any(voice => voice.id == id) { continue }
    @voices.push(Voice { id, name: @free_name(rate.name, id), rate })
    return
  }

  // The loop can't end without a free id, since fewer than eight voices can't hold all eight.
  proof pigeonhole(range_list(0, most_voices), id => id, @voices.map(voice => Int(voice.id)))
}

// Adds a voice in the color that a link gives it. Returns false if that color is taken.
pub fn Mortar.add_in_color(edit self, id: VoiceId, rate: Rate) -> Bool {
  claim if result {
    is_added(@voices, old @voices, rate) and @voices[@voices.size - 1].id == id
  } else {
    self == old self and (@is_full() or @has(id))
  }

  if @is_full() or @voices.any(voice => voice.id == id) { return false }
  @voices.push(Voice { id, name: @free_name(rate.name, id), rate })
  true
}

pub fn Mortar.rewrite(edit self, id: VoiceId, rate: Rate) {
  claim is_rewritten(@voices, old @voices, id, rate) and @chosen == old @chosen

  at = @voices.find_where(voice => voice.id == id) else return
  @voices[at] = Voice { ..@voices[at], name: @free_name(rate.name, id), rate }
}

pub fn Mortar.remove(edit self, id: VoiceId) {
  claim is_removed(@voices, old @voices, id)

  at = @voices.find_where(voice => voice.id == id) else return
  _ = @voices.remove(at)
  @settle_pair()
}

// A stand-in becomes the chosen voice, or else the next voice to get the missing id would jump into
// the pair.
fn Mortar.settle_pair(edit self) {
  if @pair() is some(shown) { @chosen = (shown.first.id, shown.second.id) }
}

pub fn Mortar.set_muted(edit self, id: VoiceId, is_muted: Bool) {
  claim is_muting_set(@voices, old @voices, id, is_muted) and @chosen == old @chosen

  at = @voices.find_where(voice => voice.id == id) else return
  @voices[at].muting = if is_muted { :by_hand } else { :unmuted }
}

pub fn Mortar.set_loudness(edit self, id: VoiceId, loudness: Loudness) {
  claim is_loudness_set(self, old self, id, loudness)

  at = @voices.find_where(voice => voice.id == id) else return
  @voices[at].loudness = loudness
}

// The voices being compared. If a chosen one is missing, the earliest other voice stands in.
pub fn Mortar.pair(self) -> Pair? {
  claim (result is none) == (@voices.size < 2)
  claim if result is some(found) { found.first.id != found.second.id }
  claim if result is some(found) { @voices.has(found.first) and @voices.has(found.second) }

  if @voices.size < 2 { return none }
  first = @voices.first_where(it => it.id == @chosen.0)
    else try @voices.first_where(it => it.id != @chosen.1)
  second = @voices.first_where(it => it.id == @chosen.1 and it.id != first.id)
    else try @voices.first_where(it => it.id != first.id)
  Pair { first, second }
}

// Choosing one voice for both sides swaps them.
pub fn Mortar.choose_pair(edit self, first: VoiceId, second: VoiceId) {
  claim is_pair_chosen(self, old self, first, second)

  shown = @pair() else return
  was_alone = @is_pair_alone()
  @chosen = if first == second { (shown.second.id, shown.first.id) } else { (first, second) }
  @settle_pair()
  if was_alone and @pair() is some(next) {
    @mute_all_but(next)
    prove @pair()?.first.id == next.first.id and @pair()?.second.id == next.second.id
  }
}

// Whether there are voices outside the pair, and all of them are muted.
pub fn Mortar.is_pair_alone(self) -> Bool {
  shown = @pair() else return false
  @voices.size > 2 and @voices.all(voice => shown.has(voice.id) or voice.is_muted())
}

pub fn Mortar.set_pair_alone(edit self, is_alone: Bool) {
  claim is_pair_set_alone(self, old self, is_alone)

  shown = @pair() else return
  if is_alone {
    // What the switch muted on an earlier turn is no longer its to take back.
    @count_muting_as_by_hand()
    @mute_all_but(shown)
  } else if @voices.any(voice => voice.muting == :by_switch and not shown.has(voice.id)) {
    for edit voice in @voices {
      if voice.muting == :by_switch { voice.muting = :unmuted }
    }
  } else {
    // With nothing of its own to take back, the switch would stick.
    for edit voice in @voices {
      if not shown.has(voice.id) { voice.muting = :unmuted }
    }
  }
}

pub fn Mortar.count_muting_as_by_hand(edit self) {
  claim is_set_by_hand(self, old self)

  for edit voice in @voices {
    if voice.is_muted() { voice.muting = :by_hand }
  }
}

fn Mortar.mute_all_but(edit self, pair: Pair) {
  claim differ_only_in_muting(@voices, old @voices) and @chosen == old @chosen
  claim is_all_muted_but(@voices, old @voices, pair)

  for edit voice in @voices {
    if pair.has(voice.id) {
      voice.muting = :unmuted
    } else if not voice.is_muted() {
      voice.muting = :by_switch
    }
  }
}

spec fn switched(mortar: Mortar, is_on: Bool) -> Mortar {
  var after = mortar
  after.set_pair_alone(is_on)
  after
}

// Turning the switch on and then off leaves each voice outside the pair muted or not, as it was.
pub proof fn switch_puts_muting_back(before: Mortar) {
  spec now = switched(switched(before, true), false)

  require not before.is_pair_alone()

  claim if before.pair() is some(kept) {
    every i, was in before.voices {
      kept.has(was.id) or now.voices[i].is_muted() == was.is_muted()
    }
  }
}

// Wherever there's a switch, it shows as on once it's turned on, and as off once it's turned off.
pub proof fn switch_never_sticks(before: Mortar, is_on: Bool) {
  spec now = switched(before, is_on)

  require before.voices.size > 2

  claim now.is_pair_alone() == is_on

  prove now.pair()?.first.id == before.pair()?.first.id
  prove now.pair()?.second.id == before.pair()?.second.id
  if before.pair() is some(kept) {
    prove any i in 0..3 { not kept.has(before.voices[i].id) }
  }
}

pub fn Mortar.unmute_pair(edit self) {
  claim is_pair_unmuted(self, old self)

  shown = @pair() else return
  @set_muted(shown.first.id, false)
  @set_muted(shown.second.id, false)
}

// A second "heartbeats" becomes "heartbeats 2", so that every label means one voice.
fn Mortar.free_name(self, wanted: Str, id: VoiceId) -> Text {
  var name = "{wanted}", copies = 1
  while @voices.any(voice => voice.id != id and voice.name == name) {
    copies += 1
    name = "{wanted} {copies}"
  }

  name
}

// Every voice is multiplied by the same speed, so `hearing.speed_keeps_ratios` holds of any two.
pub fn Mortar.heard_at(self, speed: Fraction) -> List<Heard> {
  claim result.size == @voices.size
  claim every i, heard in result {
    heard.voice == @voices[i] and is_product(heard.hertz, @voices[i].rate.per_second, speed)
  }

  claim every heard in result {
    heard.hertz == hearing.frequency(heard.voice.rate.per_second, speed)
  }

  claim every heard in result { hearing.is_in(heard.hertz, heard.band) }

  @voices.map(voice => voice.heard_at(speed))
}

// The least speed at which any voice is heard. It's none if the mortar is empty.
pub fn Mortar.first_audible_speed(self) -> Fraction? {
  var fastest = (try @voices.first()).rate.per_second
  for voice in @voices { fastest = fastest.at_least(voice.rate.per_second) }
  hearing.slowest_beat().over(fastest)
}
