// The switch "Mute the other voices", which leaves the pair to be heard alone.
part of mortar

spec fn differ_only_in_muting(now: [Voice], before: [Voice]) -> Bool {
  now.size == before.size
    and every i, was in before { now[i] == Voice { ..was, muting: now[i].muting } }
}

// Whether there are voices outside the pair, and all of them are muted.
pub fn Mortar.is_pair_alone(self) -> Bool {
  shown = @pair() else return false
  @voices.size > 2 and @voices.all(voice => shown.has(voice.id) or voice.is_muted())
}

pub spec fn is_pair_set_alone(now: Mortar, before: Mortar, is_alone: Bool) -> Bool {
  differ_only_in_muting(now.voices, before.voices)
    and now.chosen == before.chosen
    and if before.pair() is some(kept) {
      if is_alone {
        is_switched_on(now.voices, before.voices, kept)
      } else {
        is_switched_off(now.voices, before.voices, kept)
      }
    }
}

// Just the pair is unmuted, and the switch answers for just the voices that it has now muted.
spec fn is_switched_on(now: [Voice], before: [Voice], pair: Pair) -> Bool {
  every i, was in before {
    now[i].is_muted() == not pair.has(was.id)
      and (now[i].muting == :by_switch) == (now[i].is_muted() and not was.is_muted())
  }
}

// The switch unmutes just the voices that it muted, or just the others if it muted none of them.
spec fn is_switched_off(now: [Voice], before: [Voice], pair: Pair) -> Bool {
  has_muted_another = any was in before { was.muting == :by_switch and not pair.has(was.id) }
  every i, was in before {
    is_unmuted = if has_muted_another { was.muting == :by_switch } else { not pair.has(was.id) }
    now[i].muting == if is_unmuted { :unmuted } else { was.muting }
  }
}

pub fn Mortar.set_pair_alone(edit self, is_alone: Bool) {
  claim is_pair_set_alone(self, old self, is_alone)

  shown = @pair() else return
  if is_alone {
    // What the switch muted on an earlier turn is no longer its to take back.
    @count_muting_as_by_hand()
    @mute_all_but(shown)
  } else if @voices.any(voice => voice.muting == :by_switch and not shown.has(voice.id)) {
    for edit voice in @voices {
      if voice.muting == :by_switch { voice.muting = :unmuted }
    }
  } else {
    // With nothing of its own to take back, the switch would stick.
    for edit voice in @voices {
      if not shown.has(voice.id) { voice.muting = :unmuted }
    }
  }
}

// The pair is unmuted, and the switch mutes each other voice that isn't muted already.
spec fn is_all_muted_but(now: [Voice], before: [Voice], pair: Pair) -> Bool {
  every i, was in before {
    muted = if was.is_muted() { was.muting } else { Muting.by_switch }
    now[i].muting == if pair.has(was.id) { :unmuted } else { muted }
  }
}

fn Mortar.mute_all_but(edit self, pair: Pair) {
  claim differ_only_in_muting(@voices, old @voices) and @chosen == old @chosen
  claim is_all_muted_but(@voices, old @voices, pair)

  for edit voice in @voices {
    if pair.has(voice.id) {
      voice.muting = :unmuted
    } else if not voice.is_muted() {
      voice.muting = :by_switch
    }
  }
}

// The same voices are muted, and none of them by the switch.
pub spec fn is_set_by_hand(now: Mortar, before: Mortar) -> Bool {
  differ_only_in_muting(now.voices, before.voices)
    and now.chosen == before.chosen
    and every i, was in before.voices {
      now.voices[i].muting == if was.is_muted() { :by_hand } else { :unmuted }
    }
}

pub fn Mortar.count_muting_as_by_hand(edit self) {
  claim is_set_by_hand(self, old self)

  for edit voice in @voices {
    if voice.is_muted() { voice.muting = :by_hand }
  }
}

spec fn switched(mortar: Mortar, is_on: Bool) -> Mortar {
  var after = mortar
  after.set_pair_alone(is_on)
  after
}

// Turning the switch on and then off leaves each voice outside the pair muted or not, as it was.
pub proof fn switch_puts_muting_back(before: Mortar) {
  spec now = switched(switched(before, true), false)

  require not before.is_pair_alone()

  claim if before.pair() is some(kept) {
    every i, was in before.voices {
      kept.has(was.id) or now.voices[i].is_muted() == was.is_muted()
    }
  }
}

// Wherever there's a switch, it shows as on once it's turned on, and as off once it's turned off.
pub proof fn switch_never_sticks(before: Mortar, is_on: Bool) {
  spec now = switched(before, is_on)

  require before.voices.size > 2

  claim now.is_pair_alone() == is_on

  prove now.pair()?.first.id == before.pair()?.first.id
  prove now.pair()?.second.id == before.pair()?.second.id
  if before.pair() is some(kept) {
    prove any i in 0..3 { not kept.has(before.voices[i].id) }
  }
}
