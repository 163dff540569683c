import ../helpers { mortar_of }

// The voices that are muted, and those of them that the switch has muted since it was turned on.
data Muted { all: Set<VoiceId> = Set(), by_switch: Set<VoiceId> = Set() }

fn Muted.set(edit self, id: VoiceId, is_muted: Bool) {
  _ = @by_switch.swap_remove(id)
  if is_muted { @all.add(id) } else { _ = @all.swap_remove(id) }
}

fn Muted.leave_pair_alone(edit self, mortar: Mortar) {
  for id in ids(mortar, in_pair: true) { @set(id, false) }
  for id in ids(mortar, in_pair: false) {
    if not @all.has(id) { @by_switch.add(id) }
    @all.add(id)
  }
}

fn ids(mortar: Mortar, in_pair: Bool) -> List<VoiceId> {
  pair = mortar.pair()
  mortar.voices
    .map(it => it.id)
    .filter(id => in_pair == (pair?.first.id == id or pair?.second.id == id))
}

type Press =
  | switch
  | mute(FewIds)
  | choose(FewIds, FewIds)
  | play
  | add
  | rewrite(FewIds)
  | remove(FewIds)

test "the switch takes back its own muting, and only that" (presses: List<Press>) {
  var mortar = mortar_of(["1 Hz"; 5]), muted = Muted {}
  for press in presses {
    others = ids(mortar, in_pair: false)
    is_shown = mortar.voices.size > 2
    is_on = is_shown and others.all(id => muted.all.has(id))
    expect mortar.is_pair_alone() == is_on
    match press {
      :switch if is_on => {
        mortar.set_pair_alone(false)
        own = mortar.voices.map(it => it.id).filter(id => muted.by_switch.has(id))
        for id in if others.any(other => own.has(other)) { own } else { others } {
          muted.set(id, false)
        }
      }
      :switch if is_shown => {
        mortar.set_pair_alone(true)
        muted.by_switch = Set()
        muted.leave_pair_alone(mortar)
      }
      :mute(id) if mortar.voices.any(it => it.id == id) => {
        mortar.set_muted(id, not muted.all.has(id))
        muted.set(id, not muted.all.has(id))
      }
      :choose(first, second) => {
        mortar.choose_pair(first, second)
        if is_on { muted.leave_pair_alone(mortar) }
      }
      :play if mortar.pair() is not none => {
        mortar.unmute_pair()
        for id in ids(mortar, in_pair: true) { muted.set(id, false) }
      }
      :add => mortar.add(rate.parse("1 Hz"))
      :rewrite(id) => mortar.rewrite(id, rate.parse("2 Hz"))
      :remove(id) => {
        mortar.remove(id)
        muted.set(id, false)
      }
      else => {}
    }

    for voice in mortar.voices { expect voice.is_muted() == muted.all.has(voice.id) }
  }
}
