import ./fraction { whole }
import ./helpers { mortar_of }

test "at a year a second, birthdays are a beat and meals are a tone" {
  mortar = mortar_of(["seventy heartbeats a minute", "two meals a day", "one birthday a year"])
  heard = mortar.heard_at(whole(31_557_600))
  expect heard.map(it => it.hertz.written()) == ["36817200", "1461/2", "1"]
  expect heard.map(it => it.band) == [:too_high, :tone, :beats]
}

test "a ninth voice has to wait for a place, and takes the color that was freed" {
  var mortar = mortar_of(["one tick a second"; 9])
  expect mortar.voices.size == 8
  mortar.remove(2)
  mortar.add(rate.parse("two meals a day"))
  expect mortar.voices.map(it => Int(it.id)) == [0, 1, 3, 4, 5, 6, 7, 2]
}

test "no two voices share a name" {
  var mortar = mortar_of(["70 beats a minute", "8 beats a minute", "two meals a day"])
  mortar.rewrite(0, rate.parse("60 beats a minute"))
  mortar.rewrite(2, rate.parse("600 beats a minute"))
  expect mortar.voices.map(it => it.name) == ["beats", "beats 2", "beats 3"]
}

fn pair_names(mortar: Mortar) -> (Text, Text)? {
  pair = try mortar.pair()
  (pair.first.name, pair.second.name)
}

test "a new voice doesn't take the place of one that's being compared" {
  var mortar = mortar_of(["a: 1 Hz", "b: 2 Hz", "c: 3 Hz"])
  mortar.remove(0)
  mortar.remove(2)
  mortar.add(rate.parse("d: 4 Hz"))
  expect pair_names(mortar) == ("d", "b")
  mortar.add(rate.parse("e: 5 Hz"))
  expect pair_names(mortar) == ("d", "b")
}

type FewIds = Int where 0 <= it < 4
type Change = add | remove(FewIds) | choose(FewIds, FewIds)

test "removing a voice keeps the pair, or the part of it that's left" (changes: List<Change>) {
  var mortar = mortar_of(["1 Hz"; 4])
  for change in changes {
    match change {
      :add => mortar.add(rate.parse("1 Hz"))
      :choose(first, second) => mortar.choose_pair(first, second)
      :remove(id) => {
        before = mortar.pair()
        mortar.remove(id)
        if before is some(was) and mortar.pair() is some(now) {
          expect now.first == was.first or was.first.id == id
          expect now.second == was.second or was.second.id == id
        }
      }
    }
  }
}

// The voices that are muted, and those of them that the switch has muted since it was turned on.
data Muted { all: Set<VoiceId> = Set(), by_switch: Set<VoiceId> = Set() }

fn Muted.set(edit self, id: VoiceId, is_muted: Bool) {
  _ = @by_switch.swap_remove(id)
  if is_muted { @all.add(id) } else { _ = @all.swap_remove(id) }
}

fn Muted.leave_pair_alone(edit self, mortar: Mortar) {
  for id in ids(mortar, in_pair: true) { @set(id, false) }
  for id in ids(mortar, in_pair: false) {
    if not @all.has(id) { @by_switch.add(id) }
    @all.add(id)
  }
}

fn ids(mortar: Mortar, in_pair: Bool) -> List<VoiceId> {
  pair = mortar.pair()
  mortar.voices
    .map(it => it.id)
    .filter(id => in_pair == (pair?.first.id == id or pair?.second.id == id))
}

type Press =
  | switch
  | mute(FewIds)
  | choose(FewIds, FewIds)
  | play
  | add
  | rewrite(FewIds)
  | remove(FewIds)

test "the switch takes back its own muting, and only that" (presses: List<Press>) {
  var mortar = mortar_of(["1 Hz"; 5]), muted = Muted {}
  for press in presses {
    others = ids(mortar, in_pair: false)
    is_shown = mortar.voices.size > 2
    is_on = is_shown and others.all(id => muted.all.has(id))
    expect mortar.is_pair_alone() == is_on
    match press {
      :switch if is_on => {
        mortar.set_pair_alone(false)
        own = mortar.voices.map(it => it.id).filter(id => muted.by_switch.has(id))
        for id in if others.any(other => own.has(other)) { own } else { others } {
          muted.set(id, false)
        }
      }
      :switch if is_shown => {
        mortar.set_pair_alone(true)
        muted.by_switch = Set()
        muted.leave_pair_alone(mortar)
      }
      :mute(id) if mortar.voices.any(it => it.id == id) => {
        mortar.set_muted(id, not muted.all.has(id))
        muted.set(id, not muted.all.has(id))
      }
      :choose(first, second) => {
        mortar.choose_pair(first, second)
        if is_on { muted.leave_pair_alone(mortar) }
      }
      :play if mortar.pair() is not none => {
        mortar.unmute_pair()
        for id in ids(mortar, in_pair: true) { muted.set(id, false) }
      }
      :add => mortar.add(rate.parse("1 Hz"))
      :rewrite(id) => mortar.rewrite(id, rate.parse("2 Hz"))
      :remove(id) => {
        mortar.remove(id)
        muted.set(id, false)
      }
      else => {}
    }

    for voice in mortar.voices { expect voice.is_muted() == muted.all.has(voice.id) }
  }
}
