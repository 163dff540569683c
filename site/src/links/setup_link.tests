import ../fraction { Fraction }

type Change =
  | add(u8)
  | remove(VoiceId)
  | mute(VoiceId)
  | choose(VoiceId, VoiceId)
  | set_loudness(VoiceId, Loudness)

test "a link brings back the rates, loudness, muting, pair and speed" (changes: List<Change>) {
  var mortar = Mortar()
  for change in changes {
    match change {
      :add(count) => mortar.add(rate.parse("{Int(count) + 1} \"knocks\" a day"))
      :remove(id) => mortar.remove(id)
      :mute(id) => mortar.set_muted(id, true)
      :choose(first, second) => mortar.choose_pair(first, second)
      :set_loudness(id, loudness) => mortar.set_loudness(id, loudness)
    }
  }

  opened = decode(encode(Setup { mortar, speed: Fraction(22, 7) })) else panic("unreadable")
  expect opened.speed == Fraction(22, 7)
  expect opened.mortar.voices.map(it => (it.rate, it.loudness, it.is_muted()))
    == mortar.voices.map(it => (it.rate, it.loudness, it.is_muted()))
  expect opened.mortar.pair()?.first.rate == mortar.pair()?.first.rate
  expect opened.mortar.pair()?.second.rate == mortar.pair()?.second.rate
}

test "a voice that stands in for one that a link lacks keeps its side of the pair" {
  link = `{"rates":["1 Hz","2 Hz","3 Hz"],"speed":"1","pair":[0,7]}`
  var mortar = (decode(link) else panic("unreadable")).mortar
  expect mortar.pair()?.second.name == "2 Hz"
  mortar.remove(0)
  expect mortar.pair()?.second.name == "2 Hz"
}

expect decode(`{"rates":["1 Hz"],"speed":"1"}`) is not none
expect decode(`{"rates":["1 Hz"],"speed":"0"}`) is none
expect decode(`{"rates":["often"],"speed":"1"}`) is none
expect decode(`{"rates":["1 Hz"],"speed":"1","muted":[99]}`) is none
expect decode(json.encode(SetupForm { rates: [], speed: "1".repeat(1001) })) is none

test "a link can't be read unless it has one of the four settings for each rate" {
  link = `{"rates":["1 Hz","2 Hz"],"speed":"1","loudness":#}`
  expect decode(link.replace("#", "[50,400]"))?.mortar.voices.map(it => Int(it.loudness))
    == [50, 400]
  for setting in ["75", "0", "-100", "300", "800", "50.5", "null", `"50"`, "1".repeat(30)] {
    expect decode(link.replace("#", "[100,{setting}]")) is none
  }

  for list in ["[]", "[50]", "[50,50,50]", "50"] { expect decode(link.replace("#", list)) is none }
}
