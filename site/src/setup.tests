type Change = add(u8) | remove(VoiceId) | mute(VoiceId) | choose(VoiceId, VoiceId)

test "a link brings back the rates, the muting, the pair and the speed" (changes: List<Change>) {
  var bowl = Mortar()
  for change in changes {
    match change {
      :add(count) => bowl.add(rate.parse("{Int(count) + 1} \"knocks\" a day"))
      :remove(id) => bowl.remove(id)
      :mute(id) => bowl.set_muted(id, true)
      :choose(first, second) => bowl.choose_pair(first, second)
    }
  }

  opened = decode(Setup { mortar: bowl, speed: Fraction(22, 7) }.encode()) else panic("unreadable")
  expect opened.speed == Fraction(22, 7)
  expect opened.mortar.voices.map(it => (it.rate, it.is_muted()))
    == bowl.voices.map(it => (it.rate, it.is_muted()))
  expect opened.mortar.pair()?.first.rate == bowl.pair()?.first.rate
  expect opened.mortar.pair()?.second.rate == bowl.pair()?.second.rate
}

test "a voice that stands in for one that a link lacks keeps its side of the pair" {
  link = `{"rates":["1 Hz","2 Hz","3 Hz"],"speed":"1","pair":[0,7]}`
  var bowl = (decode(link) else panic("unreadable")).mortar
  expect bowl.pair()?.second.name == "2 Hz"
  bowl.remove(0)
  expect bowl.pair()?.second.name == "2 Hz"
}

expect decode(`{"rates":["1 Hz"],"speed":"1"}`) is not none
expect decode(`{"rates":["1 Hz"],"speed":"0"}`) is none
expect decode(`{"rates":["often"],"speed":"1"}`) is none
expect decode(`{"rates":["1 Hz"],"speed":"1","muted":[99]}`) is none
expect decode(json.encode(Link { rates: [], speed: "1".repeat(1001) })) is none
