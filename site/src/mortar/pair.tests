import ../helpers { mortar_of }

fn pair_names(mortar: Mortar) -> (Text, Text)? {
  pair = try mortar.pair()
  (pair.first.name, pair.second.name)
}

test "a new voice doesn't take the place of one that's being compared" {
  var mortar = mortar_of(["a: 1 Hz", "b: 2 Hz", "c: 3 Hz"])
  mortar.remove(0)
  mortar.remove(2)
  mortar.add(rate.parse("d: 4 Hz"))
  expect pair_names(mortar) == ("d", "b")
  mortar.add(rate.parse("e: 5 Hz"))
  expect pair_names(mortar) == ("d", "b")
}

type Change = add | remove(FewIds) | choose(FewIds, FewIds)

test "removing a voice keeps the pair, or the part of it that's left" (changes: List<Change>) {
  var mortar = mortar_of(["1 Hz"; 4])
  for change in changes {
    match change {
      :add => mortar.add(rate.parse("1 Hz"))
      :choose(first, second) => mortar.choose_pair(first, second)
      :remove(id) => {
        before = mortar.pair()
        mortar.remove(id)
        if before is some(was) and mortar.pair() is some(now) {
          expect now.first == was.first or was.first.id == id
          expect now.second == was.second or was.second.id == id
        }
      }
    }
  }
}
