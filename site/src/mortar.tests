import ./fraction { whole }
import ./helpers { mortar_of }

// With so few, random changes often meet the same voice.
type FewIds = Int where 0 <= it < 4

test "at a year a second, birthdays are a beat and meals are a tone" {
  mortar = mortar_of(["seventy heartbeats a minute", "two meals a day", "one birthday a year"])
  heard = mortar.heard_at(whole(31_557_600))
  expect heard.map(it => it.hertz.written()) == ["36817200", "1461/2", "1"]
  expect heard.map(it => it.band) == [:too_high, :tone, :beats]
}

test "a ninth voice has to wait for a place, and takes the color that was freed" {
  var mortar = mortar_of(["one tick a second"; 9])
  expect mortar.voices.size == 8
  mortar.remove(2)
  mortar.add(rate.parse("two meals a day"))
  expect mortar.voices.map(it => Int(it.id)) == [0, 1, 3, 4, 5, 6, 7, 2]
}

test "no two voices share a name" {
  var mortar = mortar_of(["70 beats a minute", "8 beats a minute", "two meals a day"])
  mortar.rewrite(0, rate.parse("60 beats a minute"))
  mortar.rewrite(2, rate.parse("600 beats a minute"))
  expect mortar.voices.map(it => it.name) == ["beats", "beats 2", "beats 3"]
}
