import ./comparing
import ./fraction { whole }
import ./helpers { mortar_of }
import ./scenes { Scene }

type Exponent = Int where -19 <= it <= 19
type Digit = Int where 1 <= it <= 9

test "turning the dial takes any rate through all four bands" (digit: Digit, exponent: Exponent) {
  mortar = mortar_of(["{whole(digit).times(power_of_ten(exponent)).written()} Hz"])
  scale = Scale.covering(mortar)
  var bands = List<hearing.Band>()
  for step in 0..=16 {
    band = mortar.heard_at(scale.speed_at(F64(step) / 16.0))[0].band
    if bands.last() != band { bands.push(band) }
  }

  expect bands == [:too_slow, :beats, :tone, :too_high]
}

test "the dial reaches every suggested speed" (a: Digit, b: Digit, exponent: Exponent) {
  slow = whole(a).times(power_of_ten(min(exponent, 13)))
  fast = slow.times(whole(b)).times(power_of_ten(each(0..=5)))
  mortar = mortar_of(["{fast.written()} Hz", "{slow.written()} Hz"])
  for found in comparing.suggestions(slow, fast) {
    expect Scale.covering(mortar).limit(found.speed) == found.speed
  }
}

test "adding a voice never shortens the dial" (exponents: List<Exponent>) {
  var mortar = Mortar()
  for exponent in exponents {
    before = Scale.covering(mortar)
    mortar.add(rate.parse("{power_of_ten(exponent).written()} Hz"))
    expect Scale.covering(mortar).low <= before.low and before.high <= Scale.covering(mortar).high
  }
}

test "a position is rounded in its own unit" {
  scale = Scale { low: -2, high: 8 }
  expect scale.speed_at(0.2) == whole(1)
  expect wording.span(scale.speed_at(0.6)) == "2.78 hours"
  expect scale.position_of(whole(1000)).is_near(0.5, 1e-12)
}

test "landmarks that would crowd others are left out" {
  labels = Scale.covering(Scene.life.setup().mortar).landmarks().map(it => it.label)
  expect labels
    == ["real time", "minute", "hour", "day", "month", "year", "decade", "century", "10,000 yr"]
}
