import ./fraction { power_of_ten }

type Small = Int where 1 <= it <= 1000
type Decades = Int where 0 <= it <= 6

fn ways_for(ratio: Int) -> List<Way> { suggestions(whole(1), whole(ratio)).map(it => it.way) }

expect ways_for(1) == [:rhythm, :chord]
expect ways_for(39) == [:rhythm, :chord]
expect ways_for(40) == [:rhythm, :beat_and_tone, :chord]
expect ways_for(199) == [:rhythm, :beat_and_tone, :chord]
expect ways_for(200) == [:beat_and_tone, :chord]
expect ways_for(999) == [:beat_and_tone, :chord]
expect ways_for(1000) == [:beat_and_tone]
expect ways_for(199_999) == [:beat_and_tone]
expect ways_for(200_000) == []

test "the slower voice gives way when the faster would be uncomfortable" {
  found = suggestions(Fraction(1, 60), Fraction(1, 3))
  expect found.map(it => it.speed) == [whole(24), whole(10_560)]
  expect found.map(it => it.fast_hertz) == [whole(8), whole(3520)]
}

test "a speed is found whenever the bands are wide enough" (a: Small, b: Small, apart: Decades) {
  slow = Fraction(a, 86_400)
  ratio = Fraction(max(a, b), min(a, b)).times(power_of_ten(apart))
  ways = suggestions(slow, slow.times(ratio)).map(it => it.way)
  expect ways.has(:rhythm) == ratio.is_below(whole(200))
  expect ways.has(:chord) == ratio.is_below(whole(1000))
  expect ways.is_empty() != ratio.is_below(whole(200_000))
}

test "the slower voice is as near its comfort as the faster allows" (a: Small, b: Small) {
  ratio = Fraction(max(a, b), min(a, b)).times(power_of_ten(each(0..3)))
  for found in suggestions(Fraction(a, 86_400), Fraction(a, 86_400).times(ratio)) {
    (lowest, wanted, fast_limit) = match found.way {
      :rhythm => (0.1, 1.0, 8.0)
      :beat_and_tone => (0.1, 1.0, 3520.0)
      :chord => (20.0, 220.0, 3520.0)
    }

    expected = (fast_limit / ratio.to_float()).clamp(lowest, wanted)
    expect found.slow_hertz.to_float().is_near(expected, 1e-9)
  }
}

expect is_bridge(whole(1), whole(1000), whole(1_000_000))
expect not is_bridge(whole(1), whole(2), whole(1_000_000))
