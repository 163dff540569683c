type Strikes = Int where 1 <= it <= 240

fn cycle(fast: Int, slow: Int, is_exact: Bool = true) -> Pattern {
  Pattern { fast: whole(fast), slow: whole(slow), is_exact }
}

test "a ratio that fits the wheel is drawn exactly, in lowest terms" (a: Strikes, b: Strikes) {
  (fast, slow, common) = (max(a, b), min(a, b), a.gcd(b))
  found = Pattern(Fraction(fast, slow))
  expect found == cycle(fast / common, slow / common) and found.strikes_per_mark() == whole(1)
}

test "the near repeats that astronomers know are found" {
  // These are Venus against the Earth, and the Metonic cycle of moons against years.
  expect Pattern(Fraction(36_525, 22_470)) == cycle(13, 8, is_exact: false)
  expect Pattern(Fraction(36_525, 2953)) == cycle(235, 19, is_exact: false)
}

test "a short cycle with many fast strikes stays exact, and shares its marks" {
  expect Pattern(Fraction(1461, 2)) == cycle(1461, 2)
  expect cycle(1461, 2).strikes_per_mark() == whole(10)
}
