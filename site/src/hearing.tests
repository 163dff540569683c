test "each band starts exactly at its limit" {
  expect band_of(Fraction(999, 10_000)) == :too_slow
  expect band_of(Fraction(1, 10)) == :beats
  expect band_of(Fraction(19_999, 1000)) == :beats
  expect band_of(whole(20)) == :tone
  expect band_of(whole(19_999)) == :tone
  expect band_of(whole(20_000)) == :too_high
}

expect frequency(Fraction(70, 60), whole(60)) == whole(70)
