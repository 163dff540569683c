type Small = Int where 1 <= it <= 100_000

expect parse("29.53") == Fraction(2953, 100)
expect parse(".5") == Fraction(1, 2)
expect parse("1.5/6") == Fraction(1, 4)
expect Fraction(1, 10).plus(Fraction(2, 10)) == Fraction(3, 10)
expect power_of_ten(-3) == Fraction(1, 1000)
expect power_of_ten(30).plus(whole(1)).written() == "1000000000000000000000000000001"
expect Fraction(3, 4).to_float() == 0.75
expect whole(999).magnitude() == 2 and whole(1000).magnitude() == 3
expect Fraction(1, 20).magnitude() == -2
expect Fraction(2, 3).rounded(2) == Fraction(67, 100)
expect Fraction(22, 7).off_whole() == Fraction(1, 7)
expect Fraction(20, 7).off_whole() == Fraction(1, 7)
expect Fraction(7, 2).off_whole() == Fraction(1, 2) and whole(3).off_whole() is none
expect whole(9995).rounded(3) == whole(10_000)

test "only a positive number is read" {
  expect parse(each("", ".", "0", "0.0", "1/0", "-1", "1e3", "1/2/3", "1.2.3", "1/", " 1")) is none
}

test "a fraction is in lowest terms" (top: Small, bottom: Small) {
  common = top.gcd(bottom)
  expect Fraction(top, bottom).top.decimal() == "{top / common}"
  expect Fraction(top, bottom).bottom.decimal() == "{bottom / common}"
}

test "what's written reads back" (top: Positive, bottom: Positive) {
  squared = Fraction(top, bottom).times(Fraction(top, bottom))
  expect parse(squared.written()) == squared
}

// The proofs about cues take this conversion as given.
test "a float is the nearest one to its fraction" (top: Small, bottom: Small) {
  expect Fraction(top, bottom).to_float() == F64(top) / F64(bottom)

  // Neither part of this fits in a float.
  nudge = power_of_ten(400).plus(whole(1)).over(power_of_ten(400))
  expect Fraction(top, bottom).times(nudge).to_float() == F64(top) / F64(bottom)
}
