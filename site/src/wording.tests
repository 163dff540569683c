expect number(Fraction(1461, 2)) == "730.5"
expect number(whole(86_400)) == "86,400"
expect number(Fraction(1_234_567, 100)) == "12,345.67"
expect number(Fraction(7, 6)) == "≈1.17"
expect number(Fraction(1769, 1000)) == "1.769"
expect number(Fraction(1, 500)) == "0.002"
expect number(Fraction(2_999_999, 3)) == "≈1 million"
expect number(whole(31_557_600)) == "≈31.6 million"
expect number(whole(250_000_000_000_000)) == "250 trillion"
expect number(power_of_ten(21)) == "1 × 10²¹"
expect number(Fraction(1, 30_000)) == "≈3.33 × 10⁻⁵"

expect span(whole(1)) == "1 second"
expect span(whole(43_200)) == "12 hours"
expect span(whole(604_800)) == "1 week"
expect span(whole(864_000)) == "10 days"
expect span(Fraction(6, 7)) == "≈857 milliseconds"
expect span(power_of_ten(-10)) == "0.1 nanoseconds"

expect how_often(Fraction(1, 43_200)) == "one every 12 hours"
expect how_often(Fraction(1, 4)) == "one every 4 seconds"
expect how_often(whole(2)) == "2 a second"
expect how_often(whole(20)) == "20 Hz, near D♯0"
expect how_often(whole(262)) == "262 Hz, near C4"
expect how_often(whole(440)) == "440 Hz, near A4"
expect how_often(whole(100_800)) == "100,800 Hz"

expect interval(Fraction(441, 440)) == "a unison"
expect interval(Fraction(3, 2)) == "a fifth"
expect interval(whole(2)) == "1 octave"
expect interval(whole(5)) == "2 octaves and a major third"
