import ./fraction { power_of_ten, whole }

test "a change of speed carries on from the same phase" {
  var timeline = Timeline(whole(1))
  expect timeline.motion(Fraction(1, 8)).phase_at(2s) == 0.25
  timeline.change_speed(whole(4), 2s)
  expect timeline.motion(Fraction(1, 8)).phase_at(2s) == 0.25
  expect timeline.motion(Fraction(1, 8)).phase_at(3s) == 0.75
}

test "phases are still exact after more time than a float can count" {
  var timeline = Timeline(whole(1))
  timeline.change_speed(power_of_ten(24), 1s)
  timeline.change_speed(whole(1), 2s)

  // 10²⁴ + 1 seconds have passed, which is 1 more than a multiple of 4 and 2 more than one of 3.
  expect timeline.motion(Fraction(1, 4)).phase_at(2s) == 0.25
  expect timeline.motion(Fraction(1, 3)).phase_at(2s) == 2.0 / 3.0
}

type Speed = Int where 1 <= it <= 1_000_000_000
type Millis = Int where 0 <= it <= 5000
type Period = Int where 1 <= it <= 1000

test "however the dial was turned, a phase is the time passed over the period" (
  turns: List<(Speed, Millis)>,
  period: Period,
) {
  var timeline = Timeline(whole(1)), now = 0s, passed_ms = 0
  for (speed, held) in turns {
    timeline.change_speed(whole(speed), now)
    now += Duration.from_ms(held)
    passed_ms += speed * held
  }

  timeline.change_speed(whole(1), now)
  expected = F64(passed_ms % (1000 * period)) / F64(1000 * period)
  expect timeline.motion(Fraction(1, period)).phase_at(now) == expected
}

test "the time between two moments is right, however much had passed before them" {
  var timeline = Timeline(power_of_ten(24))
  timeline.change_speed(whole(2), 1s)
  was = copy timeline
  expect timeline.passed_since(was, 3s, 2s) == -2.0
  timeline.change_speed(whole(10), 4s)
  timeline.change_speed(whole(100), 5s)
  expect timeline.passed_since(was, 3s, 6s) == 112.0
}
