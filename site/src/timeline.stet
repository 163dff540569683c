// The one clock that drives every pestle. It counts sped-up time exactly, so however the dial has
// been turned, the voices are still in step when it comes back.
import ./fraction { Fraction }
import ./hearing { frequency }

// `passed` is the seconds that had gone by in the mortar at `since`, when the speed last changed.
// It's none at the very start, when every pestle strikes together.
pub type Timeline { pub readonly speed: Fraction, since: Duration, passed: Fraction? }

// A cycle's steady progress, in floats that are cheap enough to use on every frame.
pub type Motion { pub readonly hertz: F64, since: Duration, first_phase: F64 }

pub fn Timeline.new(speed: Fraction) -> Timeline { Timeline { speed, since: 0s, passed: none } }

pub fn Timeline.change_speed(edit self, speed: Fraction, now: Duration) {
  claim @speed == speed

  micros = (now - @since).micros()
  if micros > 0 {
    lately = @speed.times(Fraction(micros, 1_000_000))
    @passed = @passed.map(earlier => earlier.plus(lately)) else lately
    @since = now
  }

  @speed = speed
}

// The seconds that go by in the mortar from `then`, on this timeline as it was, until `now`.
pub fn Timeline.passed_since(self, was: Timeline, then: Duration, now: Duration) -> F64 {
  // The totals can be too large for floats to tell apart.
  between = if was.passed is some(earlier) { @passed?.minus(earlier) } else { @passed }
  (between?.to_float() else 0.0) + @passed_lately(now) - was.passed_lately(then)
}

fn Timeline.passed_lately(self, now: Duration) -> F64 {
  @speed.to_float() * (now - @since).float_seconds()
}

pub fn Timeline.motion(self, per_second: Fraction) -> Motion {
  claim identical(result.hertz, frequency(per_second, @speed).to_float())

  part_done = if @passed is some(seconds) { seconds.times(per_second).split().1 } else { none }
  Motion {
    hertz: frequency(per_second, @speed).to_float(),
    since: @since,
    first_phase: part_done?.to_float() else 0.0,
  }
}

// A phase runs from 0, at one strike, to 1, at the next.
pub fn Motion.phase_at(self, now: Duration) -> F64 {
  (@first_phase + @hertz * (now - @since).float_seconds()).floor_mod(1.0)
}
