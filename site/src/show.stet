// A talk that's being presented: which step is showing, and the speed that's heard on the way to
// it.
import ./dial { Scale, ten_to_the }
import ./fraction { Fraction, is_less }
import ./mortar { Mortar }
import ./talk { Step }

const glide_time = 3s

// The speed that a glide set out from, and when it did.
pub data Glide { from: Fraction, since: Duration }

pub type Show {
  pub readonly steps: List<Step>,
  pub readonly place: Size,
  pub readonly speed: Fraction,
  pub readonly glide: Glide? = none,
}
  claim @place < @steps.size
  // However a step was reached, it comes to rest at exactly the speed that was saved.
  claim @glide is not none or @speed == @steps[@place].setup.speed

pub type Direction = on | back

// Returns none if there are no steps.
pub fn start(steps: [Step]) -> Show? {
  claim (result is none) == steps.is_empty()
  claim if result is some(show) {
    show.steps == steps and show.place == 0 and show.glide is none
  }

  Show { steps, place: 0, speed: (try steps.first()).setup.speed }
}

pub fn Show.step(self) -> Step { @steps[@place] }

pub fn Show.can_go(self, direction: Direction) -> Bool {
  if direction == :on { @place + 1 < @steps.size } else { @place > 0 }
}

fn share_a_phrase(left: Mortar, next: Mortar) -> Bool {
  claim result == any one in left.voices {
    any other in next.voices { one.rate.phrase == other.rate.phrase }
  }

  left.voices.any(one => next.voices.any(other => one.rate.phrase == other.rate.phrase))
}

// At either end, nothing changes, and a glide that's under way goes on.
pub spec fn has_gone(now: Show, before: Show, direction: Direction, moment: Duration) -> Bool {
  next = before.place + (if direction == :on { 1 } else { -1 })
  if not (0 <= next < before.steps.size) { return now == before }
  mortar = before.steps[next].setup.mortar
  now.steps == before.steps
    and now.place == next
    and if share_a_phrase(before.steps[before.place].setup.mortar, mortar) {
      now.speed == Scale.covering(mortar).limit(before.speed)
        and now.glide == Glide { from: now.speed, since: moment }
    } else {
      now.glide is none
    }
}

pub fn Show.go(edit self, direction: Direction, now: Duration) {
  claim has_gone(self, old self, direction, now)

  if not @can_go(direction) { return }
  left = @step().setup.mortar
  @place = if direction == :on { @place + 1 } else { @place - 1 }
  next = @steps[@place].setup
  if share_a_phrase(left, next.mortar) {
    @speed = Scale.covering(next.mortar).limit(@speed)
    @glide = Glide { from: @speed, since: now }
  } else {
    @speed = next.speed
    @glide = none
  }
}

spec fn is_between(speed: Fraction, one: Fraction, other: Fraction) -> Bool {
  (not is_less(speed, one) and not is_less(other, speed))
    or (not is_less(speed, other) and not is_less(one, speed))
}

// Moves a glide on to this moment.
pub fn Show.advance(edit self, now: Duration) {
  claim @steps == old @steps and @place == old @place

  // It never turns back or overshoots, and it's over just when its 3 seconds are.
  claim is_between(@speed, old @speed, @steps[@place].setup.speed)
  claim @glide == if old @glide is some(was) and now - was.since < 3s { old @glide } else { none }

  glide = copy @glide else return
  goal = @steps[@place].setup.speed
  if now - glide.since >= glide_time {
    @speed = goal
    @glide = none
    return
  }

  part = (now - glide.since).float_seconds() / glide_time.float_seconds()
  (first, last) = (glide.from.to_float().log10(), goal.to_float().log10())

  // Rounding could put this a hair behind the speed that's been reached, or past the goal.
  due = ten_to_the(first + part * (last - first))
  @speed = due.at_least(@speed.at_most(goal)).at_most(@speed.at_least(goal))
}
