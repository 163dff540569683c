// A talk that's being presented: which step is showing, and the speed that's heard.
import ./fraction { Fraction }
import ./talk { Step }

pub type Show {
  pub readonly steps: List<Step>,
  pub readonly place: Size,
  pub readonly speed: Fraction,
}
  claim @place < @steps.size
  claim @speed == @steps[@place].setup.speed

pub type Way = on | back

// Returns none if there are no steps.
pub fn start(steps: [Step]) -> Show? {
  claim (result is none) == steps.is_empty()
  claim if result is some(show) { show.steps == steps and show.place == 0 }

  Show { steps, place: 0, speed: (try steps.first()).setup.speed }
}

pub fn Show.step(self) -> Step {
  claim result == @steps[@place]

  @steps[@place]
}

pub fn Show.can_go(self, way: Way) -> Bool {
  if way == :on { @place + 1 < @steps.size } else { @place > 0 }
}

pub fn Show.go(edit self, way: Way) {
  spec next = old @place + (if way == :on { 1 } else { -1 })
  claim @steps == old @steps
  claim if 0 <= next < @steps.size { @place == next } else { self == old self }

  if not @can_go(way) { return }
  @place = if way == :on { @place + 1 } else { @place - 1 }
  @speed = @steps[@place].setup.speed
}
