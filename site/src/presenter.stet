// The talk that's being presented. It's a copy, so the page's own setup waits untouched behind it.
import extra/undo { History }
import ./session
import ./show { Direction, Show }
import ./stopwatch

pub var current: Show? = none

pub live is_on = @current is not none
pub live step = @current.map(it => it.step())

// What's heard, which is the page's own setup unless a step is showing.
pub live mortar = @step?.setup.mortar else session.mortar
pub live speed = @current?.speed else session.speed

pub fn start() {
  claim session.current == old session.current and not session.is_sweeping
  claim @current == show.start(session.steps)
  claim never uses History.change
  claim never uses History.undo

  session.stop_sweep()
  @current = show.start(session.steps)
}

pub fn go(direction: Direction) {
  claim session.current == old session.current

  if edit @current is some(shown) { shown.go(direction, stopwatch.now()) }
}

pub fn leave() {
  claim session.current == old session.current

  @current = none
}

fn advance() {
  claim session.current == old session.current
  claim never uses History.change
  claim never uses History.undo

  if edit @current is some(shown) { shown.advance(stopwatch.now()) }
}

// This goes on with reduced motion too, since it's the sound that glides.
task glide {
  run while @current?.glide is not none

  loop {
    _ = await Window.next_frame()
    advance()
  }
}
