// Runs the timeline at the speed that's heard, for the drawings and the sound to follow.
import ./presenter
import ./stopwatch
import ./timeline { Motion, Timeline }

pub var time = Timeline(presenter.speed)

// The moment that the drawings show. It's none for someone who has asked for less motion.
var frame_time: Duration? = none

// A drawing that has to keep still shows a strike, whatever the dial does.
pub fn drawn_phase(motion: Motion) -> F64 {
  if @frame_time is some(moment) { motion.phase_at(moment) } else { 0.0 }
}

task follow_the_speed {
  restart on presenter.speed

  @time.change_speed(presenter.speed, stopwatch.now())
}

task animate {
  loop {
    _ = await Window.next_frame()
    keeps_still = Window.matches_media("(prefers-reduced-motion: reduce)")
    @frame_time = if keeps_still { none } else { stopwatch.now() }
  }
}
