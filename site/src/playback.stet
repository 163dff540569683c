// Runs the timeline at the dial's speed, for the drawings and the sound to follow.
import ./session
import ./timeline { Timeline }

var opened_at = Clock.monotonic()

pub var time = Timeline(session.speed)

// The moment that the drawings show.
pub var frame_time = 0s

pub fn now() -> Duration { Clock.monotonic() - @opened_at }

task follow_the_dial {
  restart on session.speed

  @time.change_speed(session.speed, now())
}

task animate {
  loop {
    _ = await Window.next_frame()
    if not Window.matches_media("(prefers-reduced-motion: reduce)") { @frame_time = now() }
  }
}
