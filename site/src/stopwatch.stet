// The time since the page was opened, which the pestles, the sound and a glide all go by.
var opened_at = Clock.monotonic()

pub fn now() -> Duration { Clock.monotonic() - @opened_at }
