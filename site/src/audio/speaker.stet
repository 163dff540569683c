// Connects the synth to the browser's audio, and keeps it told of what the page is doing.
import browser
import sound
import ../mortar { Mortar }
import ../playback
import ../presenter
import ../stopwatch
import ../timeline { Timeline }
import ./conductor { Conductor }
import ./mix { ceiling, full_level }
import ./player { sample_rate }
import ./score { Score }
import ./synth { Synth }

pub type Percent = Int where 0 <= it <= 100

// The audio device has a clock of its own, which drifts a little from the page's.
const longest_without_cues = 10s

var context: AudioContext? = none

pub var volume: Percent = 70
pub var has_failed = false

// How near the latest sound came to the ceiling, from 0 to 1.
pub var output = 0.0
pub live is_on = @context is not none

pub fn set_volume(percent: Percent) { @volume = percent }

// A browser allows sound only in answer to a click or a key, so call this from a handler.
pub fn turn_on() {
  if @is_on { return }
  @context = new_context()
  @has_failed = @context is none
}

fn new_context() -> AudioContext? {
  if not window.supports("AudioContext") { return none }
  AudioContext(sample_rate: sample_rate) catch _ { return none }
}

pub action turn_off() {
  overlap if running

  finished = @context.take() else return
  @output = 0.0

  // The task below has to stop before its context closes.
  await next_draw()
  await finished.close() catch _ {}
}

pub fn toggle() {
  if @is_on { turn_off() } else { turn_on() }
}

fn give_up() {
  @has_failed = true
  turn_off()
}

task play {
  restart on @context

  audio = @context else return
  var (node, kept) = await sound.keep(audio, () => Synth(), Synth.fill) else {
    give_up()
    return
  }

  node.connect(audio.destination)

  // A device can be slow to wake, and cues that were sent meanwhile would be stale.
  await audio.resume() catch _ {
    give_up()
    return
  }

  // At first it can't tell its latency. Beats that began on a bad guess would have to move later.
  await sleep(100ms)

  // The dial may move again before each answer comes, so every message carries all that's due.
  var cued: (Mortar, Timeline)? = none, cued_at = 0s, conductor = Conductor()
  loop {
    var new_score: Score? = none
    if cued != (presenter.mortar, playback.time)
        or stopwatch.now() - cued_at >= longest_without_cues {
      cued = (presenter.mortar, playback.time)
      cued_at = stopwatch.now()

      // What's made now is heard a moment later, so it's made for that moment.
      new_score = conductor.score(presenter.mortar, playback.time, cued_at + latency_of(audio))
    }

    level = @volume * full_level / 100
    peak = await kept.run((edit it) => {
      if new_score is some(score) { it.follow(score) }
      it.set_volume(level)
      it.take_peak()
    })

    @output = max(F64(peak / ceiling), @output - 0.03)
    _ = await Window.next_frame()
  }
}

// Not every browser has `output_latency`, but each says how far its speaker has got.
fn latency_of(audio: AudioContext) -> Duration {
  heard_so_far = audio.get_output_timestamp().context_time else return 0s
  Duration.from_float_seconds(audio.current_time - heard_so_far) else 0s
}
