// Works out what each voice should be doing, and writes that as a score. It runs on the page's
// thread, so the audio thread never has to wait for exact fractions.
import ../fraction { Fraction }
import ../hearing { frequency, is_in }
import ../mortar { Mortar, Voice, most_voices }
import ../timeline { Timeline }
import ./score { Cue, Score }

// Writes the scores for one synth. `last` is the timeline and the moment of the one before.
pub type Conductor { last: (Timeline, Duration)? }

pub fn Conductor.new() -> Conductor { Conductor { last: none } }

pub fn Conductor.score(edit self, mortar: Mortar, timeline: Timeline, now: Duration) -> Score {
  claim identical(result.cues, cues_for(mortar, timeline, now))

  passed = @last.map(((was, then)) => timeline.passed_since(was, then, now))
  @last = (timeline, now)
  Score { cues: cues_for(mortar, timeline, now), speed: timeline.speed.to_float(), passed }
}

// Only a voice that's audible and isn't muted has a cue, which is for its own band, frequency and
// loudness.
spec fn is_cue_for(given: Cue?, voice: Voice, speed: Fraction) -> Bool {
  hertz = frequency(voice.rate.per_second, speed)
  is_sounding = not voice.is_muted() and (is_in(hertz, :beats) or is_in(hertz, :tone))
  cue = given else return not is_sounding
  is_sounding
    and is_in(hertz, cue.band)
    and identical(cue.hertz, hertz.to_float())
    and cue.loudness == voice.loudness
}

// A cue for each voice id, or none where there's nothing to hear.
fn cues_for(mortar: Mortar, timeline: Timeline, now: Duration) -> List<Cue?> {
  claim result.size == most_voices
  claim every id in 0..most_voices { mortar.has(id) or result[id] is none }
  claim every voice in mortar.voices { is_cue_for(result[voice.id], voice, timeline.speed) }

  var cues = List<Cue?>.filled(most_voices, none)
  for at, heard in mortar.heard_at(timeline.speed) {
    invariant every id in 0..most_voices { mortar.has(id) or cues[id] is none }
    invariant every i, voice in mortar.voices {
      if i < at {
        is_cue_for(cues[voice.id], voice, timeline.speed)
      } else {
        cues[voice.id] is none
      }
    }

    if not heard.is_sounding() { continue }
    motion = timeline.motion(heard.voice.rate.per_second)
    cues[heard.voice.id] = Cue {
      band: heard.band,
      hertz: motion.hertz,
      phase: motion.phase_at(now),
      loudness: heard.voice.loudness,
    }
  }

  cues
}
