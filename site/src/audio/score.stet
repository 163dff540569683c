// What the page's thread sends to the audio thread: the conductor writes it, and the synth plays
// it.
import ../hearing { Band }
import ../mortar { Loudness }

// What a voice that's sounding should be doing right now.
pub data Cue { band: Band, hertz: F64, phase: F64, loudness: Loudness }

pub fn Cue.after(self, seconds: F64) -> Cue {
  Cue { ..self, phase: (@phase + @hertz * seconds).floor_mod(1.0) }
}

// Every voice's cue for one moment. `passed` is the seconds that have gone by in the mortar since
// the last score's moment, if there was one.
pub data Score { cues: List<Cue?>, speed: F64, passed: F64? }
