import ../fraction { whole }
import ../helpers { mortar_of }

test "a cue goes to its voice's own player, at the phase of its pestle" {
  var mortar = mortar_of(["1 Hz", "2 Hz", "300 Hz", "4 Hz"])
  mortar.remove(0)
  mortar.set_muted(3, true)
  mortar.set_loudness(2, 400)
  cues = cues_for(mortar, Timeline(whole(2)), 62_500us)
  expect cues[1] == Cue { band: :beats, hertz: 4.0, phase: 0.25, loudness: 100 }
  expect cues[2] == Cue { band: :tone, hertz: 600.0, phase: 0.5, loudness: 400 }
  expect cues.count(cue => cue is not none) == 2
}
