// Makes the page's sound, a block of samples at a time. It runs on the browser's audio thread.
import ../mortar { most_voices }
import ./mix { Level, Mix, ceiling, is_average }
import ./player { Player, sample_rate, step_toward }
import ./score { Score }

// A pentatonic scale, so that any two pestles sound well together.
const ring_pitches: List<F64> = [130.8, 293.7, 196.0, 392.0, 164.8, 329.6, 220.0, 440.0]

// How many seconds the sound may be from the drawing. A beat can be seen to strike, but tones are
// only limited by the precision of floats.
const longest_lead_of_beats = 0.03
const longest_lead_of_tones = 1000.0

pub type Synth {
  players: List<Player>,
  // The speed in the last score, and how many seconds the sound is past the moment that it was for.
  speed: F64 = 1.0,
  lead: F64 = 0.0,
  volume: Level = 0,
  wanted_volume: Level = 0,
  peak: F32 = 0.0,
}
  claim @players.size == most_voices

pub fn Synth.new() -> Synth { Synth { players: ring_pitches.map(pitch => Player(pitch)) } }

// A score never comes at just the moment that it's for, and a millisecond is several cycles of a
// tone. So every cue is moved on by the same time, to where the sound has got. Then the voices that
// are playing are in step already, and one that joins them is too.
pub fn Synth.follow(edit self, score: Score) {
  claim every id, cue in score.cues { id < most_voices and @players[id].follows(cue) }

  @lead = @lead_over(score)
  @speed = score.speed
  for id, cue in score.cues { @players[id].follow(cue.map(it => it.after(@lead))) }
}

// How many seconds the sound is past a new score's moment. It's zero for a first score, and for one
// that's too far from the sound, which sends every voice back to where the drawing has it.
fn Synth.lead_over(self, score: Score) -> F64 {
  // The speed may have changed, so the two are compared in the mortar's seconds. Since the last
  // score's moment, the sound has played `played` of those, and the new one's is `passed` later.
  passed = score.passed else return 0.0
  played = @lead * @speed
  lead = (played - passed) / score.speed

  has_beats = score.cues.any(cue => cue?.band == :beats)
  longest = if has_beats { longest_lead_of_beats } else { longest_lead_of_tones }
  if lead.abs() <= longest { lead } else { 0.0 }
}

pub fn Synth.set_volume(edit self, volume: Level) {
  claim @wanted_volume == volume

  @wanted_volume = volume
}

// Returns the loudest sample since the last call.
pub fn Synth.take_peak(edit self) -> F32 { replace(edit @peak, 0.0) }

spec fn Synth.is_mixed_into(self, output: F32) -> Bool {
  (every player in @players { player.is_at_its_wave() })
    and is_average(
      output,
      @players.sum(it => it.sample * it.weight()),
      @players.sum(it => it.weight()),
      @volume,
    )
}

// Says that the volume has moved a step toward the one that's wanted for each sample.
spec fn Synth.has_turned_from(self, was: Synth, samples: Int) -> Bool {
  @wanted_volume == was.wanted_volume
    and @volume == max(was.volume - samples, min(@wanted_volume, was.volume + samples))
}

pub fn Synth.fill(edit self, edit block: [F32]) {
  claim every sample in block { -0.8 <= sample <= 0.8 }
  claim if block.last() is some(latest) { @is_mixed_into(latest) }
  claim @has_turned_from(old self, block.size)

  // A voice with a cue is fully in after 1,000 samples, and one without is fully out. Its
  // loudness takes at most 3,500, from 50% to 400%, and getting into step takes at most 12,000.
  claim every id, was in old @players { @players[id].has_advanced_from(was, block.size) }

  // A browser's blocks have 128 samples, so a fade takes several, and this counts from its level.
  claim every at, sample in block {
    if every was in old @players { not was.is_on and was.level <= at + 1 } { sample == 0.0 }
  }

  for at in 0..block.size {
    block[at] = @next_sample()
    @peak = max(@peak, block[at].abs())
  }

  @lead += F64(block.size) / sample_rate
}

fn Synth.next_sample(edit self) -> F32 {
  claim -ceiling <= result <= ceiling
  claim @is_mixed_into(result) and @has_turned_from(old self, 1)
  claim every id, was in old @players { @players[id].has_advanced_from(was, 1) }
  claim if every voice in @players { voice.level == 0 } { result == 0.0 }

  for edit voice in @players { voice.advance() }
  var together = Mix()
  for at, voice in @players {
    invariant together.total == @players[..at].sum(it => it.sample * it.weight())
    invariant together.weight == @players[..at].sum(it => it.weight())

    together.add(voice.sample, voice.weight())
  }

  @volume = step_toward(@volume, @wanted_volume)
  together.output(@volume)
}
