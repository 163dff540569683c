// The sound of one pestle. It thumps once a cycle at any frequency, so a tone really is its thumps
// run together. It runs on the browser's audio thread.
import math { tau }
import ./mix { Level, Sample, Weight, full_level, full_scale }
import ./score { Cue }
import ./seam { Seam }

pub const sample_rate = 48_000.0

// A tone that's out of step is moved by one nudge for each sample, since a jump would click. That's
// two cycles a second, and it never has more than half a cycle to go.
const nudges_in_a_cycle = 24_000.0
type Nudges = Int where -12_000 <= it <= 12_000

// A strike that has just been played isn't played again if a cue puts it off by up to this long.
const same_strike_seconds = 0.25

pub type Player {
  // The pitch that a single thump rings at, which tells one pestle from another.
  ring_hertz: F64,
  pub readonly is_on: Bool = false,
  pub readonly level: Level = 0,
  // The weight that it has at full level, which follows the voice's loudness a step at a time.
  pub readonly gain: Weight = full_level,
  pub readonly wanted_gain: Weight = full_level,
  pub readonly sample: Sample = 0,
  pub readonly hertz: F64 = 1.0,
  // It strikes when this reaches 1. A cue can put it past that, or below 0.
  phase: F64 = 0.0,
  // How far the phase is behind its cue's.
  behind: Nudges = 0,
  seconds_since_strike: F64 = 1.0,
  seam: Seam = Seam.closed(),
}

pub fn Player.new(ring_hertz: F64) -> Player { Player { ring_hertz } }

pub fn Player.weight(self) -> Weight {
  claim if @level == 0 { result == 0 }
  claim if @level == 1000 { result == @gain }
  claim if @gain == 1000 { result == @level }

  @level * @gain / full_level
}

pub spec fn Player.follows(self, next: Cue?) -> Bool {
  cue = next else return not @is_on
  @is_on and identical(@hertz, cue.hertz) and @wanted_gain == 10 * cue.loudness
}

// With no cue, the player fades out at the last frequency that could be heard.
pub fn Player.follow(edit self, next: Cue?) {
  claim @follows(next) and @level == old @level

  // A cue never makes the sound jump, and a voice that was silent comes in at its own loudness.
  claim @weight() == (old self).weight()
  claim if @level == 0 and @is_on { @gain == @wanted_gain }

  @is_on = next is not none
  cue = next else return
  @wanted_gain = cue.loudness * full_level / 100
  if @level == 0 { @come_in(cue) } else { @change_while_sounding(cue) }
}

// Nothing is heard at level 0, so the player can jump straight to its cue.
fn Player.come_in(edit self, cue: Cue) {
  @gain = @wanted_gain
  @hertz = cue.hertz
  @phase = cue.phase
  @behind = 0
  @seconds_since_strike = cue.phase / cue.hertz
  @seam = Seam.closed()
}

fn Player.change_while_sounding(edit self, cue: Cue) {
  last_wave = @wave()
  @hertz = cue.hertz
  @start_getting_into_step(cue)
  @seam = Seam.between(last_wave, @shape())
}

// A tone is left to close its gap by nudges. Beats can move at once, since a thump rings on
// whatever the phase.
fn Player.start_getting_into_step(edit self, cue: Cue) {
  // Moving the short way round, even past 0 or 1, means that no strike is repeated or skipped.
  gap = (cue.phase - @phase + 0.5).floor_mod(1.0) - 0.5
  nudges = (gap * nudges_in_a_cycle).to_int_clamped(-12_000, 12_000)
  @behind = if cue.band == :tone { nudges } else { 0 }
  @phase += gap - F64(@behind) / nudges_in_a_cycle

  // A phase below 0 holds back the strike that's due at 0, which has been played already.
  if @phase < -same_strike_seconds * @hertz { @phase = @phase.floor_mod(1.0) }
}

// Says that the player has gone on following its cue for this many samples.
pub spec fn Player.has_advanced_from(self, was: Player, samples: Int) -> Bool {
  @has_same_cue_as(was) and @has_faded_from(was, samples) and @has_caught_up_from(was, samples)
}

spec fn Player.has_same_cue_as(self, was: Player) -> Bool {
  @is_on == was.is_on and identical(@hertz, was.hertz) and @wanted_gain == was.wanted_gain
}

// Says that the level and the gain have each moved a step for each sample.
spec fn Player.has_faded_from(self, was: Player, samples: Int) -> Bool {
  @gain == max(was.gain - samples, min(@wanted_gain, was.gain + samples))
    and @level == if @is_on { min(was.level + samples, 1000) } else { max(was.level - samples, 0) }
}

// Says that it's a nudge nearer to being in step for each sample.
spec fn Player.has_caught_up_from(self, was: Player, samples: Int) -> Bool {
  @behind.abs() == max(was.behind.abs() - samples, 0)
}

// At level 0, the sample has no weight in the mix.
pub spec fn Player.is_at_its_wave(self) -> Bool { @level == 0 or @sample == to_sample(@wave()) }

// Moves on to the next sample.
pub fn Player.advance(edit self) {
  claim @has_advanced_from(old self, 1)
  claim @is_at_its_wave()

  // A sudden change of weight would click.
  claim (@weight() - (old self).weight()).abs() <= 5

  @fade_a_step()
  nudge = @take_nudge()
  if @level == 0 { return }
  @phase += @hertz / sample_rate + nudge
  @seconds_since_strike += 1.0 / sample_rate
  @seam.close_a_step()
  if @phase >= 1.0 { @strike() }
  @sample = to_sample(@wave())
}

fn Player.fade_a_step(edit self) {
  @gain = step_toward(@gain, @wanted_gain)
  @level = step_toward(@level, if @is_on { full_level } else { 0 })
}

// A level or a gain moves one step for each sample, so a fade from silence takes about 20 ms.
pub fn step_toward(from: Int, goal: Int) -> Int { from + (goal - from).sign() }

// Returns the part of a cycle by which this sample is nudged, which is zero once it's in step.
fn Player.take_nudge(edit self) -> F64 {
  nudge = @behind.sign()
  @behind -= nudge
  F64(nudge) / nudges_in_a_cycle
}

fn Player.strike(edit self) {
  @phase -= 1.0

  // A whole cycle leaves under 2% of a thump, but a cue can bring the next strike forward.
  if @thump_left() > 0.02 {
    cut_off = @wave()
    @seconds_since_strike = 0.0
    @seam = Seam.between(cut_off, @shape())
  }

  // A strike that's overdue, because a cue moved the phase, still plays from its beginning.
  @seconds_since_strike = min(@phase / @hertz, 1.0 / sample_rate)
}

// The clamp cuts nothing from a wave that's from -1 to 1. The prover can't follow `sin` or `exp`,
// so it's player.tests that shows that a wave always is.
fn to_sample(wave: F64) -> Sample {
  claim if -1.0 <= wave <= 1.0 { (F64(result) - 32_767.0 * wave).abs() <= 1.001 }

  (wave * F64(full_scale)).to_int_clamped(-full_scale, full_scale)
}

fn Player.wave(self) -> F64 { @seam.wave_for(@shape()) }

// Between 40 and 120 Hz a thump runs out of time to ring, so it gives way to a smooth pulse.
fn Player.shape(self) -> F64 {
  blur = (@hertz - 40.0) / 80.0
  if blur <= 0.0 { return @thump() }
  if blur >= 1.0 { return @pulse() }
  (1.0 - blur) * @thump() + blur * @pulse()
}

// Quick thumps are cut shorter, to stay distinct.
fn Player.thump_left(self) -> F64 { (-@seconds_since_strike * max(24.0, 4.0 * @hertz)).exp() }

// A low ring, and a stony knock that dies sooner.
fn Player.thump(self) -> F64 {
  left = @thump_left()
  angle = tau * @ring_hertz * @seconds_since_strike
  left * (0.7 * angle.sin() + 0.3 * left * left * (4.3 * angle).sin())
}

// The sum of all the harmonics, where each is `falloff` times the one before. High tones have fewer
// of them, so none is loud enough to alias, and are softer, so they don't hurt.
fn Player.pulse(self) -> F64 {
  falloff = (-@hertz / 300.0).exp()
  angle = tau * @phase
  shape = (1.0 - falloff * falloff) * angle.sin()
    / (1.0 - 2.0 * falloff * angle.cos() + falloff * falloff)
  shape * 0.7 / (1.0 + @hertz / 1500.0)
}
