// The sound of one pestle. It thumps once a cycle at any frequency, so a tone really is its thumps
// run together.
import math { tau }
import ./mix { Level, Sample, Weight, full_level, full_scale }
import ./score { Cue }

pub const sample_rate = 48_000.0

// A tone that's out of step is moved by one nudge for each sample, since a jump would click. That's
// two cycles a second, and it never has more than half a cycle to go.
const nudges_in_a_cycle = 24_000.0
type Nudges = Int where -12_000 <= it <= 12_000

// A strike that has just been played isn't played again if a cue puts it off by up to this long.
const same_strike_seconds = 0.25

// How far a seam closes for each sample, so that the widest is gone in about 10 ms.
const seam_step = 0.002

pub type Player {
  // The pitch that a single thump rings at, which tells one pestle from another.
  ring_hertz: F64,
  pub readonly is_on: Bool = false,
  pub readonly level: Level = 0,
  // The weight that it has at full level, which follows the voice's loudness a step at a time.
  pub readonly gain: Weight = full_level,
  pub readonly wanted_gain: Weight = full_level,
  pub readonly sample: Sample = 0,
  pub readonly hertz: F64 = 1.0,
  phase: F64 = 0.0,
  // How far the phase is behind its cue's.
  behind: Nudges = 0,
  seconds_since_strike: F64 = 1.0,
  // A new frequency has another shape, and jumping to it would click. So the wave is pulled this
  // part of the way to 1, or to -1 if it's negative, to meet the one before.
  seam: F64 = 0.0,
}

pub fn Player.new(ring_hertz: F64) -> Player { Player { ring_hertz } }

pub spec fn Player.follows(self, next: Cue?) -> Bool {
  cue = next else return not @is_on
  @is_on and identical(@hertz, cue.hertz) and @wanted_gain == 10 * cue.loudness
}

// With no cue, the player fades out at the last frequency that could be heard.
pub fn Player.follow(edit self, next: Cue?) {
  claim @follows(next) and @level == old @level

  // A cue never makes the sound jump, and a voice that was silent comes in at its own loudness.
  claim @weight() == (old self).weight()
  claim if @level == 0 and @is_on { @gain == @wanted_gain }

  @is_on = next is not none
  cue = next else return
  last_wave = @wave()
  @hertz = cue.hertz
  @wanted_gain = cue.loudness * full_level / 100
  if @level == 0 {
    @gain = @wanted_gain
    @phase = cue.phase
    @behind = 0
    @seam = 0.0
    @seconds_since_strike = cue.phase / cue.hertz
    return
  }

  // Moving the short way round, even past 0 or 1, means that no strike is repeated or skipped.
  // Beats can move at once, since a thump rings on whatever the phase.
  gap = (cue.phase - @phase + 0.5).floor_mod(1.0) - 0.5
  nudges = (gap * nudges_in_a_cycle).to_int_clamped(-12_000, 12_000)
  @behind = if cue.band == :tone { nudges } else { 0 }
  @phase += gap - F64(@behind) / nudges_in_a_cycle
  if @phase < -same_strike_seconds * @hertz { @phase = @phase.floor_mod(1.0) }
  @seam = seam_between(last_wave, @shape())
}

fn seam_between(wave: F64, shape: F64) -> F64 {
  (wave - shape) / if wave > shape { 1.0 - shape } else { 1.0 + shape }
}

// Says that the level, the gain and the catching up have each moved a step for each sample, and
// that the cue is still being followed.
pub spec fn Player.has_faded_from(self, was: Player, samples: Int) -> Bool {
  @is_on == was.is_on
    and identical(@hertz, was.hertz)
    and @wanted_gain == was.wanted_gain
    and @gain == max(was.gain - samples, min(@wanted_gain, was.gain + samples))
    and @behind.abs() == max(was.behind.abs() - samples, 0)
    and @level == if @is_on { min(was.level + samples, 1000) } else { max(was.level - samples, 0) }
}

pub fn Player.weight(self) -> Weight {
  claim if @level == 0 { result == 0 }
  claim if @level == 1000 { result == @gain }
  claim if @gain == 1000 { result == @level }

  @level * @gain / full_level
}

// At level 0, the sample has no weight in the mix.
pub spec fn Player.is_at_its_wave(self) -> Bool { @level == 0 or @sample == to_sample(@wave()) }

// Moves on to the next sample.
pub fn Player.advance(edit self) {
  claim @has_faded_from(old self, 1)
  claim @is_at_its_wave()

  // A sudden change of weight would click.
  claim (@weight() - (old self).weight()).abs() <= 5

  @gain = step_toward(@gain, @wanted_gain)
  @level = step_toward(@level, if @is_on { full_level } else { 0 })
  nudge = @behind.sign()
  @behind -= nudge
  if @level == 0 { return }
  @phase += @hertz / sample_rate + F64(nudge) / nudges_in_a_cycle
  @seconds_since_strike += 1.0 / sample_rate
  @seam -= @seam.clamp(-seam_step, seam_step)
  if @phase >= 1.0 {
    @phase -= 1.0

    // A whole cycle leaves under 2% of a thump, but a cue can bring the next strike forward.
    if @thump_left() > 0.02 {
      cut_off = @wave()
      @seconds_since_strike = 0.0
      @seam = seam_between(cut_off, @shape())
    }

    // A strike that's overdue, because a cue moved the phase, still plays from its beginning.
    @seconds_since_strike = min(@phase / @hertz, 1.0 / sample_rate)
  }

  @sample = to_sample(@wave())
}

// The clamp cuts nothing from a wave that's from -1 to 1. The prover can't follow `sin` or `exp`,
// so it's player.tests that shows that a wave always is.
fn to_sample(wave: F64) -> Sample {
  claim if -1.0 <= wave <= 1.0 { (F64(result) - 32_767.0 * wave).abs() <= 1.001 }

  (wave * F64(full_scale)).to_int_clamped(-full_scale, full_scale)
}

// A level or a gain moves one step for each sample, so a fade from silence takes about 20 ms.
pub fn step_toward(from: Int, goal: Int) -> Int { from + (goal - from).sign() }

fn Player.wave(self) -> F64 { (1.0 - @seam.abs()) * @shape() + @seam }

// Between 40 and 120 Hz a thump runs out of time to ring, so it gives way to a smooth pulse.
fn Player.shape(self) -> F64 {
  blur = (@hertz - 40.0) / 80.0
  if blur <= 0.0 { return @thump() }
  if blur >= 1.0 { return @pulse() }
  (1.0 - blur) * @thump() + blur * @pulse()
}

// Quick thumps are cut shorter, to stay distinct.
fn Player.thump_left(self) -> F64 { (-@seconds_since_strike * max(24.0, 4.0 * @hertz)).exp() }

// A low ring, and a stony knock that dies sooner.
fn Player.thump(self) -> F64 {
  loudness = @thump_left()
  angle = tau * @ring_hertz * @seconds_since_strike
  loudness * (0.7 * angle.sin() + 0.3 * loudness * loudness * (4.3 * angle).sin())
}

// The sum of all the harmonics, where each is `falloff` times the one before. High tones have fewer
// of them, so none is loud enough to alias, and are softer, so they don't hurt.
fn Player.pulse(self) -> F64 {
  falloff = (-@hertz / 300.0).exp()
  angle = tau * @phase
  shape = (1.0 - falloff * falloff) * angle.sin()
    / (1.0 - 2.0 * falloff * angle.cos() + falloff * falloff)
  shape * 0.7 / (1.0 + @hertz / 1500.0)
}
