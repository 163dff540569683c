// Adds voices together under a fixed ceiling. The mix is a weighted average, so a new voice takes a
// share of the loudness and doesn't add to it, and the sum never needs clipping.

// The largest sample that can reach the speaker, where the device's own limit is 1.
pub const ceiling: F32 = 0.8

pub const full_scale = 32_767
pub const full_level = 1000

pub type Sample = Int where -full_scale <= it <= full_scale
pub type Level = Int where 0 <= it <= full_level

// One instant of sound, from any number of voices.
pub type Mix { total: Int, weight: Int }
  claim -full_scale * @weight <= @total <= full_scale * @weight

pub fn Mix.new() -> Mix { Mix { total: 0, weight: 0 } }

pub fn Mix.add(edit self, sample: Sample, level: Level) {
  @total += sample * level
  @weight += level
}

pub fn Mix.output(self, volume: Level) -> F32 {
  claim -ceiling <= result <= ceiling

  // A lone voice gets half the room, so that it doesn't get quieter when a second joins it.
  average = @total / max(@weight, 2 * full_level)
  to_float(average * volume / full_level)
}

fn to_float(sample: Int) -> F32 {
  proved require -full_scale <= sample <= full_scale
  claim -ceiling <= result <= ceiling

  F32(sample) / F32(full_scale + 1) * ceiling
}
