// Adds voices together under a fixed ceiling. The mix is a weighted average, so a new voice takes a
// share of the room and doesn't add to it, and the sum never needs clipping.

// The largest sample that can reach the speaker, where the device's own limit is 1.
pub const ceiling: F32 = 0.8

pub const full_scale = 32_767
pub const full_level = 1000

pub type Sample = Int where -full_scale <= it <= full_scale
pub type Level = Int where 0 <= it <= full_level

// How much a voice counts for in the mix. At a loudness of 100%, it's the voice's level.
pub type Weight = Int where 0 <= it <= 4 * full_level

// One instant of sound, from any number of voices.
pub type Mix { pub readonly total: Int, pub readonly weight: Int }
  claim -full_scale * @weight <= @total <= full_scale * @weight

// Says that `output` is the average of some samples at this volume, with full scale at the ceiling.
// `total` adds up each sample times its weight, and `weight` adds up the weights. It's rounded
// toward zero, to a whole number of steps.
pub spec fn is_average(output: F32, total: Int, weight: Int, volume: Int) -> Bool {
  steps = total / max(weight, 2000) * volume / 1000
  -32_767 <= steps <= 32_767 and (F64(output) - 0.8 * F64(steps) / 32_768.0).abs() <= 1e-6
}

pub fn Mix.new() -> Mix { Mix { total: 0, weight: 0 } }

pub fn Mix.add(edit self, sample: Sample, weight: Weight) {
  claim @total == old @total + sample * weight and @weight == old @weight + weight

  @total += sample * weight
  @weight += weight
}

pub fn Mix.output(self, volume: Level) -> F32 {
  claim -ceiling <= result <= ceiling
  claim is_average(result, @total, @weight, volume)
  claim if @total == 0 or volume == 0 { result == 0.0 }

  // A lone voice at 100% gets half the room, so it doesn't get quieter when a second joins it.
  average = @total / max(@weight, 2 * full_level)
  to_float(average * volume / full_level)
}

fn to_float(sample: Int) -> F32 {
  proved require -full_scale <= sample <= full_scale
  claim -ceiling <= result <= ceiling
  claim (F64(result) - 0.8 * F64(sample) / 32_768.0).abs() <= 1e-6
  claim if sample == 0 { result == 0.0 }

  F32(sample) / F32(full_scale + 1) * ceiling
}
