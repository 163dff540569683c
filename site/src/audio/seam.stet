// Joins a wave to the one before it. A new frequency or an early strike gives the wave another
// shape, and jumping to that would click.

// How far a seam closes for each sample, so that the widest is gone in about 10 ms.
const closing_step = 0.002

// The wave is pulled this part of the way from its shape to 1, or to -1 if it's negative. Unlike an
// offset, a pull can't take the wave past either, so it never needs clipping.
pub type Seam { pull: F64 }

pub fn Seam.closed() -> Seam { Seam { pull: 0.0 } }

// The seam whose `wave_for(shape)` is `wave`. Its pull is the gap between the two, as a part of the
// room that the shape has on that side: up to 1 if the wave is above it, or else down to -1.
pub fn Seam.between(wave: F64, shape: F64) -> Seam {
  room = if wave > shape { 1.0 - shape } else { 1.0 + shape }
  Seam { pull: (wave - shape) / room }
}

// This is `shape + pull * room`, for a pull either way.
pub fn Seam.wave_for(self, shape: F64) -> F64 { (1.0 - @pull.abs()) * shape + @pull }

pub fn Seam.close_a_step(edit self) { @pull -= @pull.clamp(-closing_step, closing_step) }
