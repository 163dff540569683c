type Thousandths = Int where 0 <= it < 1000
type Samples = Int where 0 <= it <= 300

// A cue's frequency is a place on a logarithmic scale from 0.1 to 20,000 Hz.
type Step = cue(place: Thousandths, phase: Thousandths) | silence | play(Samples)

fn cue_at(hertz: F64, phase: F64) -> Cue {
  Cue { band: if hertz < 20.0 { :beats } else { :tone }, hertz, phase, loudness: 100 }
}

fn cue_by_place(place: Thousandths, phase: Thousandths) -> Cue {
  cue_at(0.1 * 200_000.0.pow(F64(place) / 1000.0), F64(phase) / 1000.0)
}

// Returns the height of the wave at its highest, before anything has clamped it.
fn play_unclipped(edit player: Player, samples: Int) -> F64 {
  var peak = 0.0
  for _ in 0..samples {
    player.advance()
    expect -1.0 <= player.wave() <= 1.0
    peak = max(peak, player.wave().abs())
  }

  peak
}

test "a steady voice is heard and never clipped, from the slowest beat to the highest tone" {
  ring = each(130.8, 220.0, 440.0)
  for step in 0..=100 {
    var player = Player(ring)
    player.follow(cue_at(0.1 * 199_999.0.pow(F64(step) / 100.0), 0.0))
    expect play_unclipped(edit player, 2500) > 0.04
  }
}

test "a voice is never clipped, however its cues jump about" (steps: List<Step>) {
  var player = Player(440.0)
  for step in steps {
    match step {
      :cue(place, phase) => player.follow(cue_by_place(place, phase))
      :silence => player.follow(none)
      :play(samples) => _ = play_unclipped(edit player, samples)
    }
  }
}

test "no cue makes the wave of a voice that's sounding jump" (steps: List<Step>) {
  var player = Player(440.0)
  for step in steps {
    was = copy player
    match step {
      :cue(place, phase) => player.follow(cue_by_place(place, phase))
      :silence => player.follow(none)
      :play(samples) => _ = play_unclipped(edit player, samples)
    }

    if step is not :play(_) and was.level > 0 { expect player.wave().is_near(was.wave(), 1e-9) }
  }
}

// These places are the frequencies up to 120 Hz, whose waves are all gentle.
type LowPlace = Int where 0 <= it <= 580

test "a strike that comes early makes no jump" (cues: List<(LowPlace, Thousandths, Samples)>) {
  var player = Player(130.8)
  for (place, phase, samples) in cues {
    player.follow(cue_by_place(place, phase))
    for _ in 0..samples {
      last = player.wave()
      player.advance()
      expect (player.wave() - last).abs() < 0.07
    }
  }
}
