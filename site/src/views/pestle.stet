// One voice's pestle. It pounds for beats, blurs for a tone, creeps upward while it's too slow, and
// fades to an outline once it's too high.
import ../mortar { Heard }
import ../playback
import ./polar

const outline = "M0,0 C-15,0 -22,-12 -21,-30 C-20,-70 -9,-120 -9,-178 C-17,-186 -14,-205 0,-205 C14,-205 17,-186 9,-178 C9,-120 20,-70 21,-30 C22,-12 15,0 0,0 Z"
const highest_lift = 70.0

// A pestle rises for most of its cycle, and then falls as a dropped weight does.
fn height_at(phase: F64) -> F64 {
  if phase < 0.8 {
    (phase / 0.8 * 90.0).to_radians().sin().powi(2)
  } else {
    1.0 - ((phase - 0.8) / 0.2).powi(2)
  }
}

// Quick strokes are shorter, so that they shrink into a blur and don't flicker.
fn stroke_length(hertz: F64) -> F64 { highest_lift * min(1.0, 2.5 / hertz) }

fn shortened(name: Str, longest: Int) -> Text {
  if name.char_count() <= longest { name } else { "{name.first_bytes(longest - 1).trim()}…" }
}

pub view Pestle(heard: Heard, place: Int, count: Int) {
  // This runs from -1 for the leftmost pestle of a full fan to 1 for the rightmost.
  lean = F64(2 * place - (count - 1)) / F64(max(count - 1, 3))
  tilt = lean * 23.0

  // Every other label is raised, so that neighbors don't overlap.
  above = polar.point(305.0, tilt)
  label = polar.Point { x: above.x, y: if count > 3 and place % 2 == 1 { -354.0 } else { above.y } }

  <g
    class="pestle voice-{heard.voice.id} {heard.band.name}"
    class.is-muted={heard.voice.is_muted()}
    transform="translate({lean * 130.0} {8.0 - 8.0 * lean * lean})"
  >
    <g transform="rotate({tilt})">
      match heard.band {
        :too_slow | :beats => <Pounding heard={heard}/>
        :tone => <Blurred hertz={heard.hertz.to_float()}/>
        :too_high => <path class="trace" d={outline}/>
      }
    </g>
    <text class="name" x={label.x} y={label.y}>
      {shortened(heard.voice.name, if count > 6 { 11 } else { 15 })}
    </text>
    <text class="band" x={label.x} y={label.y + 19.0}>{heard.label()}</text>
  </g>
}

view Pounding(heard: Heard) {
  live motion = playback.time.motion(heard.voice.rate.per_second)
  live phase = playback.drawn_phase(@motion)
  live lift = height_at(@phase) * stroke_length(@motion.hertz)

  <g class="body" transform="translate(0 {-@lift.round_to(1)})">
    <path class="paint" d={outline}/>
    <path class="shading" d={outline}/>
  </g>
  if heard.band == :beats {
    <Dust settled={min(1.0, @phase / min(1.0, 0.5 * @motion.hertz))}/>
  }
}

// The grains that a strike throws up. `settled` runs from 0 to 1 as they fly.
view Dust(settled: F64) {
  <g opacity={1.0 - settled}>
    <ellipse class="ripple" rx={14.0 + 34.0 * settled} ry={4.0 + 9.0 * settled}/>
    for grain in 0..8 {
      at = polar.point(F64(50 + grain * 37 % 45) * settled.sqrt(), F64(grain) * 18.0 - 63.0)
      <circle class="paint" cx={at.x} cy={at.y + 25.0 * settled * settled} r={2 + grain % 2}/>
    }
  </g>
}

view Blurred(hertz: F64) {
  for ghost in 1..=3 {
    <path class="paint ghost" d={outline} transform="translate(0 {-7 * ghost})"/>
  }
  <path class="paint humming" d={outline}/>
  <path class="wave" d={wave(hertz)}/>
}

// A squiggle that gains a crest for each octave.
fn wave(hertz: F64) -> Text {
  crests = (hertz / 10.0).log2()
  points = List.filled_by(81, x => polar.Point {
    x: F64(x - 40),
    y: -256.0 + 9.0 * (F64(x - 40) / 80.0 * crests * 360.0).to_radians().sin(),
  })

  "M{points.map(it => it.in_path()).join(" ")}"
}
