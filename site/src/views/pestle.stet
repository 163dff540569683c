// One voice's pestle. It pounds for beats, blurs for a tone, creeps upward while it's too slow, and
// fades to an outline once it's too high.
import ../mortar { Heard }
import ../playback
import ./labels
import ./polar

const outline = "M0,0 C-15,0 -22,-12 -21,-30 C-20,-70 -9,-120 -9,-178 C-17,-186 -14,-205 0,-205 C14,-205 17,-186 9,-178 C9,-120 20,-70 21,-30 C22,-12 15,0 0,0 Z"
const outline_length = 205.0
const highest_lift = 44.0

// The fan steps down from its middle by a label's height for each pestle. So a label can stand just
// over its own pestle and run outward, over its neighbors' labels, however long it is.
const top_of_labels = 386.0
const label_height = 52.0

// A pestle rises for most of its cycle, and then falls as a dropped weight does.
fn height_at(phase: F64) -> F64 {
  if phase < 0.8 {
    (phase / 0.8 * 90.0).to_radians().sin().powi(2)
  } else {
    1.0 - ((phase - 0.8) / 0.2).powi(2)
  }
}

// Quick strokes are shorter, so that they shrink into a blur and don't flicker.
fn stroke_length(hertz: F64) -> F64 { highest_lift * min(1.0, 2.5 / hertz) }

// Fewer voices leave room for larger labels.
table projected_zoom(count: Int) -> F64 {
  0..=2 => 1.4
  3..=4 => 1.2
  else  => 1.0
}

pub view Pestle(heard: Heard, place: Int, count: Int, is_projected: Bool) {
  from_middle = 2 * place - (count - 1)
  zoom = if is_projected { projected_zoom(count) } else { 1.0 }

  // This runs from -1 for the leftmost pestle of a full fan to 1 for the rightmost.
  lean = F64(from_middle) / F64(max(count - 1, 4))
  (tilt, foot_y) = (lean * max(20.0, 3.5 * F64(count)), 8.0 - 8.0 * lean * lean)
  tip_height =
    foot_y + top_of_labels - highest_lift - zoom * label_height * F64(1 + from_middle.abs() / 2)
  length = tip_height / tilt.to_radians().cos()
  label_x = polar.point(length + highest_lift, tilt).x - 18.0 * F64(from_middle.sign())

  <g
    class="pestle voice-{heard.voice.id} {heard.band.name}"
    class.is-muted={heard.voice.is_muted()}
    class.leans-left={from_middle < 0}
    class.leans-right={from_middle > 0}
    transform="translate({lean * 130.0} {foot_y})"
  >
    <g transform="rotate({tilt})">
      if heard.band != :tone {
        <path class="tether" d={polar.spoke(length, length + highest_lift, 0.0)}/>
      }
      match heard.band {
        :too_slow | :beats => <Pounding heard={heard} length={length}/>
        :tone => <Blurred hertz={heard.hertz.to_float()} length={length}/>
        :too_high => <path class="trace" d={outline} transform={stretched(length)}/>
      }
    </g>
    <g class="label" transform="translate({label_x} {-tip_height - highest_lift}) scale({zoom})">
      <text class="name" y="-33.5">
        {labels.name_in_mortar(heard.voice.name, count, is_projected)}
      </text>
      <text class="band" y="-9">{labels.band(heard, is_projected)}</text>
    </g>
  </g>
}

fn stretched(length: F64) -> Text { "scale(1 {(length / outline_length).round_to(3)})" }

view Pounding(heard: Heard, length: F64) {
  live motion = playback.time.motion(heard.voice.rate.per_second)
  live phase = playback.drawn_phase(@motion)
  live lift = height_at(@phase) * stroke_length(@motion.hertz)

  <g class="body" transform="translate(0 {-@lift.round_to(1)})">
    <path class="paint" d={outline} transform={stretched(length)}/>
    <path class="shading" d={outline} transform={stretched(length)}/>
  </g>
  if heard.band == :beats {
    <Dust settled={min(1.0, @phase / min(1.0, 0.5 * @motion.hertz))}/>
  }
}

// The grains that a strike throws up. `settled` runs from 0 to 1 as they fly.
view Dust(settled: F64) {
  <g opacity={1.0 - settled}>
    <ellipse class="ripple" rx={14.0 + 34.0 * settled} ry={4.0 + 9.0 * settled}/>
    for grain in 0..8 {
      at = polar.point(F64(50 + grain * 37 % 45) * settled.sqrt(), F64(grain) * 18.0 - 63.0)
      <circle class="paint" cx={at.x} cy={at.y + 25.0 * settled * settled} r={2 + grain % 2}/>
    }
  </g>
}

view Blurred(hertz: F64, length: F64) {
  <g transform={stretched(length)}>
    for ghost in 1..=3 {
      <path class="paint ghost" d={outline} transform="translate(0 {-4 * ghost})"/>
    }
    <path class="paint humming" d={outline}/>
  </g>
  <path class="wave" d={wave(hertz)} transform="translate(0 {-length - 29.0})"/>
}

// A squiggle that gains a crest for each octave.
fn wave(hertz: F64) -> Text {
  crests = (hertz / 10.0).log2()
  points = List.filled_by(81, x => polar.Point {
    x: 0.55 * F64(x - 40),
    y: 7.0 * (F64(x - 40) / 80.0 * crests * 360.0).to_radians().sin(),
  })

  "M{points.map(it => it.in_path()).join(" ")}"
}
