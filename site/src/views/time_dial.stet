// The knob that sets the speed. Round it, each voice has an arc over the speeds where it's heard.
import ../dial { Landmark }
import ../fraction { Fraction }
import ../hearing
import ../mortar { Voice }
import ../session
import ../wording
import ./polar { Point }

const width = 460.0
const height = 345.0
const center_y = 195.0
const full_turn = 280.0
const knob_radius = 74.0
const rim_radius = 150.0

// The position follows the hand even while the speed rests on a landmark.
data Grip { pointer: Int, degrees: F64, position: F64 }

live landmarks = session.scale.landmarks()
live position = session.scale.position_of(session.speed)

fn degrees_at(place: F64) -> F64 { (place - 0.5) * full_turn }

fn point_of(event: PointerEvent) -> Point {
  zoom = width / event.width
  Point { x: event.x * zoom - width / 2.0, y: event.y * zoom - center_y }
}

// A landmark within `reach` of the place is taken instead.
fn turn_to(place: F64, reach: F64) {
  near: read Landmark? = @landmarks.first_where(it => (it.position - place).abs() <= reach)
  session.set_speed(near?.speed else session.scale.speed_at(place))
}

fn press_key(event: KeyEvent) {
  if event.alt or event.ctrl or event.meta { return }
  step = 0.1 / session.scale.decades()
  place = match event.key {
    "ArrowRight" | "ArrowUp" => @position + step
    "ArrowLeft" | "ArrowDown" => @position - step
    "PageUp" => @position + 10.0 * step
    "PageDown" => @position - 10.0 * step
    "Home" => 0.0
    "End" => 1.0
    else => return
  }

  event.prevent_default()
  turn_to(place, step / 2.0)
}

pub view TimeDial() {
  var grip: Grip? = none

  // Taking hold of the knob leaves it where it is, but a press on the scale turns it to there.
  fn take_hold(event: PointerEvent) {
    if event.button != 0 { return }
    at = point_of(event)
    if at.radius() > knob_radius {
      if at.degrees().abs() > full_turn / 2.0 + 10.0 { return }
      turn_to(at.degrees() / full_turn + 0.5, if at.radius() > rim_radius { 0.035 } else { 0.005 })
    }

    @grip = Grip { pointer: event.id, degrees: at.degrees(), position: @position }
  }

  fn drag(event: PointerEvent) {
    held = @grip else return
    if held.pointer != event.id { return }
    at = point_of(event)

    // The angle swings wildly near the center, so a move there turns nothing.
    turned = if at.radius() < 15.0 {
      0.0
    } else {
      (at.degrees() - held.degrees + 180.0).floor_mod(360.0) - 180.0
    }

    place = (held.position + turned / full_turn).clamp(0.0, 1.0)
    @grip = Grip { pointer: event.id, degrees: at.degrees(), position: place }
    if turned != 0.0 { turn_to(place, 0.005) }
  }

  <svg
    class="dial"
    class.is-held={@grip is not none}
    viewBox="{-width / 2.0} {-center_y} {width} {height}"
    role="slider"
    tabindex="0"
    aria-label="Time dial"
    aria-valuenow={(@position * 100.0).round()}
    aria-valuetext="{wording.span(session.speed)} each second"
    on.keydown={press_key(event)}
    on.pointerdown={take_hold(event)}
    on.pointermove={drag(event)}
    on.pointerup={@grip = none}
    on.pointercancel={@grip = none}
  >
    <Rim/>
    for ring, voice in session.mortar.voices {
      <Arcs
        voice={voice}
        radius={138.0 - F64(ring) * min(11.0, 58.0 / F64(session.mortar.voices.size))}
      />
    }
    <g class="knob" transform="rotate({degrees_at(@position).round_to(1)})">
      <path class="needle" d={polar.spoke(knob_radius, rim_radius, 0.0)}/>
      <circle class="knurl" r={knob_radius - 3.0} pathLength="120"/>
      <circle class="cap" r={knob_radius - 6.0}/>
      <circle class="groove" r="46"/>
      <path class="notch" d={polar.spoke(30.0, 60.0, 0.0)}/>
    </g>
    <text class="hint" y="125">"slower ↔ faster"</text>
  </svg>
}

view Rim() {
  <path class="rim" d={polar.arc(rim_radius, degrees_at(0.0), degrees_at(1.0))}/>
  for landmark in @landmarks { <LandmarkLabel landmark={landmark}/> }
}

view LandmarkLabel(landmark: Landmark) {
  degrees = degrees_at(landmark.position)
  at = polar.point(rim_radius + 23.0, degrees)

  // A label at the side is moved outward by about half its width, to clear the rim.
  shift = degrees.to_radians().sin() * (F64(landmark.label.size) * 3.0 - 4.0)

  <path class="rim" d={polar.spoke(rim_radius, rim_radius + 7.0, degrees)}/>
  <text class="landmark" x={at.x + shift} y={at.y + 5.0}>{landmark.label}</text>
}

view Arcs(voice: Voice, radius: F64) {
  fn reaches(hertz: Fraction) -> F64 {
    degrees_at(session.scale.position_of(hertz.over(voice.rate.per_second)))
  }

  blurs_at = reaches(hearing.lowest_tone())

  <g class="voice-{voice.id}">
    <path class="arc beats" d={polar.arc(radius, reaches(hearing.slowest_beat()), blurs_at)}/>
    <path class="arc tone" d={polar.arc(radius, blurs_at, reaches(hearing.top_of_hearing()))}/>
  </g>
}
