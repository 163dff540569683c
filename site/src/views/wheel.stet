// One cycle of a pair's pattern, bent into a circle. Each voice has a ring with a mark for every
// strike, and a hand passes each mark as its pestle lands.
import ../fraction { whole }
import ../mortar { Pair }
import ../pattern { Pattern }
import ../playback
import ../wording
import ./polar { Point }

// Past this many turns a second, the hand would only flicker.
const fastest_hand = 2.0

// How many marks each ring has. It needn't be whole where a mark stands for several strikes.
data Marks { slow: F64, fast: F64 }

fn ring(count: F64, inner: F64, outer: F64) -> Text {
  List
    .filled_by(
      count.ceil().to_int_clamped(),
      mark => polar.spoke(inner, outer, 360.0 * F64(mark) / count),
    )
    .join(" ")
}

fn elbow_at(marks: Marks, phase: F64) -> Point { polar.point(68.0, 360.0 * marks.slow * phase) }

// The tip of two joined arms, each of which turns once for every mark of its voice.
fn pen_at(marks: Marks, phase: F64) -> Point {
  elbow = elbow_at(marks, phase)
  forearm = polar.point(48.0, 360.0 * marks.fast * phase)
  Point { x: elbow.x + forearm.x, y: elbow.y + forearm.y }
}

fn flower(marks: Marks) -> Text {
  steps = (marks.fast * 48.0).to_int_clamped(240, 4800)
  "M{List.filled_by(steps + 1, step => pen_at(marks, F64(step) / F64(steps)).in_path()).join(" ")}"
}

pub view Wheel(pair: Pair, cycle: Pattern, is_projected: Bool = false) {
  live per_mark = cycle.strikes_per_mark()
  live marks = Marks { slow: cycle.slow.to_float(), fast: cycle.fast.over(@per_mark).to_float() }

  <figure class="wheel">
    <svg
      viewBox="-170 -170 340 340"
      role="img"
      aria-label="The pattern of {pair.fast().name} against {pair.slow().name}"
    >
      <circle class="track" r="155"/>
      <circle class="track" r="132"/>
      <path class="flower" d={flower(@marks)} stroke-width={(18.0 / @marks.fast).clamp(0.22, 1.3)}/>
      <g class="slow voice-{pair.slow().id}"><Ring count={@marks.slow} radius={132.0}/></g>
    </svg>
    <MovingParts pair={pair} cycle={cycle} marks={@marks}/>
    <figcaption>
      if @per_mark == whole(1) {
        "Each mark is one strike. "
      } else {
        "Each outer mark is {wording.number(@per_mark)} strikes. "
      }
      if not is_projected {
        "The curve is traced by two joined arms, each turning once for every mark of its color."
      }
    </figcaption>
  </figure>
}

view Ring(count: F64, radius: F64) {
  <path
    class="marks"
    d={ring(count, radius - 6.0, radius + 6.0)}
    stroke-width={min(7.0, 330.0 / count)}
  />
}

// This is a layer of its own, so that the curve isn't painted again on every frame.
view MovingParts(pair: Pair, cycle: Pattern, marks: Marks) {
  live turning = playback.time.motion(pair.slow().rate.per_second.over(cycle.slow))
  live striking = playback.time.motion(pair.fast().rate.per_second)
  live phase = playback.drawn_phase(@turning)
  live has_hand = @turning.hertz <= fastest_hand

  // Unless the cycle is exact, the fast voice gains or loses part of a mark on each turn. Its ring
  // slips by that much, so that the hand still meets every strike.
  live slips = @has_hand and not cycle.is_exact and cycle.strikes_per_mark() == whole(1)
  live slip = if @slips {
    (playback.drawn_phase(@striking) - @phase * marks.fast).floor_mod(1.0)
  } else {
    0.0
  }

  <svg class="moving" viewBox="-170 -170 340 340" aria-hidden="true">
    <g
      class="fast voice-{pair.fast().id}"
      transform="rotate({(-360.0 * @slip / marks.fast).round_to(2)})"
    >
      <Ring count={marks.fast} radius={155.0}/>
    </g>
    if @has_hand { <Hand pair={pair} marks={marks} phase={@phase}/> }
  </svg>
}

view Hand(pair: Pair, marks: Marks, phase: F64) {
  (elbow, pen) = (elbow_at(marks, phase), pen_at(marks, phase))

  <path
    class="hand"
    d={polar.spoke(120.0, 167.0, 0.0)}
    transform="rotate({(360.0 * phase).round_to(1)})"
  />
  <path class="arm voice-{pair.slow().id}" d="M0,0 L{elbow.in_path()}"/>
  <path class="arm voice-{pair.fast().id}" d="M{elbow.in_path()} L{pen.in_path()}"/>
  <circle class="pen" cx={pen.x} cy={pen.y} r="4"/>
}
