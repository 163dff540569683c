import ./fraction { whole }
import ./helpers { setup_of }
import ./setup { Setup }
import ./talk { Talk }

const heart = "seventy heartbeats a minute"
const birthday = "one birthday a year"

fn show_of(setups: [Setup]) -> Show {
  var made = Talk()
  for setup in setups { made.add(setup, "", :mortar) }
  start(made.steps) else panic("there are steps")
}

test "halfway from a second to a minute, each second holds about 7.75" {
  var show = show_of([setup_of([heart]), setup_of([heart], speed: whole(60))])
  show.go(:on, 10s)
  show.advance(11.5s)
  expect show.speed == Fraction(7_745_967, 1_000_000)
  show.advance(13s)
  expect show.speed == whole(60) and show.glide is none
}

test "the same rate in other words isn't a shared phrase, and an empty mortar shares none" {
  var show = show_of([
    setup_of([heart]),
    setup_of(["70 heartbeats a minute"], speed: whole(60)),
    setup_of([], speed: whole(2)),
    setup_of([], speed: whole(3)),
  ])
  for speed in [60, 2, 3] {
    show.go(:on, 0s)
    expect show.speed == whole(speed) and show.glide is none
  }
}

test "a glide between speeds that a float can't tell apart stays between them" {
  (low, high) = (Fraction(1, 3), Fraction(1, 3).plus(fraction.power_of_ten(-30)))
  speeds = each([low, high], [high, low], [low, low])
  var show = show_of(speeds.map(speed => setup_of([heart], speed: speed)))
  show.go(:on, 0s)
  show.advance(1s)
  expect not show.speed.is_below(low) and not high.is_below(show.speed)
}

// The dial for each set of voices ends at 10^top seconds.
table Voices | phrases: List<Text>       | top: Int {
  hearts     | ["{heart}"]               | 5
  both       | ["{heart}", "{birthday}"] | 12
  birthdays  | ["{birthday}"]            | 12
}

type Millis = Int where 0 <= it <= 4000
type Event = go(Direction) | pass(Millis)
type Saved = List<(Voices, u8)> where 1 <= it.size <= 5

test "any run of presses and waits follows a plain model" (saved: Saved, events: List<Event>) {
  var setups = List<Setup>()
  for (voices, position) in saved {
    speed = ten_to_the(F64(voices.top) * F64(position) / 256.0).times(Fraction(6, 7))
    setups.push(setup_of(voices.phrases, speed: speed))
  }

  // The model keeps the speed as a float, and multiplies it by one factor for each millisecond.
  var show = show_of(setups), now = 0s
  var place = 0, speed = show.speed.to_float(), factor = 1.0, ms_left = 0
  for event in events {
    match event {
      :go(direction) => {
        show.go(direction, now)
        next = place + (if direction == :on { 1 } else { -1 })
        if not (0 <= next < saved.size) { continue }
        goal = setups[next].speed.to_float()
        shares = saved[place].0.phrases.any(it => saved[next].0.phrases.has(it))
        speed = if shares { min(speed, 10.0.powi(saved[next].0.top)) } else { goal }
        factor = (goal / speed).pow(1.0 / 3000.0)
        ms_left = if shares { 3000 } else { 0 }
        place = next
      }
      :pass(ms) => {
        now += Duration.from_ms(ms)
        show.advance(now)
        speed *= factor.powi(min(ms, ms_left))
        ms_left -= min(ms, ms_left)
      }
    }

    expect show.place == place and (show.speed.to_float() / speed).is_near(1.0, 1e-4)
    expect ms_left > 0 or show.speed == setups[place].speed
  }
}
