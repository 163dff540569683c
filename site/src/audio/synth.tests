import math { tau }
import ../fraction { whole }
import ../helpers { mortar_of }
import ../mortar { Loudness, Mortar }
import ../rate
import ../timeline { Timeline }
import ./conductor { Conductor }

// A page with its sound on, which cues its synth after each change as the speaker does.
type Rehearsal { synth: Synth, conductor: Conductor, timeline: Timeline, now: Duration = 0s }

fn Rehearsal.new(mortar: Mortar, speed: Int = 1, volume: Level = 700) -> Rehearsal {
  var page = Rehearsal { synth: Synth(), conductor: Conductor(), timeline: Timeline(whole(speed)) }
  page.synth.set_volume(volume)
  page.change(mortar, speed)
  page
}

// This one is at full volume, and 50 ms in, so its voices have faded in.
fn Rehearsal.under_way(mortar: Mortar, speed: Int = 1) -> Rehearsal {
  var page = Rehearsal(mortar, speed: speed, volume: 1000)
  _ = page.hear(50ms)
  page
}

// The page can only guess when a cue will be heard, and is out by `error`.
fn Rehearsal.change(edit self, mortar: Mortar, speed: Int = 1, error: Duration = 0s) {
  if @timeline.speed != whole(speed) { @timeline.change_speed(whole(speed), @now) }
  @synth.follow(@conductor.score(mortar, @timeline, @now + error))
}

// A score with none before it sends the voices to just its moment, wherever the sound has got.
fn Rehearsal.jump_to(edit self, mortar: Mortar, moment: Duration) {
  @conductor = Conductor()
  @synth.follow(@conductor.score(mortar, @timeline, moment))
}

fn Rehearsal.hear(edit self, time: Duration) -> List<F32> {
  var samples = List.filled(time.ms() * 48, F32(9.0))
  @synth.fill(edit samples)
  @now += time
  samples
}

fn Rehearsal.hear_a_second_later(edit self) -> List<F32> {
  _ = @hear(1s)
  @hear(100ms)
}

fn with_loudness(take mortar: Mortar, id: Int, loudness: Loudness) -> Mortar {
  mortar.set_loudness(id, loudness)
  mortar
}

fn with_muted(take mortar: Mortar, id: Int) -> Mortar {
  mortar.set_muted(id, true)
  mortar
}

fn height(samples: [F32]) -> F64 {
  F64(samples.map(it => it.abs()).max() else panic("no samples"))
}

fn steepest(samples: [F32]) -> F64 {
  height(List.filled_by(samples.size - 1, at => samples[at + 1] - samples[at]))
}

fn sharpest_bend(samples: [F32]) -> F64 {
  height(List.filled_by(samples.size - 2, at => {
    samples[at] - 2.0 * samples[at + 1] + samples[at + 2]
  }))
}

// A thump is a loud sample after at least 20 ms without one.
fn count_thumps(samples: [F32]) -> Int {
  var thumps = 0, last_loud = 0
  for at, sample in samples {
    if sample.abs() < 0.15 { continue }
    if at - last_loud > 960 { thumps += 1 }
    last_loud = at
  }

  thumps
}

fn strength_at(samples: [F32], hertz: F64) -> F64 {
  var sine = 0.0, cosine = 0.0
  for at, sample in samples {
    angle = tau * hertz * F64(at) / 48_000.0
    sine += F64(sample) * angle.sin()
    cosine += F64(sample) * angle.cos()
  }

  2.0 * sine.hypot(cosine) / F64(samples.size)
}

// A thump cuts off the last of the one before, and rounding can move that by a sample.
fn is_same_sound(one: [F32], other: [F32]) -> Bool {
  var was_apart = false
  for at, sample in one {
    is_apart = (sample - other[at]).abs() > 0.001
    if is_apart and was_apart { return false }
    was_apart = is_apart
  }

  true
}

// Whether two loops of sound are the same, but for where they start.
fn is_same_loop(one: [F32], other: [F32]) -> Bool {
  twice = other + other
  for start in 0..other.size {
    if is_same_sound(one, twice[start..start + other.size]) { return true }
  }

  false
}

test "two meals a day, at two days a second, thump four times a second" {
  var page = Rehearsal.under_way(mortar_of(["two meals a day"]), speed: 172_800)
  expect count_thumps(page.hear(2s)) == 8
}

test "sped-up heartbeats and breaths are two pitches, with nothing between them" {
  var page = Rehearsal.under_way(mortar_of(["70 bpm", "15 breaths a minute"]), speed: 600)
  samples = page.hear(200ms)
  expect strength_at(samples, 700.0) > 0.1 and strength_at(samples, 150.0) > 0.1
  for hertz in [75.0, 145.0, 350.0, 705.0] { expect strength_at(samples, hertz) < 0.001 }
}

test "a tone repeats at its own frequency, from the lowest to the highest" {
  hertz = each(20, 40, 80, 120, 1000, 16_000)
  var page = Rehearsal.under_way(mortar_of(["1 Hz"]), speed: hertz)
  samples = page.hear(100ms)
  period = 48_000 / hertz
  expect samples.any(it => it.abs() > 0.01)
  for at in 0..period { expect (samples[at] - samples[at + period]).abs() < 0.01 }
}

test "a voice that's too slow, too high or muted makes no sound at all" {
  var mortar = mortar_of(["once every 11 seconds", "20 kHz", "440 Hz"])
  var page = Rehearsal.under_way(mortar)
  mortar.set_muted(2, true)
  page.jump_to(mortar, 50ms)
  _ = page.hear(25ms)
  expect page.hear(100ms).all(it => it == 0.0)
}

test "cues that come a little early or late neither repeat a strike nor lose one" {
  mortar = mortar_of(["4 Hz"])
  var page = Rehearsal.under_way(mortar), samples = List<F32>()
  for step in 0..200 {
    error = if step % 2 == 0 { 12ms } else { -12ms }
    page.jump_to(mortar, 50ms + 10ms * step + error)
    samples.append(page.hear(10ms))
  }

  expect count_thumps(samples) == 8
}

test "eight voices in unison are no louder than two, and aren't distorted" {
  var two = Rehearsal.under_way(mortar_of(["200 Hz"; 2]))
  var eight = Rehearsal.under_way(mortar_of(["200 Hz"; 8]))
  expect two.hear(20ms) == eight.hear(20ms)
  expect 0.4 < eight.synth.take_peak() <= 0.8
}

test "half the volume is half the height" {
  var page = Rehearsal.under_way(mortar_of(["200 Hz"]))
  loud = strength_at(page.hear(20ms), 200.0)
  page.synth.set_volume(500)
  _ = page.hear(20ms)
  expect strength_at(page.hear(20ms), 200.0).is_near(loud / 2.0, 0.001)
}

type Hertz = Int where 1 <= it < 20_000
type Chord = List<Hertz> where 1 <= it.size <= 8

test "the sound is the average of what each voice makes alone" (chord: Chord) {
  mortar = mortar_of(chord.map(hertz => "{hertz} Hz"))
  var together = Rehearsal.under_way(mortar), total = List.filled(96, 0.0)
  for voice in mortar.voices {
    var solo = copy mortar
    for other in mortar.voices { solo.set_muted(other.id, other.id != voice.id) }
    var alone = Rehearsal.under_way(solo)

    // A lone voice has half the room.
    for at, sample in alone.hear(2ms) { total[at] += 2.0 * F64(sample) }
  }

  for at, sample in together.hear(2ms) {
    expect F64(sample).is_near(total[at] / F64(max(chord.size, 2)), 1e-4)
  }
}

test "a lone tone or beat is half as high at 50%, and twice as high from 200%" {
  (loudness, factor) = each((50, 0.5), (200, 2.0), (400, 2.0))
  mortar = mortar_of([each("440 Hz", "2 Hz")])
  var usual = Rehearsal.under_way(mortar)
  var changed = Rehearsal.under_way(with_loudness(mortar, 0, loudness))
  expected = usual.hear(600ms)
  expect height(expected) > 0.2
  for at, sample in changed.hear(600ms) {
    expect F64(sample).is_near(factor * F64(expected[at]), 1e-4)
  }
}

// How strong 470 Hz is next to 300 Hz.
fn balance(edit page: Rehearsal) -> F64 {
  samples = page.hear(100ms)
  strength_at(samples, 470.0) / strength_at(samples, 300.0)
}

test "a change of loudness sets a voice's strength next to another's within 73 ms" {
  (from, to) = (each(50, 100, 200, 400), each(50, 100, 200, 400))
  mortar = mortar_of(["300 Hz", "470 Hz"])
  var usual = Rehearsal.under_way(mortar)
  var page = Rehearsal.under_way(with_loudness(mortar, 1, from))
  page.jump_to(with_loudness(mortar, 1, to), 50ms)
  _ = page.hear(73ms)
  expect (balance(edit page) / balance(edit usual)).is_near(F64(to) / 100.0, 0.001)
}

test "a change of loudness doesn't click, wherever in the wave it comes" {
  (from, to) = each((50, 400), (400, 50), (100, 200))
  mortar = mortar_of(["130 Hz"])
  var page = Rehearsal.under_way(with_loudness(mortar, 0, from))
  var samples = page.hear(1ms * each(1..=8))
  page.change(with_loudness(mortar, 0, to), error: 60ms - page.now)
  samples.append(page.hear(100ms))
  var loudest = Rehearsal.under_way(with_loudness(mortar, 0, 400))
  expect sharpest_bend(samples) < sharpest_bend(loudest.hear(100ms)) + 0.001
}

test "the loudness of a voice that isn't sounding makes no difference" {
  var mortar = mortar_of(["7 Hz", "300 Hz", "one birthday a year", "20 kHz", "440 Hz"])
  mortar.set_muted(4, true)
  var usual = Rehearsal.under_way(mortar)
  var changed = Rehearsal.under_way(with_loudness(mortar, each(2, 3, 4), 400))
  expect changed.hear(200ms) == usual.hear(200ms)
}

test "a voice at 400% is muted as quickly as any, and leaves nothing to the next in its color" {
  mortar = mortar_of(["440 Hz"])
  var usual = Rehearsal.under_way(mortar), loud = Rehearsal.under_way(with_loudness(mortar, 0, 400))
  for (next, moment) in [(Mortar(), 50ms), (copy mortar, 1s)] {
    usual.jump_to(next, moment)
    loud.jump_to(next, moment)
    _ = (usual.hear(21ms), loud.hear(21ms))
    expect loud.hear(20ms) == usual.hear(20ms)
  }
}

type Choir = List<(Hertz, Loudness)> where 1 <= it.size <= 8

test "each voice is as high as its setting, and all give way together past 200%" (choir: Choir) {
  var mortar = mortar_of(choir.map(((hertz, _)) => "{hertz} Hz")), total = List.filled(96, 0.0)
  for id, (_, loudness) in choir { mortar.set_loudness(id, loudness) }
  for voice in mortar.voices {
    var solo = with_loudness(mortar, voice.id, 100)
    for other in mortar.voices { solo.set_muted(other.id, other.id != voice.id) }
    var alone = Rehearsal.under_way(solo)
    for at, sample in alone.hear(2ms) { total[at] += F64(voice.loudness) / 100.0 * F64(sample) }
  }

  var together = Rehearsal.under_way(mortar)
  fit = min(1.0, 200.0 / F64(choir.sum(it => Int(it.1))))
  for at, sample in together.hear(2ms) { expect F64(sample).is_near(fit * total[at], 1e-4) }
}

test "a voice that joins another at the same pitch adds to it" {
  both = mortar_of(["fork: 3,520 Hz", "flute: 3,520 Hz"])
  before = each(
    with_muted(both, 1),
    mortar_of(["fork: 3,520 Hz"]),
    mortar_of(["fork: 3,520 Hz", "flute: 3,000 Hz"]),
  )
  var page = Rehearsal(both)
  for try_number in 1..=10 {
    page.change(before)
    _ = page.hear(97ms)
    page.change(both, error: 1ms * try_number)
    expect height(page.hear_a_second_later()).is_near(0.117, 0.001)
  }
}

test "an octave is the same whether its top is unmuted or dialed into hearing" {
  both = with_loudness(mortar_of(["low: 220 Hz", "high: 440 Hz"]), 1, 50)
  (before, speed) = each((with_muted(both, 1), 1), (both, 50))
  var page = Rehearsal(before, speed: speed)
  _ = page.hear(97ms)
  page.change(both, error: 1ms * each(1..=10))
  expect strength_at(page.hear_a_second_later(), 440.0).is_near(0.135, 0.001)
}

test "two equal rates never sound an octave too high" {
  both = mortar_of(["heart: 70 bpm", "pulse: seventy a minute"])
  var page = Rehearsal(with_muted(both, 1), speed: 120)
  _ = page.hear(97ms)
  page.change(both, speed: 120, error: 1ms * each(1..=10))
  samples = page.hear_a_second_later()
  expect strength_at(samples, 140.0) > 1.5 * strength_at(samples, 280.0)
}

type Place = Int where 0 <= it < 4
type Millis = Int where 0 <= it <= 60
type Change = rewrite(Place, Pitch) | mute(Place) | unmute(Place) | turn(Turn) | nothing
type Changes = List<(Change, Millis, Millis)> where it.size <= 8

// Between them, these make unisons, octaves and other intervals in and across the bands. At each of
// these speeds, the sound repeats every 200 ms, and a millisecond is a whole number of samples.
type Pitch = Int where it is 5 | 10 | 15 | 30 | 70 | 110 | 220 | 330 | 440 | 3000 | 3520 | 19_995
type Turn = Int where it is 1 | 2 | 3 | 8 | 48

test "a setup sounds as it does when the sound is turned on, however it was reached" (
  pitches: (Pitch, Pitch, Pitch, Pitch),
  changes: Changes,
) {
  set_time_limit(120s)
  (first, second, third, fourth) = pitches
  var mortar = mortar_of(["{first} Hz", "{second} Hz", "{third} Hz", "{fourth} Hz"]), speed = 1
  var page = Rehearsal(mortar)
  for (change, held, error) in changes {
    _ = page.hear(1ms * held)
    match change {
      :rewrite(id, hertz) => mortar.rewrite(id, rate.parse("{hertz} Hz"))
      :mute(id) => mortar.set_muted(id, true)
      :unmute(id) => mortar.set_muted(id, false)
      :turn(to) => speed = to
      :nothing => {}
    }

    page.change(mortar, speed: speed, error: 1ms * error)
  }

  var afresh = Rehearsal(mortar, speed: speed)
  _ = (page.hear(500ms), afresh.hear(500ms))
  expect is_same_loop(page.hear(200ms), afresh.hear(200ms))
}

test "a beat that's rewritten strikes with its pestle from a second on" {
  set_time_limit(120s)
  (from, to) = (each("0.7 Hz", "3 Hz", "441 Hz"), each("0.25 Hz", "0.4 Hz"))
  var page = Rehearsal(mortar_of([from])), afresh = Rehearsal(mortar_of([to]))
  held = 430ms * each(1..=9)
  _ = (page.hear(held), afresh.hear(held))
  page.change(mortar_of([to]))
  _ = (page.hear(1s), afresh.hear(1s))
  expect is_same_sound(page.hear(3s), afresh.hear(3s))
}

type Error = Int where -30 < it < 30

test "voices that are playing aren't moved by cues that come a little early or late" (
  errors: (Error, Error, Error),
) {
  mortar = mortar_of(["7 Hz", "31 Hz", "220 Hz", "331 Hz", "3,520 Hz"])
  var page = Rehearsal(mortar), left_alone = Rehearsal(mortar)
  for error in [errors.0, errors.1, errors.2] {
    expect is_same_sound(page.hear(50ms), left_alone.hear(50ms))
    page.change(mortar, error: 1ms * error)
  }

  expect is_same_sound(page.hear(150ms), left_alone.hear(150ms))
}

test "tones stay in step all through a glide, however late its cues are" {
  (mortar, is_rising) = (mortar_of(["2 Hz", "3 Hz", "7 Hz"]), each(true, false))
  speeds = List.filled_by(40, frame => 20 + 37 * if is_rising { frame } else { 39 - frame })
  var page = Rehearsal(mortar, speed: speeds[0]), on_time = Rehearsal(mortar, speed: speeds[0])
  for frame, speed in speeds {
    page.change(mortar, speed: speed, error: 200ms + 3ms * (frame % 5))
    on_time.change(mortar, speed: speed)
    expect is_same_sound(page.hear(16ms), on_time.hear(16ms))
  }
}

test "a beat that has drifted from its pestle goes back to it, with the tones in step" {
  mortar = mortar_of(["3 Hz", "221 Hz"])
  drift = each(31ms, -31ms, 140ms)
  var page = Rehearsal(mortar), drawn = Rehearsal(mortar)
  _ = page.hear(200ms)
  page.change(mortar, error: drift)
  _ = (page.hear(800ms), drawn.hear(1s + drift))
  expect is_same_sound(page.hear(400ms), drawn.hear(400ms))
}

test "a tone doesn't click as it gets into step" {
  mortar = mortar_of(["130 Hz"])
  var page = Rehearsal.under_way(mortar)
  var samples = page.hear(20ms)
  usual_bend = sharpest_bend(samples)
  page.jump_to(mortar, 1ms * each(1..=8))
  samples.append(page.hear(300ms))

  // For a while it's up to 2 Hz higher, which bends it 3% more.
  expect sharpest_bend(samples) < 1.04 * usual_bend
}

test "a tone doesn't click when it's dialed down from 50 seconds each second to real time" {
  both = mortar_of(["low: 219 Hz", "high: 438 Hz"])
  var page = Rehearsal(both, speed: 50)
  before = page.hear(1ms * each(30..40))
  page.change(both)
  after = page.hear(100ms)
  expect F64(after[0] - before[before.size - 1]).abs()
    <= max(steepest(before), steepest(after[1..]))
}

test "a tone doesn't click when it's rewritten as a beat" {
  var page = Rehearsal(mortar_of(["130 Hz"]))
  before = page.hear(1ms * each(30..40))
  page.change(mortar_of(["2 Hz"]))
  expect steepest(before + page.hear(20ms)) < 1.1 * steepest(before)
}
