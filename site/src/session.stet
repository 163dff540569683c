// What the person has set up: the mortar, the speed of time, the talk, and what Undo takes back.
import extra/undo
import ./dial { Scale }
import ./fraction { Fraction, whole }
import ./links/address
import ./mortar { Loudness, Mortar, VoiceId }
import ./rate { Rate }
import ./setup { Setup }
import ./talk { Caption, Picture }
import ./work { Work }

const sweep_decades_a_second = 0.3

pub var current = address.read_work() else Work.usual()
var history = undo.History<Work>.new(max_steps: 100)

// Whether the dial is turning by itself.
pub var is_sweeping = false

pub live mortar = @current.setup.mortar
pub live scale = Scale.covering(@mortar)
pub live speed = @scale.limit(@current.setup.speed)
pub live heard = @mortar.heard_at(@speed)
pub live pair = @mortar.pair()
pub live steps = @current.talk.steps
pub live can_undo = @history.can_undo()

// What a step saves, which has the speed that's shown and heard.
pub live shown = Setup { mortar: @mortar, speed: @speed }

// This is for a link that the browser didn't load the page afresh for.
pub fn open_address() {
  @is_sweeping = false
  opened = address.read_work() else Work.usual()
  @history.change(edit @current, it => it = opened)
}

// An edit leaves the speed that's shown and heard alone, unless the dial no longer reaches it.
pub fn add(rate: Rate) {
  claim mortar.is_added(@current.setup.mortar.voices, old @current.setup.mortar.voices, rate)
  claim @current.setup.speed == old @speed and @current.talk == old @current.talk

  settle_speed()
  @history.change(edit @current, it => it.setup.mortar.add(rate))
}

pub fn rewrite(id: VoiceId, rate: Rate) {
  claim mortar.is_rewritten(
    @current.setup.mortar.voices,
    old @current.setup.mortar.voices,
    id,
    rate,
  )
  claim @current.setup.speed == old @speed and @current.talk == old @current.talk

  settle_speed()
  @history.change(edit @current, it => it.setup.mortar.rewrite(id, rate))
}

pub fn remove(id: VoiceId) {
  claim mortar.is_removed(@current.setup.mortar.voices, old @current.setup.mortar.voices, id)
  claim @current.setup.speed == old @speed and @current.talk == old @current.talk

  settle_speed()
  @history.change(edit @current, it => it.setup.mortar.remove(id))
}

pub fn set_muted(id: VoiceId, is_muted: Bool) {
  claim mortar.is_muting_set(
    @current.setup.mortar.voices,
    old @current.setup.mortar.voices,
    id,
    is_muted,
  )
  claim @current.setup.speed == old @current.setup.speed and @current.talk == old @current.talk

  @history.change(edit @current, it => it.setup.mortar.set_muted(id, is_muted))
}

pub fn set_loudness(id: VoiceId, loudness: Loudness) {
  claim mortar.is_loudness_set(@current.setup.mortar, old @current.setup.mortar, id, loudness)
  claim @current.setup.speed == old @current.setup.speed and @current.talk == old @current.talk

  @history.change(edit @current, it => it.setup.mortar.set_loudness(id, loudness))
}

pub fn choose_pair(first: VoiceId, second: VoiceId) {
  claim mortar.is_pair_chosen(@current.setup.mortar, old @current.setup.mortar, first, second)
  claim @current.setup.speed == old @current.setup.speed and @current.talk == old @current.talk

  @history.change(edit @current, it => it.setup.mortar.choose_pair(first, second))
}

pub fn set_pair_alone(is_alone: Bool) {
  claim mortar.is_pair_set_alone(@current.setup.mortar, old @current.setup.mortar, is_alone)
  claim @current.setup.speed == old @current.setup.speed and @current.talk == old @current.talk

  @history.change(edit @current, it => it.setup.mortar.set_pair_alone(is_alone))
}

pub fn unmute_pair() {
  claim mortar.is_pair_unmuted(@current.setup.mortar, old @current.setup.mortar)
  claim @current.setup.speed == old @current.setup.speed and @current.talk == old @current.talk

  @history.change(edit @current, it => it.setup.mortar.unmute_pair())
}

pub fn empty() {
  claim @current.talk == old @current.talk

  @history.change(edit @current, it => it.setup.mortar = Mortar())
}

// Puts a scene or a step on the page.
pub fn open(opened: Setup) {
  claim @current == Work { ..old @current, setup: opened } and not @is_sweeping

  @is_sweeping = false
  @history.change(edit @current, it => it.setup = opened)
}

pub fn add_step(saved: Setup, caption: Caption, picture: Picture) {
  claim talk.is_added(@current.talk.steps, old @current.talk.steps, saved, caption, picture)
  claim @current.setup == old @current.setup

  @history.change(edit @current, it => it.talk.add(saved, caption, picture))
}

pub fn save_over_step(place: Size, saved: Setup) {
  claim talk.is_saved_over(@current.talk.steps, old @current.talk.steps, place, saved)
  claim @current.setup == old @current.setup

  @history.change(edit @current, it => it.talk.save_over(place, saved))
}

pub fn recaption_step(place: Size, caption: Caption) {
  claim talk.is_recaptioned(@current.talk.steps, old @current.talk.steps, place, caption)
  claim @current.setup == old @current.setup

  @history.change(edit @current, it => it.talk.recaption(place, caption))
}

pub fn switch_step(place: Size, picture: Picture) {
  claim talk.is_switched(@current.talk.steps, old @current.talk.steps, place, picture)
  claim @current.setup == old @current.setup

  @history.change(edit @current, it => it.talk.switch(place, picture))
}

pub fn move_step(from: Size, to: Size) {
  claim talk.is_moved(@current.talk.steps, old @current.talk.steps, from, to)
  claim @current.setup == old @current.setup

  @history.change(edit @current, it => it.talk.move(from, to))
}

pub fn remove_step(place: Size) {
  claim talk.is_removed(@current.talk.steps, old @current.talk.steps, place)
  claim @current.setup == old @current.setup

  @history.change(edit @current, it => it.talk.remove(place))
}

pub fn take_back() {
  @is_sweeping = false
  @history.undo(edit @current)
}

pub fn set_speed(to: Fraction) {
  claim @current.setup.mortar == old @current.setup.mortar and @current.talk == old @current.talk
  claim @current.setup.speed == Scale.covering(@current.setup.mortar).limit(to)

  @is_sweeping = false
  turn_dial(@scale.limit(to))
}

fn turn_dial(to: Fraction) {
  claim @current
    == Work { ..old @current, setup: Setup { mortar: old @current.setup.mortar, speed: to } }

  @current.setup.speed = to
}

// A speed that's off the dial is shown as the dial's end, and mustn't come back if the dial grows.
fn settle_speed() { turn_dial(@speed) }

pub fn stop_sweep() { @is_sweeping = false }

pub fn toggle_sweep() { @is_sweeping = not @is_sweeping }

task sweep {
  run while @is_sweeping

  // Once there's nothing more to hear ahead, a sweep starts over from the first audible beat.
  if @heard.all(it => it.band == :too_high) {
    turn_dial(@mortar.first_audible_speed() else whole(1))
  }

  // This counts powers of ten and not positions, since a new voice may stretch the scale.
  var exponent = @speed.to_float().log10()
  var last_frame = await Window.next_frame()
  while exponent < F64(@scale.high) {
    now = await Window.next_frame()
    exponent += sweep_decades_a_second * min(now - last_frame, 250.0) / 1000.0
    last_frame = now
    position = (exponent - F64(@scale.low)) / @scale.decades()

    // Rounding to three digits mustn't turn the dial backward.
    turn_dial(@scale.speed_at(position).at_least(@speed))
  }

  @is_sweeping = false
}
