// What the person has set up: the mortar, the speed of time, and the steps that Undo takes back.
import router
import extra/undo
import ./dial { Scale }
import ./fraction { Fraction, whole }
import ./mortar { Mortar, VoiceId }
import ./rate { Rate }
import ./scenes { Scene }
import ./setup

const sweep_decades_a_second = 0.3

pub var current = linked_setup() else Scene.life.setup()
pub var was_link_broken = router.query("mortar") is not none and linked_setup() is none
var history = undo.History<setup.Setup>.new(max_steps: 100)

// Whether the dial is turning by itself.
pub var is_sweeping = false

pub live bowl = @current.mortar
pub live scale = Scale.covering(@bowl)
pub live speed = @scale.limit(@current.speed)
pub live heard = @bowl.heard_at(@speed)
pub live pair = @bowl.pair()
pub live can_undo = @history.can_undo()

fn linked_setup() -> setup.Setup? { setup.decode(try router.query("mortar")) }

// An edit leaves the speed that's shown and heard alone, unless the dial no longer reaches it.
pub fn add(rate: Rate) {
  claim mortar.is_added(@current.mortar.voices, old @current.mortar.voices, rate)
  claim @current.speed == old @speed

  settle_speed()
  @history.change(edit @current, it => it.mortar.add(rate))
}

pub fn rewrite(id: VoiceId, rate: Rate) {
  claim mortar.is_rewritten(@current.mortar.voices, old @current.mortar.voices, id, rate)
  claim @current.speed == old @speed

  settle_speed()
  @history.change(edit @current, it => it.mortar.rewrite(id, rate))
}

pub fn remove(id: VoiceId) {
  claim mortar.is_removed(@current.mortar.voices, old @current.mortar.voices, id)
  claim @current.speed == old @speed

  settle_speed()
  @history.change(edit @current, it => it.mortar.remove(id))
}

pub fn set_muted(id: VoiceId, is_muted: Bool) {
  claim mortar.is_muting_set(@current.mortar.voices, old @current.mortar.voices, id, is_muted)
  claim @current.speed == old @current.speed

  @history.change(edit @current, it => it.mortar.set_muted(id, is_muted))
}

pub fn choose_pair(first: VoiceId, second: VoiceId) {
  claim mortar.is_pair_chosen(@current.mortar, old @current.mortar, first, second)
  claim @current.speed == old @current.speed

  @history.change(edit @current, it => it.mortar.choose_pair(first, second))
}

pub fn set_pair_alone(is_alone: Bool) {
  claim mortar.is_pair_set_alone(@current.mortar, old @current.mortar, is_alone)
  claim @current.speed == old @current.speed

  @history.change(edit @current, it => it.mortar.set_pair_alone(is_alone))
}

pub fn unmute_pair() {
  claim mortar.is_pair_unmuted(@current.mortar, old @current.mortar)
  claim @current.speed == old @current.speed

  @history.change(edit @current, it => it.mortar.unmute_pair())
}

pub fn empty() { @history.change(edit @current, it => it.mortar = Mortar()) }

pub fn open(scene: Scene) {
  @is_sweeping = false
  @history.change(edit @current, it => it = scene.setup())
}

pub fn take_back() {
  @is_sweeping = false
  @history.undo(edit @current)
}

pub fn set_speed(to: Fraction) {
  claim @current.mortar == old @current.mortar
  claim @current.speed == Scale.covering(@current.mortar).limit(to)

  @is_sweeping = false
  turn_dial(@scale.limit(to))
}

fn turn_dial(to: Fraction) {
  claim @current == setup.Setup { ..old @current, speed: to }

  @current.speed = to
}

// A speed that's off the dial is shown as the dial's end, and mustn't come back if the dial grows.
fn settle_speed() { turn_dial(@speed) }

pub fn toggle_sweep() { @is_sweeping = not @is_sweeping }

task sweep {
  run while @is_sweeping

  // Once there's nothing more to hear ahead, a sweep starts over from the first audible beat.
  if @heard.all(it => it.band == :too_high) { turn_dial(@bowl.first_audible_speed() else whole(1)) }

  // This counts powers of ten and not positions, since a new voice may stretch the scale.
  var exponent = @speed.to_float().log10()
  var last_frame = await Window.next_frame()
  while exponent < F64(@scale.high) {
    now = await Window.next_frame()
    exponent += sweep_decades_a_second * min(now - last_frame, 250.0) / 1000.0
    last_frame = now
    position = (exponent - F64(@scale.low)) / @scale.decades()

    // Rounding to three digits mustn't turn the dial backward.
    turn_dial(@scale.speed_at(position).at_least(@speed))
  }

  @is_sweeping = false
}
