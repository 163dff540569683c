// What the person has set up: the mortar, the speed of time, and the steps that Undo takes back.
import extra/undo
import ./fraction { Fraction }
import ./mortar { Mortar, VoiceId }
import ./rate { Rate }
import ./scenes { Scene }

data Setup { mortar: Mortar, speed: Fraction }

var setup = Setup { mortar: Scene.life.mortar(), speed: Scene.life.speed() }
var history = undo.History<Setup>.new(max_steps: 100)

pub live bowl = @setup.mortar
pub live speed = @setup.speed
pub live heard = @bowl.heard_at(@speed)
pub live can_undo = @history.can_undo()

pub fn add(rate: Rate) { @history.change(edit @setup, it => it.mortar.add(rate)) }

pub fn rewrite(id: VoiceId, rate: Rate) {
  @history.change(edit @setup, it => it.mortar.rewrite(id, rate))
}

pub fn remove(id: VoiceId) { @history.change(edit @setup, it => it.mortar.remove(id)) }

pub fn empty() { @history.change(edit @setup, it => it.mortar = Mortar()) }

pub fn open(scene: Scene) {
  @history.change(edit @setup, it => it = Setup { mortar: scene.mortar(), speed: scene.speed() })
}

pub fn take_back() { @history.undo(edit @setup) }
