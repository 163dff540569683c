import ./fraction { whole }
import ./scenes { Scene }

fn captioned(captions: [Caption]) -> Talk {
  var talk = Talk()
  for caption in captions { talk.add(Scene.life.setup(), caption, :mortar) }
  talk
}

fn captions(talk: Talk) -> Text { talk.steps.map(step => "{step.caption}").join("") }

test "a step moves to its new place, and the others keep their order" {
  var talk = captioned(["a", "b", "c", "d"])
  talk.move(3, 2)
  expect captions(talk) == "abdc"
  talk.move(0, 3)
  expect captions(talk) == "bdca"
  talk.move(3, 4)
  talk.remove(1)
  expect captions(talk) == "bca"
}

test "a thirteenth step isn't added, and a new step never has another's id" {
  var talk = captioned(List.filled(13, "a"))
  expect talk.steps.size == 12
  talk.remove(0)
  talk.add(Scene.clock.setup(), "b", :mortar)
  expect Set.of(talk.steps.map(step => step.id)).size == 12
}

test "a step's muting counts as set by hand" {
  var life = Scene.life.setup(), talk = Talk()
  life.mortar.set_pair_alone(true)
  talk.add(life, "", :mortar)
  expect talk.steps[0].setup.mortar.voices.map(it => it.muting)
    == [:unmuted, :unmuted, :by_hand, :by_hand, :by_hand]
}

test "with fewer than two voices a step shows the mortar, and keeps its view for later" {
  var talk = Talk()
  talk.add(Scene.moons.setup(), "Io and Europa", :comparison)
  talk.save_over(0, Setup { mortar: mortar.Mortar(), speed: whole(1) })
  expect talk.steps[0].compared() is none
  talk.save_over(0, Scene.planets.setup())
  expect talk.steps[0].compared()?.first.name == "Venus"
  expect talk.steps[0].caption == "Io and Europa"
}

expect Caption.of("🥁".repeat(140)) is not none
expect Caption.of("a".repeat(141)) is none
