test "every scene opens with all its voices, and at least two can be heard" (scene: Scene) {
  opened = scene.setup()
  heard = opened.mortar.heard_at(opened.speed)
  expect heard.size == scene.phrases().size
  expect heard.count(it => it.band.is_audible()) >= 2
}
