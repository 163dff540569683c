import ../fraction { Fraction }
import ../mortar { Loudness, Mortar }
import ../rate
import ../scenes { Scene }

type Change =
  | add(u8)
  | remove(VoiceId)
  | mute(VoiceId)
  | set_loudness(VoiceId, Loudness)
  | choose(VoiceId, VoiceId)
  | switch(Bool)
  | turn(u16)
  | add_step(Caption, Picture)

// All of a setup that's heard or seen, apart from the numbers that tell twins apart.
fn described(given: Setup) -> List<Text> {
  pair = given.mortar.pair()
  given.mortar.voices.map(it => "{it.id} {it.rate.phrase} {it.is_muted()} {it.loudness}%")
    + given.mortar.voices.map(it => it.rate.per_second.written())
    + ["{pair?.first.id else 9} {pair?.second.id else 9}", given.speed.written()]
}

test "a link brings back the page and each step just as they were" (changes: List<Change>) {
  var made = Work { setup: Scene.life.setup() }, expected = List<(Caption, Picture, List<Text>)>()
  for change in changes {
    match change {
      :add(count) => made.setup.mortar.add(rate.parse("{Int(count) + 1} \"knocks\" a day"))
      :remove(id) => made.setup.mortar.remove(id)
      :mute(id) => made.setup.mortar.set_muted(id, true)
      :set_loudness(id, loudness) => made.setup.mortar.set_loudness(id, loudness)
      :choose(first, second) => made.setup.mortar.choose_pair(first, second)
      :switch(is_on) => made.setup.mortar.set_pair_alone(is_on)
      :turn(sevenths) => made.setup.speed = Fraction(Int(sevenths) + 1, 7)
      :add_step(caption, picture) => {
        made.talk.add(copy made.setup, caption, picture)
        if expected.size < 12 { expected.push((caption, picture, described(made.setup))) }
      }
    }
  }

  opened = decode(encode(made)) else panic("unreadable")
  expect described(opened.setup) == described(made.setup)
  expect opened.talk.steps.map(it => (it.caption, it.picture, described(it.setup))) == expected
}

const good_setup =
  `{"setup":{"rates":["1 Hz","2 Hz"],"speed":"3","muted":[1],"pair":[1,0]},"colors":[4,2]}`

fn step_link() -> Text {
  `{"caption":"Hi","shows":"comparison","saved":#}`.replace("#", good_setup)
}

fn talk_link(steps: [Text]) -> Text { "\{\"page\":{good_setup},\"steps\":[{steps.join(",")}]}" }

test "a link names each voice by its place, whatever its color" {
  opened = decode(talk_link([step_link()])) else panic("unreadable")
  expect described(opened.talk.steps[0].setup)
    == ["4 1 Hz false 100%", "2 2 Hz true 100%", "1", "2", "2 4", "3"]
  louder = decode(talk_link([step_link().replace("[1,0]", `[1,0],"loudness":[50,400]`)]))
    else panic("unreadable")
  expect described(louder.talk.steps[0].setup)[..2] == ["4 1 Hz false 50%", "2 2 Hz true 400%"]
}

test "with every voice at 100%, a talk's link lists no loudness" {
  link = talk_link([step_link()])
  expect decode(link).map(opened => encode(opened)) == link
}

test "a link with a step that can't be read can't be read at all" {
  (good, bad) = each(
    ("2 Hz", "a few a day"),
    (`"3"`, `"0"`),
    ("[4,2]", "[4,4]"),
    ("[4,2]", "[4]"),
    ("[4,2]", "[4,8]"),
    ("[1]", "[2]"),
    ("[1,0]", "[1,2]"),
    ("[1,0]", `[1,0],"loudness":[100,75]`),
    ("comparison", "wheel"),
    ("Hi", "i".repeat(141)),
  )
  expect decode(talk_link([step_link(), step_link().replace(good, bad)])) is none
}

expect decode(talk_link(List.filled(12, step_link())))?.talk.steps.size == 12
expect decode(talk_link(List.filled(13, step_link()))) is none

test "a step whose speed is off its dial opens at the dial's end" {
  opened = decode(talk_link([step_link().replace(`"3"`, `"999999999"`)])) else panic("unreadable")
  expect opened.talk.steps[0].setup.speed.written() == "100000"
}
