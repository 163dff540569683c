import test_tabs { BrowserTab, css, open_tab, wait }
import ../fraction { Fraction, whole }
import ../helpers { setup_of }
import ../links/talk_link
import ../page_helpers {
  add_rate, add_step, are_apart, broken_link_notice, choose, four_steps, listed, names, open_with,
  open_with_four_steps, readout, type_speed,
}
import ../rate
import ../scenes { Scene }
import ../setup { Setup }
import ../talk { Caption, Picture }
import ../work { Work }

with test_tabs

fn caption(tab: BrowserTab) -> Text { tab.texts(css(".slide h2")).join("") }
fn count(tab: BrowserTab) -> Text { tab.texts(css(".slide .count")).join("") }
fn pace(tab: BrowserTab) -> Text { tab.texts(css(".slide .pace strong")).join("") }
fn labels(tab: BrowserTab) -> List<Text> { tab.texts(css(".slide .pestle text")) }

fn present_four_steps() -> BrowserTab {
  tab = open_with_four_steps()
  tab.click("Present")
  tab
}

fn go_and_settle(tab: BrowserTab, key: Str) {
  tab.press(key)
  wait(3.2s)
}

test "a talk is shown step by step, and stops at both ends" {
  tab = present_four_steps()
  for _ in 0..2 {
    expect (caption(tab), count(tab), pace(tab)) == ("Your heart", "1 of 4", "1 second")
    expect labels(tab) == ["heartbeats", "Beats · ≈1.17 a second"]
    tab.press("left")
  }

  go_and_settle(tab, "right")
  expect (caption(tab), count(tab), pace(tab)) == ("Now a pitch", "2 of 4", "1 minute")
  expect labels(tab) == ["heartbeats", "Tone · 70 Hz, near C♯2"]
  go_and_settle(tab, "right")
  expect labels(tab) == ["heartbeats", "Too high to hear", "birthday", "Beats · 1 a second"]
  for _ in 0..2 {
    tab.press("right")
    expect (caption(tab), count(tab), pace(tab)) == ("Io and Europa", "4 of 4", "1 week")
    expect tab.texts(css(".slide .ratio > *"))
      == ["≈", "2 Io Beats · ≈3.96 a second", ":", "1 Europa Beats · ≈1.97 a second"]
    expect tab.texts(css(".slide .sentence")) == [
      "In real time, their pattern nearly repeats every 3.551 days, and misses by 18.72 minutes. "
        + "The exact ratio is 3551 : 1769.",
    ]
    expect tab.is_visible(css(".slide .wheel")) and labels(tab) == []
  }
}

// The seconds in a speed that's shown to three digits.
fn seconds_heard(tab: BrowserTab) -> F64 {
  (rate.parse_span(pace(tab).replace("≈", "")) else panic("a speed is a span")).to_float()
}

test "the speed glides by equal factors, and everything else changes at once" {
  set_time_limit(120s)
  tab = open_tab(link_to(heart_steps()))
  tab.set_frame_rate(20)
  if each(false, true) { tab.set_reduced_motion(true) }
  tab.click("Present")
  tab.press("right")
  expect (caption(tab), count(tab), pace(tab)) == ("Now a pitch", "2 of 2", "1 second")

  // What's shown may be a frame old, which is 7% here.
  wait(1.5s)
  expect 7.2 <= seconds_heard(tab) <= 7.75 and labels(tab)[1].starts_with("Beats")
  tab.press("right")
  wait(1.4s)
  expect 48.5 <= seconds_heard(tab) <= 52.4 and labels(tab)[1].starts_with("Tone")
  wait(200ms)
  expect pace(tab) == "1 minute" and labels(tab)[1] == "Tone · 70 Hz, near C♯2"
}

fn heart_steps() -> List<(Setup, Caption, Picture)> {
  heart = setup_of(["seventy heartbeats a minute"])
  [(heart, "Your heart", :mortar), (Setup { ..heart, speed: whole(60) }, "Now a pitch", :mortar)]
}

test "a glide starts from the dial's end, or from the middle of another" {
  tab = present_four_steps()
  tab.press("right")
  go_and_settle(tab, "right")
  expect pace(tab) == "1 year"
  tab.press("left")
  expect pace(tab) == "≈1.16 days" and labels(tab) == ["heartbeats", "Too high to hear"]
  wait(1s)
  midway = seconds_heard(tab)
  expect 8400.0 < midway < 10_900.0
  tab.press("left")
  expect seconds_heard(tab) == midway and caption(tab) == "Your heart"
  wait(2.8s)
  expect 1.8 < seconds_heard(tab) < 2.6
  wait(400ms)
  expect pace(tab) == "1 second"
  tab.press("escape")
  expect readout(tab) == "1 week" and names(tab)[0] == "Io"
  tab.click("Undo")
  expect listed(tab) == four_steps[..3]
}

test "each key and button goes its own way, wherever the focus is" {
  tab = present_four_steps()
  for (key, shown) in [("space", 2), ("pagedown", 3), ("pageup", 2), ("ctrl+right", 2)] {
    tab.press(key)
    expect count(tab) == "{shown} of 4"
  }

  tab.click("Previous step")
  expect count(tab) == "1 of 4"
  tab.press("space")
  expect count(tab) == "2 of 4"
  for _ in 0..2 { tab.click("Next step") }
  tab.press("left")
  expect count(tab) == "3 of 4"
  tab.click("Leave")
  expect count(tab) == "" and tab.is_focused("Present")
  tab.click("Present")
  expect count(tab) == "1 of 4"
}

test "presenting leaves the page, the talk, the address and Undo as they were" {
  tab = open_with_four_steps()
  tab.type("New rate", "half typed")
  wait(1s)
  before = tab.screen()
  tab.click("Present")
  for key in ["right", "right", "left", "escape"] {
    wait(500ms)
    tab.press(key)
  }

  wait(1s)
  expect tab.screen() == before and readout(tab) == "1 week"
  tab.click("Undo")
  expect listed(tab) == four_steps[..3]
}

test "there's nothing to present without a step, and presenting stops a sweep" {
  tab = open_tab("/")
  tab.set_frame_rate(10)
  expect tab.is_disabled("Present")
  add_step(tab, "A life")
  tab.click("Sweep")
  wait(1s)
  swept_to = readout(tab)
  tab.click("Present")
  wait(1s)
  expect pace(tab) == "1 second"
  tab.press("escape")
  expect readout(tab) == swept_to and swept_to != "1 second" and tab.is_visible("Sweep")
}

test "the sound stays on or off until its button is pressed, which Space doesn't do" {
  set_time_limit(120s)
  tab = open_tab("/")
  tab.set_frame_rate(5)
  for _ in 0..2 { tab.click("Add step") }
  tab.click("Present")
  tab.click("Turn sound on")
  tab.press("space")
  expect count(tab) == "2 of 2" and tab.is_visible("Turn sound off")
  tab.press("escape")
  expect tab.is_visible("Turn sound off")
  tab.click("Present")
  tab.click("Turn sound off")
  expect tab.is_visible("Turn sound on")
}

test "colors, muting and the pair come back from a reload" {
  tab = open_tab("/")
  tab.set_frame_rate(10)
  add_step(tab, "All five")
  tab.click("Remove heartbeats")
  tab.click("Mute meals")
  choose(tab, "full moon", "birthday")
  add_step(tab, "Four")
  wait(1s)
  tab.reload()
  tab.click("Present")
  expect tab.texts(css(".slide .voice-1 .name")) == ["breaths"]
  tab.press("right")
  expect tab.texts(css(".slide .voice-1 .name")) == ["breaths"]
  expect tab.texts(css(".slide .is-muted text")) == ["meals", "Muted"]
  tab.press("escape")
  tab.click("Planets")
  tab.click("Open step 2")
  expect tab.texts(css(".ratio small")) == ["full moon", "birthday"]
  expect tab.value("First voice") == "3" and tab.value("Second voice") == "4"
}

test "a caption is shown as it was typed, and its field keeps the keys to itself" {
  tab = open_tab("/")
  add_step(tab, `<b>5 & "6"</b> #1 100% ♥`)
  tab.type("Caption", "ab")
  for key in ["left", "space", "right", "space", "c"] { tab.press(key) }
  expect tab.value("Caption") == "a b c" and count(tab) == "" and readout(tab) == "1 second"
  tab.click("Present")
  expect caption(tab) == `<b>5 & "6"</b> #1 100% ♥` and tab.count(css(".slide h2 b")) == 0
}

fn link_to(steps: [(Setup, Caption, Picture)]) -> Text {
  var made = Work { setup: Scene.moons.setup() }
  for (saved, words, picture) in steps { made.talk.add(saved, words, picture) }
  "/#talk={talk_link.encode(made).percent_encode()}"
}

test "a link that's pasted in while presenting opens on the ordinary page" {
  tab = present_four_steps()
  tab.visit(link_to([(Scene.clock.setup(), "A clock", :mortar)]))
  expect count(tab) == "" and listed(tab) == ["1 | A clock | 1 minute"]
}

test "a notice doesn't cover a presentation, but a broken link that ends it is reported" {
  tab = open_tab(link_to(heart_steps()))
  tab.click("Copy link")
  expect tab.is_visible("Copied a link to this talk.")
  tab.click("Present")
  expect not tab.is_visible("Copied a link to this talk.")
  tab.visit("/#talk=cut-short")
  expect tab.is_visible(broken_link_notice)
  expect count(tab) == "" and tab.is_disabled("Present")
}

// W is the widest letter, and the longest sentences come from rates with many digits.
fn crowded_steps() -> List<(Setup, Caption, Picture)> {
  wide = "W".repeat(15)
  digits = "1234567890".repeat(8)
  eight =
    setup_of(List.filled_by(8, i => "{wide}{"ABCDEFGH"[i..i + 1]}: 3 every {i % 3 * 9 + 1} s"))
  [
    (eight, "W".repeat(140), :mortar),
    (setup_of(["{wide}A: 1 Hz", "{wide} B: 3 every 19 s"]), "🥁".repeat(140), :mortar),
    (setup_of(List.filled(4, "{wide}: 3 every 19 s")), "", :mortar),
    (Setup { ..eight, speed: whole(7001) }, "W".repeat(70), :mortar),
    (setup_of(List.filled(7, "{"long ".repeat(18)}: 7 Hz")), "W".repeat(32), :mortar),
    (Setup { ..Scene.life.setup(), speed: Fraction(6, 7) }, "\n".repeat(140), :mortar),
    (
      setup_of(["{wide}A: 7.001 THz", "{wide}B: every 13.787 billion years"]),
      "W".repeat(140),
      :comparison,
    ),
    (
      setup_of(["1.{digits}12345678901237 Hz", "every 7.{digits}123456789 s"]),
      "W".repeat(140),
      :comparison,
    ),
    (
      setup_of(["{"W".repeat(90)}: 7.001 Hz", "{"M".repeat(90)}: daily"]),
      "W".repeat(140),
      :comparison,
    ),
    (setup_of(["{wide}A: 17,777 Hz", "{wide}B: 3 every 19 s"]), "W".repeat(70), :comparison),
    (
      setup_of(["{wide}A: 0.1{digits[..70]} Hz", "{wide}B: every 7.{digits[..70]} s"]),
      "🥁".repeat(140),
      :comparison,
    ),
    (
      setup_of([
        "{wide}A: 1.371234567891123456789112 Hz",
        "{wide}B: every 7.1234567891123456789112 s",
      ]),
      "W".repeat(70),
      :comparison,
    ),
  ]
}

test "on a 1280 by 720 projector, all text is large, in view and clear of the rest" {
  set_time_limit(120s)
  tab = open_tab(link_to(crowded_steps()))
  tab.set_frame_rate(2)
  tab.resize(1280, 720)
  tab.click("Present")
  expect labels(tab)[0] == "WWWWWWWWWWWWWWWA"
  words =
    "text, h2, .pace > *, .count, button, .ratio b, .ratio small, .band, .sentence, figcaption"
  for _ in crowded_steps() {
    boxes = tab.bounding_boxes(css(".slide :is({words}, .wheel svg:first-child)"))
    expect are_apart(boxes)
    for box in boxes {
      expect box.x >= 0.0 and box.x + box.width <= 1280.0
      expect box.y >= 0.0 and box.y + box.height <= 720.0

      // A line of text is about 1.15 times as high as its letters.
      expect box.height >= 21.0
    }

    go_and_settle(tab, "right")
  }
}

// Each name on a slide of either kind, and the label that goes with it.
fn named(tab: BrowserTab) -> List<Text> { tab.texts(css(".slide :is(.name, .ratio small, .band)")) }

test "a comparison says which of its two is muted" {
  tab = open_tab("/")
  tab.click("Mute heartbeats")
  add_step(tab, "", compares: true)
  tab.click("Present")
  expect named(tab) == ["heartbeats", "Muted", "breaths", "Beats · one every 4 seconds"]
}

test "a comparison's labels follow a glide" {
  tab = open_tab("/")
  tab.set_frame_rate(10)
  choose(tab, "meals", "birthday")
  add_step(tab, "", compares: true)
  type_speed(tab, "1 year")
  add_step(tab, "", compares: true)
  tab.click("Present")
  silent: List<Text> = ["meals", "Too slow to hear", "birthday", "Too slow to hear"]
  expect named(tab) == silent
  tab.press("right")
  expect named(tab) == silent
  wait(2s)
  expect named(tab)[1].starts_with("Beats · ") and named(tab)[3] == "Too slow to hear"
  wait(1.2s)
  expect named(tab) == ["meals", "Tone · 730.5 Hz, near F♯5", "birthday", "Beats · 1 a second"]
}

test "every voice that a slide names is labeled, in any view and any band" {
  (picture, is_muted) = (each(Picture.all), each(false, true))
  bands: List<(Text, Text)> = [
    ("once a day", "Too slow to hear"),
    ("3 Hz", "Beats · 3 a second"),
    ("440 Hz", "Tone · 440 Hz, near A4"),
    ("30 kHz", "Too high to hear"),
  ]
  var steps = List<(Setup, Caption, Picture)>(), expected = List<List<Text>>()
  for at, (fast_rate, fast_label) in bands {
    for (slow_rate, slow_label) in bands[..at] {
      var saved = setup_of(["fast {at}: {fast_rate}", "slow {steps.size}: {slow_rate}"])
      saved.mortar.set_muted(1, is_muted)
      expected.push([
        "fast {at}",
        fast_label,
        "slow {steps.size}",
        if is_muted { "Muted" } else { slow_label },
      ])
      steps.push((saved, "", picture))
    }
  }

  tab = open_tab(link_to(steps))
  tab.click("Present")
  for shown in expected {
    expect named(tab) == shown
    tab.press("right")
  }
}

test "a long name is cut shorter on the page than on a slide, and shorter still in a full mortar" {
  tab = open_with([
    "hummingbird heart: 1,200 bpm",
    "blue whale heart at rest: 8 bpm",
    "elephant hearts: 30 bpm",
  ])
  expect names(tab) == ["hummingbird he…", "blue whale hea…", "elephant hearts"]
  add_step(tab, "")
  tab.click("Present")
  expect tab.texts(css(".slide .name"))
    == ["hummingbird heart", "blue whale heart…", "elephant hearts"]
  tab.press("escape")
  for _ in 0..4 { add_rate(tab, "hum: 50 Hz") }
  expect names(tab)[..3] == ["hummingbir…", "blue whale…", "elephant h…"]
}
