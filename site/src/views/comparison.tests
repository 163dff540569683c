import test_tabs { BrowserTab, css, open_tab }
import ./time_panel { readout }

with test_tabs

pub fn choose(tab: BrowserTab, first: Str, second: Str) {
  tab.type("First voice", first)
  tab.type("Second voice", second)
}

pub fn ratio(tab: BrowserTab) -> Text { tab.texts(css(".ratio > *")).join(" ") }

test "a suggested speed gives the frequencies that it promised, in the same ratio" {
  tab = open_tab("/")
  expect ratio(tab) == "14 heartbeats : 3 breaths"
  expect tab.is_visible("In real time, their pattern repeats every 12 seconds.")
  expect tab.has_text(css(".interval"), "is 2 octaves and a minor third.")
  expect tab.texts(css(".speed span > *")) == [
    "As a rhythm",
    "4 seconds each second",
    "heartbeats: ≈4.67 a second",
    "breaths: 1 a second",
    "As a chord",
    "≈14.7 minutes each second",
    "heartbeats: ≈1,030 Hz, near C6",
    "breaths: 220 Hz, near A3",
  ]
  tab.click(css(".speed strong", text: "As a chord"))
  expect tab.texts(css(".becomes"))[..2] == ["Tone · ≈1,030 Hz, near C6", "Tone · 220 Hz, near A3"]
  expect ratio(tab) == "14 heartbeats : 3 breaths" and tab.is_visible("Turn sound off")
}

test "a long cycle is shown by its near repeat, beside the exact ratio" {
  tab = open_tab("/")
  tab.click("Planets")
  expect ratio(tab) == "≈ 13 Venus : 8 Earth"
  expect tab.texts(css(".repeat"))
    == ["In real time, their pattern nearly repeats every 8 years. The exact ratio is 2435 : 1498."]
}

test "a pair that's too far apart is heard in turn, or through a third voice" {
  tab = open_tab("/")
  choose(tab, "birthday", "heartbeats")
  expect ratio(tab) == "≈36.8 million heartbeats : 1 birthday"
  expect tab.has_text(css(".too-far"), "Compare each with meals")
  tab.click("Remove meals")
  expect tab.texts(css(".too-far")) == ["No speed lets you hear both at once. Hear them in turn."]
  tab.click(css(".speed strong", text: "birthday, once a second"))
  expect readout(tab) == "1 year"
}

test "choosing the same voice twice swaps the pair" {
  tab = open_tab("/")
  tab.type("First voice", "breaths")
  expect tab.value("First voice") == "1" and tab.value("Second voice") == "0"
  expect ratio(tab) == "14 heartbeats : 3 breaths"
}

test "another voice stands in for one that's removed, and stays" {
  tab = open_tab("/")
  tab.click("Remove breaths")
  tab.type("New rate", "hum: 50 Hz")
  tab.click("Add")
  expect ratio(tab) == "50,400 heartbeats : 1 meals"
  tab.click("Clear")
  expect tab.is_visible("Once there are two rates, the pattern they make is drawn here.")
}

fn muted_voices(tab: BrowserTab) -> List<Text> { tab.texts(css(".is-muted .name")) }

test "muting the other voices follows the pair when it changes" {
  tab = open_tab("/")
  tab.click("Mute the other voices")
  expect muted_voices(tab) == ["meals", "full moon", "birthday"]
  tab.type("Second voice", "meals")
  expect muted_voices(tab) == ["breaths", "full moon", "birthday"]
  tab.click("Mute the other voices")
  expect muted_voices(tab) == []
}

test "playing a pair unmutes it, and a second press stops the sound" {
  tab = open_tab("/")
  tab.click("Mute breaths")
  tab.click("Mute meals")
  tab.click(css(".speed strong", text: "As a rhythm"))
  expect muted_voices(tab) == ["meals"] and tab.is_visible("Turn sound off")
  tab.click(css(".speed strong", text: "As a rhythm"))
  expect tab.is_visible("Turn sound on")
}
