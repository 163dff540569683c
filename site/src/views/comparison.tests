import test_tabs { BrowserTab, css, open_tab }
import ../fraction { whole }
import ../helpers { mortar_of }
import ../page_helpers { add_rate, choose, open_with, ratio, readout, type_speed }

with test_tabs

test "a suggested speed gives the frequencies that it promised, in the same ratio" {
  tab = open_tab("/")
  expect ratio(tab) == "14 heartbeats : 3 breaths"
  expect tab.is_visible("In real time, their pattern repeats every 12 seconds.")
  expect tab.has_text(css(".interval"), "is 2 octaves and a minor third.")
  expect tab.texts(css(".speed span > *")) == [
    "As a rhythm",
    "4 seconds each second",
    "heartbeats: ≈4.67 a second",
    "breaths: 1 a second",
    "As a chord",
    "≈14.7 minutes each second",
    "heartbeats: ≈1,030 Hz, near C6",
    "breaths: 220 Hz, near A3",
  ]
  tab.click(css(".speed strong", text: "As a chord"))
  expect tab.texts(css(".becomes"))[..2] == ["Tone · ≈1,030 Hz, near C6", "Tone · 220 Hz, near A3"]
  expect ratio(tab) == "14 heartbeats : 3 breaths" and tab.is_visible("Turn sound off")
}

test "a long cycle is shown by its near repeat, beside the exact ratio" {
  tab = open_tab("/")
  tab.click("Planets")
  expect ratio(tab) == "≈ 13 Venus : 8 Earth"
  expect repeat(tab) == near_repeat("every 8 years", "21.6 hours", "2435 : 1498")
}

fn repeat(tab: BrowserTab) -> Text { tab.texts(css(".repeat")).join(" ") }

fn near_repeat(how_often: Str, miss: Str, exact: Str) -> Text {
  "In real time, their pattern nearly repeats {how_often}, and misses by {miss}. "
    + "The exact ratio is {exact}."
}

fn only_a_start(length: Str, miss: Str, exact: Str) -> Text {
  "The wheel shows only the start of a longer pattern: its first {length}, in real time. "
    + "At the end of that, they miss by {miss}. The exact ratio is {exact}."
}

test "moons and birthdays miss by 4.8 hours in 19 years, at any speed" {
  tab = open_with(["a full moon every 29.53 days", "one birthday a year"])
  for speed in ["1 second", "3 weeks", "100 years"] {
    type_speed(tab, speed)
    expect ratio(tab) == "≈ 235 full moon : 19 birthday"
    expect repeat(tab) == near_repeat("every 19 years", "4.8 hours", "36525 : 2953")
  }
}

test "a cycle that misses by much of a strike is only the start of a pattern" {
  tones = open_with(["240.45 Hz", "1 Hz"])
  expect ratio(tones) == "≈ 240 240.45 Hz : 1 1 Hz"
  expect repeat(tones) == only_a_start("second", "≈1.87 milliseconds", "4809 : 20")

  // This miss is 5.8128 hours.
  days = open_with(["sunrise every day", "an orbit every 365.2422 days"])
  expect ratio(days) == "≈ 365 sunrise : 1 orbit"
  expect repeat(days) == only_a_start("≈365 days", "≈5.81 hours", "1826211 : 5000")
}

test "a miss of just a tenth of a strike is a near repeat, and one of more isn't" {
  tenth = open_with(["100.45 Hz", "1 Hz"])
  expect ratio(tenth) == "≈ 201 100.45 Hz : 2 1 Hz"
  expect repeat(tenth) == near_repeat("every 2 seconds", "≈996 microseconds", "2009 : 20")
  more = open_with(["100.44 Hz", "1 Hz"])
  expect ratio(more) == "≈ 201 100.44 Hz : 2 1 Hz"
  expect repeat(more) == only_a_start("2 seconds", "≈1.19 milliseconds", "2511 : 25")
}

test "the solar and the sidereal day miss by 3.93 minutes a day" {
  tab = open_with(["solar day every 24 hours", "sidereal day every 23.9345 hours"])
  expect repeat(tab) == near_repeat("every day", "3.93 minutes", "48000 : 47869")
}

test "a ratio whose figure is rounded has one sign, and comes with the exact ratio" {
  exact = open_with(["seventy heartbeats a minute", "one birthday a year"])
  expect ratio(exact) == "≈36.8 million heartbeats : 1 birthday"
  expect repeat(exact)
    == "In real time, their pattern repeats every year. The exact ratio is 36817200 : 1."

  // There are 36,816,413.76 heartbeats in an orbit, so the next comes 0.24 of one late.
  inexact = open_with(["seventy heartbeats a minute", "an orbit every 365.2422 days"])
  expect ratio(inexact) == "≈36.8 million heartbeats : 1 orbit"
  expect repeat(inexact) == only_a_start("≈365 days", "≈206 milliseconds", "920410344 : 25")
}

test "a large figure that isn't rounded is marked only if its cycle isn't exact" {
  exact = open_with(["hum: 2 MHz", "tick: 1 Hz"])
  expect ratio(exact) == "2 million hum : 1 tick"
  expect repeat(exact) == "In real time, their pattern repeats every second."
  expect ratio(open_with(["hum: 2,000,000.01 Hz", "tick: 1 Hz"])) == "≈ 2 million hum : 1 tick"
}

type Units = Int where 1 <= it <= 500
type Thousandths = Int where 0 <= it < 1000
type Seconds = Int where 1 <= it <= 100_000

// Time is counted here in ticks, of which there are 1,000 between two fast strikes.
test "the miss is to the nearest strike, and is near up to a tenth" (
  units: Units,
  thousandths: Thousandths,
  seconds: Seconds,
) {
  slow_ticks = 1000 * units + thousandths
  (slow, fast) = ("every {seconds} seconds", "{slow_ticks} every {1000 * seconds} seconds")
  pair = mortar_of(each([slow, fast], [fast, slow])).pair() else panic("there are two voices")
  cycle = Pattern(pair.ratio())
  strikes = cycle.slow.written().to_int() else panic("a count is whole")

  end = strikes * slow_ticks
  var miss = end
  for tick in 0..=end + 1000 by 1000 { miss = min(miss, (tick - end).abs()) }

  (said, lasts) = (describe_repeat(pair, cycle), wording.span(whole(strikes * seconds)))
  length = lasts.strip_prefix("1 ") else lasts
  expect cycle.is_exact == (miss == 0)
  if miss == 0 {
    expect said == "In real time, their pattern repeats every {length}."
    return
  }

  span = wording.span(Fraction(miss * seconds, slow_ticks))
  common = slow_ticks.gcd(1000)
  exact = "{slow_ticks / common} : {1000 / common}"
  if miss <= 100 {
    expect said == near_repeat("every {length}", span, exact)
  } else {
    expect said == only_a_start(length, span, exact)
  }
}

test "a pair that's too far apart is heard in turn, or through a third voice" {
  tab = open_tab("/")
  choose(tab, "birthday", "heartbeats")
  expect ratio(tab) == "≈36.8 million heartbeats : 1 birthday"
  expect tab.has_text(css(".too-far"), "Compare each with meals")
  tab.click("Remove meals")
  expect tab.texts(css(".too-far")) == ["No speed lets you hear both at once. Hear them in turn."]
  tab.click(css(".speed strong", text: "birthday, once a second"))
  expect readout(tab) == "1 year"
}

test "choosing the same voice twice swaps the pair" {
  tab = open_tab("/")
  tab.type("First voice", "breaths")
  expect tab.value("First voice") == "1" and tab.value("Second voice") == "0"
  expect ratio(tab) == "14 heartbeats : 3 breaths"
}

test "another voice stands in for one that's removed, and stays" {
  tab = open_tab("/")
  tab.click("Remove breaths")
  add_rate(tab, "hum: 50 Hz")
  expect ratio(tab) == "50,400 heartbeats : 1 meals"
  tab.click("Clear")
  expect tab.is_visible("Once there are two rates, the pattern they make is drawn here.")
}

fn muted_voices(tab: BrowserTab) -> List<Text> { tab.texts(css(".is-muted .name")) }

test "muting the other voices follows the pair when it changes" {
  tab = open_tab("/")
  tab.click("Mute the other voices")
  expect muted_voices(tab) == ["meals", "full moon", "birthday"]
  tab.type("Second voice", "meals")
  expect muted_voices(tab) == ["breaths", "full moon", "birthday"]
  tab.click("Mute the other voices")
  expect muted_voices(tab) == []
}

const four_rates: List<Text> = ["1 Hz", "2 Hz", "3 Hz", "4 Hz"]

fn turn_switch(tab: BrowserTab, is_on: Bool) {
  tab.click("Mute the other voices")
  expect tab.is_checked("Mute the other voices") == is_on
}

test "a voice that was muted by hand outlasts the switch, and Undo takes back either turn" {
  tab = open_with(four_rates)
  tab.click("Mute 4 Hz")
  turn_switch(tab, true)
  expect muted_voices(tab) == ["3 Hz", "4 Hz"]
  turn_switch(tab, false)
  expect muted_voices(tab) == ["4 Hz"]
  tab.click("Undo")
  expect muted_voices(tab) == ["3 Hz", "4 Hz"]
  turn_switch(tab, false)
  expect muted_voices(tab) == ["4 Hz"]
  for _ in 0..2 { tab.click("Undo") }
  expect muted_voices(tab) == ["4 Hz"] and not tab.is_checked("Mute the other voices")
}

test "muting by hand outlasts a change of pair" {
  tab = open_with(four_rates)
  tab.click("Mute 4 Hz")
  turn_switch(tab, true)
  tab.type("Second voice", "3 Hz")
  expect muted_voices(tab) == ["2 Hz", "4 Hz"]
  turn_switch(tab, false)
  expect muted_voices(tab) == ["4 Hz"]
}

test "one of the pair that's muted by hand stays muted when the switch goes off" {
  tab = open_with(four_rates)
  turn_switch(tab, true)
  tab.click("Mute 2 Hz")
  turn_switch(tab, false)
  expect muted_voices(tab) == ["2 Hz"]
}

test "the switch takes back only what it has muted since it was last turned on" {
  tab = open_with(four_rates)
  turn_switch(tab, true)
  tab.click("Unmute 3 Hz")
  turn_switch(tab, true)
  turn_switch(tab, false)
  expect muted_voices(tab) == ["4 Hz"]
}

test "a voice that the switch muted is unmuted even if it now stands in for one of the pair" {
  tab = open_with(four_rates)
  turn_switch(tab, true)
  tab.click("Remove 2 Hz")
  expect muted_voices(tab) == ["3 Hz", "4 Hz"]
  turn_switch(tab, false)
  expect muted_voices(tab) == []
}

test "the switch doesn't stick when the others came muted in a link" {
  link = `{"rates":["1 Hz","2 Hz","3 Hz","4 Hz"],"speed":"1","muted":[2,3],"pair":[0,1]}`
  tab = open_tab("/?mortar={link.percent_encode()}")
  expect tab.is_checked("Mute the other voices")
  turn_switch(tab, false)
  expect muted_voices(tab) == []
}

test "the switch doesn't stick when the others were muted by hand, and leaves the pair" {
  tab = open_with(four_rates)
  for name in four_rates[1..] { tab.click("Mute {name}") }
  turn_switch(tab, false)
  expect muted_voices(tab) == ["2 Hz"]
}

test "playing a pair unmutes it, and a second press stops the sound" {
  tab = open_tab("/")
  tab.click("Mute breaths")
  tab.click("Mute meals")
  tab.click(css(".speed strong", text: "As a rhythm"))
  expect muted_voices(tab) == ["meals"] and tab.is_visible("Turn sound off")
  tab.click(css(".speed strong", text: "As a rhythm"))
  expect tab.is_visible("Turn sound on")
}
