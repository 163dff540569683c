import test_tabs { BoundingBox, BrowserTab, css, open_tab, wait }
import ../page_helpers { add_rate, are_apart, open_with, type_speed }

with test_tabs

fn lift_of(tab: BrowserTab, voice: Int) -> F64 {
  transform = tab.attribute(css(".pestle.voice-{voice} .body"), "transform") else panic("no pestle")
  -(transform.replace("translate(0 ", "").replace(")", "").to_float() else panic("no lift"))
}

// Counts the times that a pestle comes down from high up in the next `seconds`.
fn count_strikes(tab: BrowserTab, voice: Int, seconds: Int) -> Int {
  var strikes = 0, was_high = false
  for _ in 0..seconds * 10 {
    wait(100ms)
    is_high = lift_of(tab, voice) > 22.0
    if was_high and not is_high { strikes += 1 }
    was_high = is_high
  }

  strikes
}

test "a pestle strikes as often as its rate and the dial say" {
  tab = open_tab("/")
  wait(200ms)
  expect count_strikes(tab, 0, 6) == 7
  type_speed(tab, "8 seconds")
  expect count_strikes(tab, 1, 3) == 6
}

test "each pestle is drawn and labeled by its band" {
  tab = open_tab("/")
  type_speed(tab, "12 hours")
  expect tab.texts(css(".pestle .name"))
    == ["heartbeats", "breaths", "meals", "full moon", "birthday"]
  expect tab.texts(css(".pestle .band"))
    == ["Too high to hear", "Tone", "Beats", "Too slow to hear", "Too slow to hear"]
  expect tab.count(css(".voice-0 .trace")) == 1 and tab.count(css(".voice-1 .humming")) == 1
}

test "a silent or empty mortar says what to do" {
  tab = open_tab("/")
  type_speed(tab, "30,000 years")
  expect tab.is_visible("Everything is too high to hear. Turn the dial down.")
  tab.click("Clear")
  expect tab.is_visible("The mortar is empty. Type how often something happens.")
}

test "the pestles keep still for someone who has asked for less motion" {
  tab = open_tab("/")
  tab.set_reduced_motion(true)
  expect count_strikes(tab, 0, 2) == 0
}

test "with less motion, the pestles keep still during a sweep too" {
  tab = open_tab("/")
  tab.set_reduced_motion(true)
  wait(1s)
  tab.click("Sweep")
  expect count_strikes(tab, 0, 1) == 0
}

fn poses(tab: BrowserTab) -> List<Text?> {
  moving: List<Text> = [".voice-0 .body", ".voice-1 .body", ".voice-2 .body", ".hand", ".fast"]
  moving.map(part => tab.attribute(css(part), "transform"))
}

test "with less motion, no way of turning the dial moves a pestle or the wheel" {
  tab = open_tab("/")
  tab.set_reduced_motion(true)

  // Against this, breaths make a near repeat, so the outer ring would slip.
  tab.click("Edit seventy heartbeats a minute")
  tab.type("Rate of heartbeats", "60.01 heartbeats a minute")
  tab.click("Save")
  wait(700ms)
  (at_first, way) = (poses(tab), each("type", "double", "key", "sweep"))
  match way {
    "type" => type_speed(tab, "3 seconds")
    "double" => tab.click("× 2")
    "key" => tab.press_in(css(".dial"), "right")
    else => tab.click("Sweep")
  }

  for _ in 0..5 {
    wait(100ms)
    expect poses(tab) == at_first
  }

  expect not tab.is_visible("That’s real time")
  tab.set_reduced_motion(false)
  wait(100ms)
  expect poses(tab) != at_first
}

test "each label stands just over its own pestle, and clear of the others" {
  set_time_limit(120s)
  tab = open_tab("/")
  tab.set_reduced_motion(true)
  tab.click("Clear")
  for count in 1..=8 {
    add_rate(tab, "wide names {count}: daily")
    expect are_apart(tab.bounding_boxes(css(".pestle text")))
    pestles = tab.bounding_boxes(css(".pestle .paint"))
    for place, label in tab.bounding_boxes(css(".pestle .band")) {
      pestle = pestles[place]
      expect 0.0 < pestle.y - (label.y + label.height) < 36.0
      expect label.x < pestle.x + pestle.width and pestle.x < label.x + label.width
    }
  }
}

test "eight voices leave no hole under the mortar" {
  set_time_limit(120s)
  tab = open_tab("/")
  for _ in 0..3 { add_rate(tab, "hum: 50 Hz") }
  for width in [1280, 1600] {
    tab.resize(width, 720)
    (stage, below) = (tab.bounding_box(css(".stage")), tab.bounding_box(css(".talk")))
    expect below.y - (stage.y + stage.height) < 64.0
  }
}

fn line_under_mortar(tab: BrowserTab) -> Text { tab.texts(css(".stage figcaption")).join("") }

test "the line under the mortar says what to try next" {
  expect line_under_mortar(open_with(["3 Hz", "once a day"]))
    == "Turn the dial up, and the thumps blur into a tone."
  for fast in ["440 Hz", "30 kHz"] {
    expect line_under_mortar(open_with([fast, "once a day"]))
      == "Keep turning, and rarer things begin to sound."
  }

  expect line_under_mortar(open_with(["30 kHz", "440 Hz"]))
    == "A tone is just thumps, too fast to count. Turn the dial down to part them."
}

test "the line under the mortar doesn't speak of muted thumps" {
  tab = open_with(["2 Hz", "440 Hz"])
  tab.click("Mute 2 Hz")
  expect line_under_mortar(tab)
    == "A tone is just thumps, too fast to count. Turn the dial down to part them."
  tab.click("Mute 440 Hz")
  expect line_under_mortar(tab) == "Every voice is muted."
}

test "a muted voice in any band makes no difference to the line under the mortar" {
  rates: List<Text> = ["once a day", "3 Hz", "440 Hz", "30 kHz"]
  tab = open_with(["heard: {each(rates)}"])
  alone = line_under_mortar(tab)
  for at, rate in rates {
    add_rate(tab, "other {at}: {rate}")
    tab.click("Mute other {at}")
    expect line_under_mortar(tab) == alone
  }

  tab.click("Mute heard")
  expect line_under_mortar(tab) == "Every voice is muted."
}
