import test_tabs { BrowserTab, css, open_tab, wait }
import ./time_panel { type_speed }

with test_tabs

fn lift_of(tab: BrowserTab, voice: Int) -> F64 {
  transform = tab.attribute(css(".pestle.voice-{voice} .body"), "transform") else panic("no pestle")
  -(transform.replace("translate(0 ", "").replace(")", "").to_float() else panic("no lift"))
}

// Counts the times that a pestle comes down from high up in the next `seconds`.
fn count_strikes(tab: BrowserTab, voice: Int, seconds: Int) -> Int {
  var strikes = 0, was_high = false
  for _ in 0..seconds * 10 {
    wait(100ms)
    is_high = lift_of(tab, voice) > 35.0
    if was_high and not is_high { strikes += 1 }
    was_high = is_high
  }

  strikes
}

test "a pestle strikes as often as its rate and the dial say" {
  tab = open_tab("/")
  wait(200ms)
  expect count_strikes(tab, 0, 6) == 7
  type_speed(tab, "8 seconds")
  expect count_strikes(tab, 1, 3) == 6
}

test "each pestle is drawn and labeled by its band" {
  tab = open_tab("/")
  type_speed(tab, "12 hours")
  expect tab.texts(css(".pestle .name"))
    == ["heartbeats", "breaths", "meals", "full moon", "birthday"]
  expect tab.texts(css(".pestle .band"))
    == ["Too high to hear", "Tone", "Beats", "Too slow to hear", "Too slow to hear"]
  expect tab.count(css(".voice-0 .trace")) == 1 and tab.count(css(".voice-1 .humming")) == 1
}

test "a silent or empty mortar says what to do" {
  tab = open_tab("/")
  type_speed(tab, "30,000 years")
  expect tab.is_visible("Everything is too high to hear. Turn the dial down.")
  tab.click("Clear")
  expect tab.is_visible("The mortar is empty. Type how often something happens.")
}

test "the pestles keep still for someone who has asked for less motion" {
  tab = open_tab("/")
  tab.set_reduced_motion(true)
  expect count_strikes(tab, 0, 2) == 0
}

test "with less motion, the pestles keep still during a sweep too" {
  tab = open_tab("/")
  tab.set_reduced_motion(true)
  wait(1s)
  tab.click("Sweep")
  expect count_strikes(tab, 0, 1) == 0
}
