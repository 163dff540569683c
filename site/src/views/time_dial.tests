import test_tabs { BrowserTab, css, open_blank_tab, open_tab }
import ../page_helpers { readout }

with test_tabs

// The first scene's dial runs from 10⁻² to 10¹², so it has 20 degrees to each power of ten, and
// real time is 100 degrees left of the top.
fn aim(tab: BrowserTab, radius: F64, degrees: F64) {
  at = polar.point(radius, degrees)
  tab.point_at(css(".dial"), at.x, at.y)
}

test "the keys turn the dial, and come back to exactly real time" {
  tab = open_tab("/")
  tab.press_in(css(".dial"), "right")
  expect readout(tab) == "1.26 seconds"
  tab.press("left")
  expect readout(tab) == "1 second"
  tab.press("pageup")
  expect readout(tab) == "10 seconds" and tab.attribute(css(".knob"), "transform") == "rotate(-80)"
  tab.press("home")
  expect readout(tab) == "10 milliseconds"
}

test "the knob turns by as much as the hand does, and only while it's held" {
  tab = open_tab("/")
  aim(tab, 60.0, 0.0)
  tab.pointer_down()
  expect readout(tab) == "1 second"
  aim(tab, 140.0, 50.0)
  aim(tab, 140.0, 98.7)
  expect readout(tab) == "1 day"
  tab.pointer_up()
  aim(tab, 60.0, 10.0)
  expect readout(tab) == "1 day"
}

test "a press on a landmark goes there, and a drag past the end doesn't wrap round" {
  tab = open_tab("/")
  tab.click(css(".landmark", text: "year"))
  expect readout(tab) == "1 year"
  aim(tab, 120.0, 120.0)
  tab.pointer_down()
  for degrees in [160.0, 200.0, 240.0] { aim(tab, 120.0, degrees) }
  expect readout(tab) == "≈31,700 years"
}

test "the arcs cover the speeds at which their voice is beats and a tone" {
  tab = open_tab("/")

  // Breaths begin to beat at 0.4 times real speed, which is at -108 degrees.
  expect tab.attribute(css(".voice-1 .arc.beats"), "d")
    == "M-120.8,39.2 A127,127 0 0 1 -112.1,-59.7"

  // Breaths are a tone from 80 to 80,000 times real speed, which is from -61.9 to -1.9 degrees.
  expect tab.attribute(css(".voice-1 .arc.tone"), "d") == "M-112.1,-59.7 A127,127 0 0 1 -4.3,-126.9"
}

test "a touch that's interrupted lets go of the knob" {
  tab = open_blank_tab()
  tab.add_touch_screen()
  tab.visit("/")
  tab.finger_down(css(".dial"), 0.0, -60.0)
  tab.finger_move(css(".dial"), 60.0, 0.0)
  expect readout(tab).ends_with("hours") and tab.count(css(".is-held")) == 1
  tab.cancel_touch()
  expect tab.count(css(".is-held")) == 0
}
