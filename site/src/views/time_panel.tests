import test_tabs { BrowserTab, css, open_tab, wait }
import ../page_helpers { add_rate, open_with, readout, type_speed }

with test_tabs

// This is README.md's example.
test "heartbeats become a pitch at a minute each second, and birthdays a beat at a year" {
  tab = open_with(["seventy heartbeats a minute", "two meals a day", "one birthday a year"])
  type_speed(tab, "1 minute")
  expect tab.texts(css(".becomes")) == [
    "Tone · 70 Hz, near C♯2",
    "Too slow to hear · one every 12 minutes",
    "Too slow to hear · one every ≈6.09 days",
  ]
  type_speed(tab, "1 year")
  expect tab.texts(css(".becomes"))
    == ["Too high to hear · ≈36.8 million Hz", "Tone · 730.5 Hz, near F♯5", "Beats · 1 a second"]
}

test "one speed moves every voice" {
  tab = open_tab("/")
  type_speed(tab, "a year")
  expect readout(tab) == "1 year" and tab.is_visible("Sped up ≈31.6 million times")
  expect tab.texts(css(".becomes")) == [
    "Too high to hear · ≈36.8 million Hz",
    "Too high to hear · ≈7.89 million Hz",
    "Tone · 730.5 Hz, near F♯5",
    "Beats · ≈12.4 a second",
    "Beats · 1 a second",
  ]
}

test "the buttons double, halve and reset the speed" {
  tab = open_tab("/")
  tab.click("× 2")
  expect readout(tab) == "2 seconds"
  tab.click("Real time")
  tab.click("÷ 2")
  expect readout(tab) == "500 milliseconds" and tab.is_visible("Slowed down 2 times")
}

test "a typed speed may be a part of a unit" {
  span = each("3/4 of an hour", "Three quarters of an hour", "45 minutes")
  tab = open_tab("/")
  type_speed(tab, span)
  expect readout(tab) == "45 minutes" and tab.is_visible("Sped up 2,700 times")
}

test "a typed speed that's unreadable or off the dial is explained" {
  tab = open_tab("/")
  type_speed(tab, "fast")
  expect readout(tab) == "1 second" and tab.is_visible("Type a span of time, such as “3 weeks”.")
  type_speed(tab, "1 ns")
  expect readout(tab) == "10 milliseconds" and tab.is_disabled("÷ 2")
  expect tab.is_visible("The dial stops here, where every voice is silent.")
}

test "a sweep turns the dial until another speed is chosen" {
  tab = open_tab("/")
  tab.set_frame_rate(4)
  tab.click("Sweep")
  wait(8s)
  expect readout(tab).ends_with("minutes")
  tab.click("Real time")
  wait(2s)
  expect readout(tab) == "1 second" and tab.is_visible("Sweep")
}

test "a sweep stops at the end of the dial, and the next starts over" {
  tab = open_tab("/")
  tab.set_frame_rate(4)
  type_speed(tab, "10,000 years")
  tab.click("Sweep")
  wait(3s)
  expect readout(tab) == "≈31,700 years"
  tab.click("Sweep")
  tab.click("Stop")
  expect tab.texts(css(".becomes"))[0] == "Beats · one every 10 seconds"
}

test "no way of turning the dial changes a rate or a ratio" {
  tab = open_tab("/")
  tab.set_frame_rate(4)
  tab.click("Mute meals")
  shown = css(".phrase, .exact, .ratio, .repeat, .is-muted .name")
  (at_first, way) = (tab.texts(shown), each("type", "double", "key", "sweep"))
  match way {
    "type" => type_speed(tab, "29.53 days")
    "double" => tab.click("× 2")
    "key" => tab.press_in(css(".dial"), "end")
    else => tab.click("Sweep")
  }

  wait(2s)
  expect readout(tab) != "1 second"
  expect tab.texts(shown) == at_first and at_first.size == 13
}

test "adding a rate leaves the dial where it is, even after Clear has shortened it" {
  tab = open_tab("/")
  tab.click("Deep time")
  tab.click("Clear")
  expect readout(tab) == "≈2.78 hours"
  add_rate(tab, "two meals a day")
  expect readout(tab) == "≈2.78 hours"
  expect tab.texts(css(".becomes")) == ["Beats · one every 4.32 seconds"]
}

test "a typed speed may have a no-break hyphen" {
  tab = open_tab("/")
  type_speed(tab, "twenty\u{2011}five hours")
  expect tab.is_visible("Sped up 90,000 times")
}
