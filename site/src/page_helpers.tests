// What the page's tests share: ways to use the page, and to read back what it shows.
import test_tabs { BoundingBox, BrowserTab, css, open_tab }

pub const broken_link_notice = "That link couldn’t be read, so here are the usual rates."

pub fn add_rate(tab: BrowserTab, phrase: Str) {
  tab.type("New rate", phrase)
  tab.click("Add")
}

// Opens the page with just these rates, of which the first two are the pair.
pub fn open_with(phrases: [Str]) -> BrowserTab {
  tab = open_tab("/")
  tab.click("Clear")
  for phrase in phrases { add_rate(tab, phrase) }
  tab
}

pub fn names(tab: BrowserTab) -> List<Text> { tab.texts(css(".stage .name")) }

// The loudness that each card shows, in order.
pub fn settings(tab: BrowserTab) -> List<Text> {
  List.filled_by(tab.count(css(".rates li")), at => {
    tab.value(css(".rates li:nth-child({at + 1}) select"))
  })
}

pub fn type_speed(tab: BrowserTab, span: Str) {
  tab.type("Time in each second", span)
  tab.click("Set")
}

pub fn readout(tab: BrowserTab) -> Text { tab.texts(css(".readout strong"))[0] }

pub fn choose(tab: BrowserTab, first: Str, second: Str) {
  tab.type("First voice", first)
  tab.type("Second voice", second)
}

pub fn ratio(tab: BrowserTab) -> Text { tab.texts(css(".ratio > *")).join(" ") }

pub fn add_step(tab: BrowserTab, caption: Str, compares: Bool = false) {
  tab.type("Caption", caption)
  if compares { tab.type("View of the new step", "Comparison") }
  tab.click("Add step")
}

// Each step's number, caption and speed.
pub fn listed(tab: BrowserTab) -> List<Text> {
  parts = tab.texts(css(".step .place, .step .caption, .step .pace"))
  parts.chunks(3).map(step => step.join(" | ").replace(" each second", ""))
}

pub const four_steps: List<Text> = [
  "1 | Your heart | 1 second",
  "2 | Now a pitch | 1 minute",
  "3 | A beat of birthdays | 1 year",
  "4 | Io and Europa | 1 week",
]

pub fn open_with_four_steps() -> BrowserTab {
  tab = open_tab("/")
  tab.set_frame_rate(10)
  tab.click("Clear")
  add_rate(tab, "seventy heartbeats a minute")
  add_step(tab, "Your heart")
  type_speed(tab, "1 minute")
  add_step(tab, "Now a pitch")
  add_rate(tab, "one birthday a year")
  type_speed(tab, "1 year")
  add_step(tab, "A beat of birthdays")
  tab.click("Jupiter’s moons")
  add_step(tab, "Io and Europa", compares: true)
  tab
}

pub fn are_apart(boxes: [BoundingBox]) -> Bool {
  for later, box in boxes {
    if boxes[..later].any(earlier => earlier.overlaps(box)) { return false }
  }

  true
}
