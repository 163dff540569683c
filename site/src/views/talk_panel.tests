import test_tabs { BrowserTab, css, open_tab, wait }
import ../page_helpers { add_step, four_steps, listed, open_with_four_steps, readout, type_speed }

with test_tabs

test "each step keeps what was set when it was added, through Clear and a new start" {
  tab = open_with_four_steps()
  expect listed(tab) == four_steps
  expect tab.value("View of step 3") == "mortar" and tab.value("View of step 4") == "comparison"
  tab.click("Clear")
  tab.click("Planets")
  tab.click("Open step 1")
  expect tab.texts(css(".phrase")) == ["seventy heartbeats a minute"] and readout(tab) == "1 second"
  expect listed(tab) == four_steps
}

test "steps are moved and removed, and one changes only when it's saved over" {
  tab = open_with_four_steps()
  expect tab.is_disabled("Move step 1 up") and tab.is_disabled("Move step 4 down")
  tab.click("Move step 4 up")
  tab.click("Remove step 1")
  expect tab.texts(css(".step .caption")) == ["Now a pitch", "Io and Europa", "A beat of birthdays"]
  for _ in 0..2 { tab.click("Undo") }
  expect listed(tab) == four_steps

  tab.click("Open step 2")
  type_speed(tab, "2 minutes")
  expect listed(tab) == four_steps
  tab.click("Save over step 2")
  expect listed(tab) == four_steps[..1] + ["2 | Now a pitch | 2 minutes"] + four_steps[2..]
}

test "a step keeps the focus as it's moved along by the keys" {
  tab = open_with_four_steps()
  tab.press_in("Move step 1 down", "enter")
  tab.press("enter")
  expect tab.texts(css(".step .caption"))
    == ["Now a pitch", "A beat of birthdays", "Your heart", "Io and Europa"]
}

fn recaption(tab: BrowserTab, number: Int, caption: Str) {
  tab.click("Recaption step {number}")
  tab.type("Caption of step {number}", caption)
  tab.click("Save")
}

fn talk_and_page(tab: BrowserTab) -> List<Text> {
  listed(tab) + tab.texts(css(".phrase")) + [readout(tab), tab.value("View of step 3")]
}

test "one Undo takes back any one change to the talk" {
  tab = open_with_four_steps()
  before = talk_and_page(tab)
  match each("Add step", "Open step 2", "Save over step 2", "Move step 1 down", "caption", "view") {
    "caption" => recaption(tab, 2, "Hum")
    "view" => tab.type("View of step 3", "Comparison")
    button => tab.click(button)
  }

  expect talk_and_page(tab) != before
  tab.click("Undo")
  expect talk_and_page(tab) == before
}

test "a caption is rewritten in place, or left as it was" {
  tab = open_with_four_steps()
  tab.click("Recaption step 2")
  tab.type("Caption of step 2", "Never mind")
  tab.press("escape")
  expect listed(tab) == four_steps and tab.is_focused("Recaption step 2")
  recaption(tab, 2, "")
  expect listed(tab) == four_steps[..1] + ["2 | No caption | 1 minute"] + four_steps[2..]
  expect tab.is_focused("Recaption step 2")
}

test "a caption may have 140 characters and no more" {
  tab = open_tab("/")
  add_step(tab, "é".repeat(141))
  expect listed(tab) == [] and tab.is_visible("That’s too long. Keep it to 140 characters.")
  add_step(tab, "🥁".repeat(140))
  expect listed(tab) == ["1 | {"🥁".repeat(140)} | 1 second"] and tab.value("Caption") == ""
}

test "a full talk says so until a step is removed" {
  tab = open_tab("/")
  for _ in 0..12 { tab.click("Add step") }
  expect tab.is_visible("A talk holds 12 steps. Remove one to add another.")
  expect listed(tab).size == 12 and not tab.is_visible("Add step")
  tab.click("Remove step 12")
  expect tab.is_visible("Add step")
}

test "a step with fewer than two voices shows the mortar, at the speed that was shown" {
  tab = open_tab("/")
  tab.click("Deep time")
  tab.type("View of the new step", "Comparison")
  tab.click("Clear")
  add_step(tab, "Silence")
  expect listed(tab) == ["1 | Silence | ≈2.78 hours"]
  expect tab.value("View of step 1") == "mortar" and tab.is_disabled("View of step 1")
}

test "muting from a step counts as set by hand" {
  tab = open_tab("/")
  tab.click("Mute birthday")
  tab.click("Mute the other voices")
  add_step(tab, "Just two")
  tab.click("Open step 1")

  // The switch has no muting of its own to take back now, so it unmutes all the others.
  tab.click("Mute the other voices")
  expect tab.texts(css(".is-muted .name")) == []
}

test "opening a step stops a sweep" {
  tab = open_with_four_steps()
  tab.click("Sweep")
  wait(500ms)
  tab.click("Open step 2")
  wait(1s)
  expect readout(tab) == "1 minute" and tab.is_visible("Sweep")
}
