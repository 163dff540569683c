import test_tabs { BrowserTab, css, open_tab, role, wait }
import ../page_helpers { add_rate, open_with, ratio, readout, settings }
import ../rate { count_or_name_advice, unclear_span_advice }

with test_tabs

test "the page opens on a life in real time" {
  tab = open_tab("/")
  expect tab.texts(css(".becomes")) == [
    "Beats · ≈1.17 a second",
    "Beats · one every 4 seconds",
    "Too slow to hear · one every 12 hours",
    "Too slow to hear · one every 29.53 days",
    "Too slow to hear · one every year",
  ]
  expect tab.texts(css(".exact"))[..2] == ["7/6 per real second", "1/4 per real second"]
}

test "a rate is restated as it's typed, and added once" {
  tab = open_tab("/")
  tab.click("Clear")
  tab.type("New rate", "180 steps a minute")
  expect tab.is_visible("steps: 3 a second")
  tab.type("New rate", "three coffees a day")
  expect tab.is_visible("coffees: one every 8 hours")
  tab.click("Add")
  tab.click("Add")
  expect tab.texts(css(".phrase")) == ["three coffees a day"]
}

test "a phrase that can't be read is kept, with advice that goes once it's changed" {
  tab = open_tab("/")
  add_rate(tab, "coffees a day")
  expect tab.value("New rate") == "coffees a day" and tab.count(css(".phrase")) == 5
  expect tab.is_visible("Say how many, as in “two meals a day”.")
  tab.type("New rate", "coffee a day")
  expect not tab.is_visible("Say how many, as in “two meals a day”.")
}

test "a phrase whose number may be part of its name isn't added" {
  typed = each(
    "a magnitude 8 earthquake every year",
    "Category 5 hurricane every 3 years",
    "a category five hurricane each decade",
    "bus 9 hourly",
    "quakes: magnitude 8 every year",
  )
  tab = open_tab("/")
  add_rate(tab, typed)
  expect tab.value("New rate") == typed and tab.count(css(".phrase")) == 5
  expect tab.is_visible(count_or_name_advice)
  add_rate(tab, "magnitude 8 earthquake: once a year")
  expect tab.is_visible("Remove magnitude 8 earthquake")
  expect tab.texts(css(".exact"))[5] == "1/31557600 per real second"
}

test "a frame every 1/24 of a second is a tone" {
  tab = open_tab("/")
  add_rate(tab, "a frame every 1/24 of a second")
  expect tab.texts(css(".exact"))[5] == "24 per real second"
  expect tab.texts(css(".becomes"))[5] == "Tone · 24 Hz, near G0"
}

test "a phrase whose span can't be read is neither added nor saved" {
  typed = each(
    "a frame every twenty fifth of a second",
    "a pulse every ten thousandth of a second",
    "a flash every fraction of a second",
  )
  tab = open_tab("/")
  add_rate(tab, typed)
  expect tab.value("New rate") == typed and tab.count(css(".phrase")) == 5
  expect tab.is_visible(unclear_span_advice)
  tab.type("New rate", "")
  tab.click("Edit two meals a day")
  tab.type("Rate of meals", typed)
  tab.click("Save")
  expect tab.value("Rate of meals") == typed and tab.is_visible(unclear_span_advice)
  expect tab.is_disabled("Undo")
}

test "a full mortar says so until a pestle is removed" {
  tab = open_tab("/")
  for _ in 0..3 { add_rate(tab, "hum: 50 Hz") }
  expect tab.is_visible("The mortar holds 8 pestles. Remove one to add another.")
  tab.click("Remove hum 2")
  expect tab.is_visible("New rate") and tab.count(css(".phrase")) == 7
}

test "a rate can be rewritten in place, or left as it was" {
  tab = open_tab("/")
  tab.click("Edit two meals a day")
  tab.type("Rate of meals", "nine meals a day")
  tab.press("escape")
  expect tab.is_focused("Edit two meals a day")
  tab.click("Edit two meals a day")
  tab.type("Rate of meals", "three meals a day")
  tab.click("Save")
  expect tab.texts(css(".becomes"))[2] == "Too slow to hear · one every 8 hours"
  expect tab.is_focused("Edit three meals a day")
}

test "a rewrite whose number may be part of its name changes nothing" {
  tab = open_tab("/")
  tab.click("Edit two meals a day")
  tab.type("Rate of meals", "magnitude 7 earthquake every month")
  tab.click("Save")
  expect tab.is_visible(count_or_name_advice)
  expect tab.value("Rate of meals") == "magnitude 7 earthquake every month"
  tab.click("Cancel")
  expect tab.texts(css(".exact"))[2] == "1/43200 per real second" and tab.is_disabled("Undo")
}

test "a half-finished edit doesn't carry over to another scene's voice" {
  tab = open_tab("/")
  tab.click("Edit two meals a day")
  expect tab.is_visible(role(:button, "Save"))
  tab.click("Planets")
  expect not tab.is_visible(role(:button, "Save"))
}

test "Undo takes back a scene, a clearing and a removal in turn" {
  tab = open_tab("/")
  at_first = tab.texts(css(".becomes"))
  tab.click("Remove meals")
  tab.click("Clear")
  tab.click("Planets")
  for count in [0, 4, 5] {
    tab.click("Undo")
    expect tab.count(css(".phrase")) == count
  }

  expect tab.texts(css(".becomes")) == at_first and tab.is_disabled("Undo")
}

test "setting the speed isn't a change, so Undo goes back to the speed of the last one" {
  tab = open_tab("/")
  tab.click("× 2")
  tab.click("Remove meals")
  for _ in 0..2 { tab.click("× 2") }
  tab.click("Undo")
  expect tab.is_visible("Remove meals") and readout(tab) == "2 seconds" and tab.is_disabled("Undo")
}

test "Undo goes back 100 changes, and no further" {
  set_time_limit(120s)
  tab = open_tab("/")
  for press in 0..101 {
    tab.click(if press % 2 == 0 { "Mute heartbeats" } else { "Unmute heartbeats" })
  }

  for _ in 0..100 {
    expect not tab.is_disabled("Undo")
    tab.click("Undo")
  }

  expect tab.is_disabled("Undo") and tab.texts(css(".is-muted .name")) == ["heartbeats"]
}

test "each card has four settings of loudness, and starts at 100%" {
  tab = open_tab("/")
  expect tab.texts(css(".rates li:first-child option")) == ["50%", "100%", "200%", "400%"]
  expect settings(tab) == ["100", "100", "100", "100", "100"]
  tab.type("Loudness of breaths", "400%")
  tab.type("Loudness of birthday", "50%")
  expect settings(tab) == ["100", "400", "100", "100", "50"]
  tab.click("A life")
  expect settings(tab) == ["100", "100", "100", "100", "100"]
}

test "a voice's loudness changes no pitch, speed or ratio, and no other voice's setting" {
  tab = open_with(["300 Hz", "470 Hz"])
  heard = tab.texts(css(".becomes, .exact"))
  tab.type("Loudness of 470 Hz", "50%")
  expect settings(tab) == ["100", "50"] and ratio(tab) == "47 470 Hz : 30 300 Hz"
  expect tab.texts(css(".becomes, .exact")) == heard and readout(tab) == "1 second"
}

test "a voice that's out of hearing or muted stays so, and keeps its loudness" {
  tab = open_tab("/")
  tab.type("Loudness of birthday", "400%")
  expect tab.texts(css(".becomes b"))[4] == "Too slow to hear"
  tab.click("Mute heartbeats")
  tab.type("Loudness of heartbeats", "50%")
  expect tab.texts(css(".becomes b"))[0] == "Muted"
  tab.click("Unmute heartbeats")
  expect tab.texts(css(".becomes b"))[0] == "Beats"
  for _ in 0..2 { tab.click("Mute the other voices") }
  expect settings(tab) == ["50", "100", "100", "100", "400"]
}

test "a rewritten voice keeps its loudness, and Undo takes back each change" {
  tab = open_tab("/")
  tab.type("Loudness of heartbeats", "200%")
  tab.click("Edit seventy heartbeats a minute")
  tab.type("Rate of heartbeats", "80 heartbeats a minute")
  tab.click("Save")
  tab.type("Loudness of heartbeats", "50%")
  for (phrase, setting) in [
    ("80 heartbeats a minute", "200"),
    ("seventy heartbeats a minute", "200"),
    ("seventy heartbeats a minute", "100"),
  ] {
    tab.click("Undo")
    expect tab.texts(css(".phrase"))[0] == phrase and settings(tab)[0] == setting
  }

  expect tab.is_disabled("Undo")
}

test "a new voice doesn't take the loudness of one that was removed" {
  tab = open_tab("/")
  tab.type("Loudness of breaths", "50%")
  tab.click("Remove breaths")
  add_rate(tab, "12 breaths a minute")
  expect settings(tab) == ["100", "100", "100", "100", "100"]
}

test "a sweep goes on through a change of loudness" {
  tab = open_tab("/")
  tab.set_frame_rate(5)
  tab.click("Sweep")
  tab.type("Loudness of meals", "400%")
  wait(1s)
  expect tab.is_visible("Stop") and settings(tab) == ["100", "100", "400", "100", "100"]
}
