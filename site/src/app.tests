import test_tabs { css, open_tab, wait }
import ./views/comparison { choose, ratio }
import ./views/time_panel { readout, type_speed }

with test_tabs

test "a reload keeps what was set up, even an empty mortar" {
  tab = open_tab("/")
  wait(1s)
  expect tab.address() == "/"
  tab.click("Clear")
  tab.click("× 2")
  wait(1s)
  tab.reload()
  expect tab.count(css(".phrase")) == 0 and readout(tab) == "2 seconds"
}

test "a reload keeps a rate that was added during a sweep" {
  tab = open_tab("/")
  tab.set_frame_rate(10)
  tab.click("Sweep")
  tab.type("New rate", "three teas a day")
  tab.click("Add")
  wait(5s)
  tab.reload()
  expect tab.is_visible("Remove teas")
}

test "a copied link shows a friend the same thing" {
  tab = open_tab("/")
  tab.type("New rate", "R&D #1 + 50%: twice a year")
  tab.click("Add")
  tab.click("Mute meals")
  choose(tab, "birthday", "full moon")
  type_speed(tab, "3 weeks")
  tab.click("Copy link")
  link = tab.copied() else panic("nothing was copied")
  friend = open_tab("/?{link.cut('?').1 else ""}", browser: "friend")
  expect friend.texts(css(".rates li")) == tab.texts(css(".rates li"))
  expect readout(friend) == "21 days" and ratio(friend) == "≈ 235 full moon : 19 birthday"
}

test "a link that was cut short says so, and opens the usual rates" {
  tab = open_tab("/?mortar=%7B%22rates")
  expect tab.is_visible("That link couldn’t be read, so here are the usual rates.")
  expect tab.count(css(".phrase")) == 5
}

test "a link that can't be read stays in the address, where its rates can be rescued" {
  address = "/?mortar={`{"rates":["70 bpm","bus 9 hourly"],"speed":"1"}`.percent_encode()}"
  tab = open_tab(address)
  wait(5s)
  expect tab.address() == address
}

test "a link with a part of a second and a round count opens at their rates" {
  link = `{"rates":["a frame every 1/24 of a second","births: half a million a year"],"speed":"1"}`
  tab = open_tab("/?mortar={link.percent_encode()}")
  expect tab.texts(css(".exact")) == ["24 per real second", "625/39447 per real second"]
}

test "a link with a phrase that's refused can't be read" {
  phrase = each("bus 9 hourly", "a flash every fraction of a second")
  link = `{"rates":["70 bpm","#"],"speed":"1"}`.replace("#", phrase)
  tab = open_tab("/?mortar={link.percent_encode()}")
  expect tab.is_visible("That link couldn’t be read, so here are the usual rates.")
  expect tab.texts(css(".phrase")) == open_tab("/").texts(css(".phrase"))
}

test "a full mortar with long names fits a phone, a tablet and a laptop" {
  set_time_limit(120s)
  tab = open_tab("/")
  for phrase in [
    "{"w".repeat(80)}: 3 GHz",
    "once every 13.787 billion years",
    "1.234567890123456789012345678901234567 Hz",
  ] {
    tab.type("New rate", phrase)
    tab.click("Add")
  }

  tab.type("Second voice", "w".repeat(80))
  for width in [340, 800, 1280] {
    tab.resize(width, 800)
    expect not tab.overflows_horizontally(css("html"))
  }
}

test "clicking and typing at random breaks nothing" {
  set_time_limit(120s)
  open_tab("/").run_random_steps(80)
}
