import test_tabs { BrowserTab, css, open_tab, wait }
import ./page_helpers { add_rate, broken_link_notice, choose, ratio, readout, type_speed }

with test_tabs

test "a reload keeps what was set up, even an empty mortar" {
  tab = open_tab("/")
  wait(1s)
  expect tab.address() == "/"
  tab.click("Clear")
  tab.click("× 2")
  wait(1s)
  tab.reload()
  expect tab.count(css(".phrase")) == 0 and readout(tab) == "2 seconds"
}

test "a reload keeps a rate that was added during a sweep" {
  tab = open_tab("/")
  tab.set_frame_rate(10)
  tab.click("Sweep")
  add_rate(tab, "three teas a day")
  wait(5s)
  tab.reload()
  expect tab.is_visible("Remove teas")
}

type Step = add | mute | remove | clear | scene | double | sweep | undo

fn take_step(tab: BrowserTab, step: Step) {
  (has_voices, can_add) = (tab.count(css(".phrase")) > 0, tab.is_visible("New rate"))
  match step {
    :add if can_add => add_rate(tab, "three teas a day")
    :mute if has_voices => tab.click(css(".rates li:first-child .buttons > :first-child"))
    :remove if has_voices => tab.click(css(".rates li:last-child .buttons > :last-child"))
    :clear if has_voices => tab.click("Clear")
    :scene => tab.click("Deep time")
    :double if not tab.is_disabled("× 2") => tab.click("× 2")
    :sweep => tab.click(css(".sweep"))
    :undo if not tab.is_disabled("Undo") => tab.click("Undo")
    else => {}
  }
}

fn rates_and_muting(tab: BrowserTab) -> List<Text> {
  tab.texts(css(".phrase, .exact, .is-muted .band"))
}

test "the address is left alone until there's a change, and has it within a second" {
  link = `{"rates":["1 Hz"],"speed":"2.5"}`.percent_encode()
  opened = each("/", "/?mortar=cut-short", "/?mortar={link}")
  tab = open_tab(opened)
  tab.set_frame_rate(5)
  wait(1s)
  expect tab.address() == opened

  // Every step is tried at rest, and during a sweep.
  for step in [each(Step.add, Step.sweep), each(Step.all)] { take_step(tab, step) }
  wait(1s)
  (shown, speed, was_sweeping) = (rates_and_muting(tab), readout(tab), tab.is_visible("Stop"))
  tab.reload()
  expect rates_and_muting(tab) == shown
  expect was_sweeping or readout(tab) == speed
}

test "a copied link shows a friend the same thing" {
  tab = open_tab("/")
  add_rate(tab, "R&D #1 + 50%: twice a year")
  tab.click("Mute meals")
  choose(tab, "birthday", "full moon")
  type_speed(tab, "3 weeks")
  tab.click("Copy link")
  link = tab.copied() else panic("nothing was copied")
  friend = open_tab("/?{link.cut('?').1 else ""}", browser: "friend")
  expect friend.texts(css(".rates li")) == tab.texts(css(".rates li"))
  expect readout(friend) == "21 days" and ratio(friend) == "≈ 235 full moon : 19 birthday"
}

test "a link that was cut short says so, and opens the usual rates" {
  tab = open_tab("/?mortar=%7B%22rates")
  expect tab.is_visible(broken_link_notice)
  expect tab.count(css(".phrase")) == 5
}

test "a link that can't be read stays in the address, where its rates can be rescued" {
  address = "/?mortar={`{"rates":["70 bpm","bus 9 hourly"],"speed":"1"}`.percent_encode()}"
  tab = open_tab(address)
  wait(5s)
  expect tab.address() == address
}

test "a link with a part of a second and a round count opens at their rates" {
  link = `{"rates":["a frame every 1/24 of a second","births: half a million a year"],"speed":"1"}`
  tab = open_tab("/?mortar={link.percent_encode()}")
  expect tab.texts(css(".exact")) == ["24 per real second", "625/39447 per real second"]
}

test "a link with dozens or a no-break hyphen opens at their rates, and shows them as typed" {
  phrases: List<Text> = ["two hundred dozen eggs a day", "twenty\u{2011}five thousand steps a day"]
  link = `{"rates":["#"],"speed":"1"}`.replace("#", phrases.join(`","`))
  tab = open_tab("/?mortar={link.percent_encode()}")
  expect tab.texts(css(".exact")) == ["1/36 per real second", "125/432 per real second"]
  expect tab.texts(css(".phrase")) == phrases
}

test "a link with a phrase that's refused can't be read" {
  phrase = each(
    "bus 9 hourly",
    "a flash every fraction of a second",
    "a billion million a day",
    "seventy—two beats every minute",
    "meteors: between a hundred and a thousand a day",
  )
  link = `{"rates":["70 bpm","#"],"speed":"1"}`.replace("#", phrase)
  tab = open_tab("/?mortar={link.percent_encode()}")
  expect tab.is_visible(broken_link_notice)
  expect tab.texts(css(".phrase")) == open_tab("/").texts(css(".phrase"))
}

test "a full mortar with long names fits a phone, a tablet and a laptop" {
  set_time_limit(120s)
  tab = open_tab("/")
  for phrase in [
    "{"w".repeat(80)}: 3 GHz",
    "once every 13.787 billion years",
    "1.234567890123456789012345678901234567 Hz",
  ] {
    add_rate(tab, phrase)
  }

  tab.type("Second voice", "w".repeat(80))
  tab.type("Caption", "w".repeat(140))
  tab.click("Add step")
  for width in [340, 800, 1280] {
    tab.resize(width, 800)
    expect not tab.overflows_horizontally(css("html"))
  }
}

test "clicking and typing at random breaks nothing" {
  set_time_limit(120s)
  open_tab("/").run_random_steps(80)
}
