// The page's links, as they're copied, opened and reloaded. Their forms have tests of their own.
import test_tabs { BrowserTab, css, open_tab, wait }
import ../page_helpers {
  add_rate, add_step, broken_link_notice, choose, four_steps, listed, names, open_with,
  open_with_four_steps, ratio, readout, settings, type_speed,
}

with test_tabs

fn copied_address(tab: BrowserTab) -> Text {
  tab.click("Copy link")
  link = tab.copied() else panic("nothing was copied")
  expect link.ends_with(tab.address())
  tab.address()
}

fn has_moons_and_four_steps(tab: BrowserTab) -> Bool {
  names(tab) == ["Io", "Europa", "Ganymede", "Callisto"]
    and readout(tab) == "1 week"
    and listed(tab) == four_steps
    and tab.value("View of step 4") == "comparison"
}

// The address keeps up with the page.

test "a reload keeps what was set up, even an empty mortar" {
  tab = open_tab("/")
  wait(1s)
  expect tab.address() == "/"
  tab.click("Clear")
  tab.click("× 2")
  wait(1s)
  tab.reload()
  expect tab.count(css(".phrase")) == 0 and readout(tab) == "2 seconds"
}

test "a reload keeps a rate that was added during a sweep" {
  tab = open_tab("/")
  tab.set_frame_rate(10)
  tab.click("Sweep")
  add_rate(tab, "three teas a day")
  wait(5s)
  tab.reload()
  expect tab.is_visible("Remove teas")
}

type Step = add | mute | remove | clear | scene | double | sweep | undo

fn take_step(tab: BrowserTab, step: Step) {
  (has_voices, can_add) = (tab.count(css(".phrase")) > 0, tab.is_visible("New rate"))
  match step {
    :add if can_add => add_rate(tab, "three teas a day")
    :mute if has_voices => tab.click(css(".rates li:first-child .buttons > :first-child"))
    :remove if has_voices => tab.click(css(".rates li:last-child .buttons > :last-child"))
    :clear if has_voices => tab.click("Clear")
    :scene => tab.click("Deep time")
    :double if not tab.is_disabled("× 2") => tab.click("× 2")
    :sweep => tab.click(css(".sweep"))
    :undo if not tab.is_disabled("Undo") => tab.click("Undo")
    else => {}
  }
}

fn rates_and_muting(tab: BrowserTab) -> List<Text> {
  tab.texts(css(".phrase, .exact, .is-muted .band"))
}

test "the address is left alone until there's a change, and has it within a second" {
  link = `{"rates":["1 Hz"],"speed":"2.5"}`.percent_encode()
  opened = each("/", "/?mortar=cut-short", "/?mortar={link}")
  tab = open_tab(opened)
  tab.set_frame_rate(5)
  wait(1s)
  expect tab.address() == opened

  // Every step is tried at rest, and during a sweep.
  for step in [each(Step.add, Step.sweep), each(Step.all)] { take_step(tab, step) }
  wait(1s)
  (shown, speed, was_sweeping) = (rates_and_muting(tab), readout(tab), tab.is_visible("Stop"))
  tab.reload()
  expect rates_and_muting(tab) == shown
  expect was_sweeping or readout(tab) == speed
}

// A link to a setup.

test "a copied link shows a friend the same thing" {
  tab = open_tab("/")
  add_rate(tab, "R&D #1 + 50%: twice a year")
  tab.click("Mute meals")
  choose(tab, "birthday", "full moon")
  type_speed(tab, "3 weeks")
  tab.click("Copy link")
  link = tab.copied() else panic("nothing was copied")
  friend = open_tab("/?{link.cut('?').1 else ""}", browser: "friend")
  expect friend.texts(css(".rates li")) == tab.texts(css(".rates li"))
  expect readout(friend) == "21 days" and ratio(friend) == "≈ 235 full moon : 19 birthday"
}

test "a link with a part of a second and a round count opens at their rates" {
  link = `{"rates":["a frame every 1/24 of a second","births: half a million a year"],"speed":"1"}`
  tab = open_tab("/?mortar={link.percent_encode()}")
  expect tab.texts(css(".exact")) == ["24 per real second", "625/39447 per real second"]
}

test "a link with dozens or a no-break hyphen opens at their rates, and shows them as typed" {
  phrases: List<Text> = ["two hundred dozen eggs a day", "twenty\u{2011}five thousand steps a day"]
  link = `{"rates":["#"],"speed":"1"}`.replace("#", phrases.join(`","`))
  tab = open_tab("/?mortar={link.percent_encode()}")
  expect tab.texts(css(".exact")) == ["1/36 per real second", "125/432 per real second"]
  expect tab.texts(css(".phrase")) == phrases
}

test "with no steps, a link has just the setup, in “?mortar=”" {
  json = `{"rates":["1 Hz","2 Hz"],"speed":"3","muted":[1],"pair":[1,0]}`
  link = "/?mortar={json.percent_encode()}"
  tab = open_tab(link + each("", "#notes"))
  expect names(tab) == ["1 Hz", "2 Hz"] and listed(tab) == []
  expect not tab.is_visible(broken_link_notice)
  add_step(tab, "")
  expect copied_address(tab) != link
  tab.click("Remove step 1")
  expect copied_address(tab) == link
}

test "a link keeps each voice's loudness when one before it has gone, and 75% can't be read" {
  tab = open_tab("/")
  tab.click("Jupiter’s moons")
  tab.type("Loudness of Europa", "50%")
  tab.click("Remove Io")
  link = copied_address(tab)
  friend = open_tab(link, browser: "friend")
  expect names(friend) == ["Europa", "Ganymede", "Callisto"]
  expect settings(friend) == ["50", "100", "100"] and not friend.is_visible(broken_link_notice)
  friend.visit(link.replace("[50,".percent_encode(), "[75,".percent_encode()))
  expect friend.is_visible(broken_link_notice) and names(friend)[0] == "heartbeats"
}

test "a link with no loudness opens at 100%, and is the same link whenever all are back there" {
  setup = `{"rates":["1 Hz","2 Hz"],"speed":"3","muted":[],"pair":[0,1]}`
  colored = `{"setup":#,"colors":[0,1]}`.replace("#", setup)
  talk = `{"page":#,"steps":[{"caption":"","shows":"mortar","saved":#}]}`.replace("#", colored)
  link = each("/?mortar={setup.percent_encode()}", "/#talk={talk.percent_encode()}")
  tab = open_tab(link)
  expect names(tab) == ["1 Hz", "2 Hz"] and settings(tab) == ["100", "100"]
  tab.type("Loudness of 2 Hz", "200%")
  expect copied_address(tab) != link
  tab.type("Loudness of 2 Hz", "100%")
  expect copied_address(tab) == link
}

// A link to a talk.

test "a talk comes back from a reload or a link, and none of it goes to the server" {
  tab = open_with_four_steps()
  wait(1s)
  tab.reload()
  expect has_moons_and_four_steps(tab)
  link = copied_address(tab)
  expect link.starts_with("/#talk=")
  expect has_moons_and_four_steps(open_tab(link, browser: "friend"))
}

test "with a talk, the page's own voices keep their colors for the steps to come" {
  tab = open_tab("/")
  tab.click("Remove heartbeats")
  add_step(tab, "")
  wait(1s)
  tab.reload()
  expect tab.texts(css(".voice-1 .name")) == ["breaths"]
}

test "a caption comes back just as it was typed" {
  caption = each(`<b>5 & "6"</b> #1 100% ♥`, `a+b %20 %zz \n talk=?/`)
  tab = open_tab("/")
  add_rate(tab, "R&D #1 + 50%: twice a year")
  add_step(tab, caption)
  friend = open_tab(copied_address(tab), browser: "friend")
  expect listed(friend) == ["1 | {caption} | 1 second"] and names(friend)[5] == "R&D #1 + 50%"
}

test "the page and each step keep their own loudness through a reload and a presentation" {
  tab = open_with(["440 Hz"])
  for next in ["50%", "200%"] {
    add_step(tab, "")
    tab.type("Loudness of 440 Hz", next)
  }

  wait(1s)
  tab.reload()
  tab.click("Present")
  tab.press("right")
  tab.press("escape")
  expect settings(tab) == ["200"]
  for (step, setting) in [(1, "100"), (2, "50")] {
    tab.click("Open step {step}")
    expect settings(tab) == [setting]
  }

  tab.click("Save over step 1")
  tab.click("Clear")
  tab.click("Open step 1")
  expect settings(tab) == ["50"]
}

test "a link opens in a tab that's already in use" {
  link = copied_address(open_with_four_steps())
  tab = open_tab("/", browser: "friend")
  match each("untouched", "moons", "talk", "sweeping") {
    "moons" => tab.click("Jupiter’s moons")
    "talk" => add_step(tab, "Another talk")
    "sweeping" => tab.click("Sweep")
    else => {}
  }

  wait(each(0s, 1s))
  tab.visit(link)
  expect has_moons_and_four_steps(tab)
  wait(1s)
  expect has_moons_and_four_steps(tab) and tab.address() == link
}

test "Back and Undo each bring back a talk that a link was pasted over" {
  link = copied_address(open_with_four_steps())
  tab = open_tab("/", browser: "friend")
  add_step(tab, "Another talk")
  wait(1s)
  tab.visit(link)
  if each(true, false) { tab.back() } else { tab.click("Undo") }
  expect listed(tab) == ["1 | Another talk | 1 second"] and names(tab)[0] == "heartbeats"
}

test "an address with both kinds of link opens the talk, or nothing if that can't be read" {
  setup = `{"rates":["3 Hz"],"speed":"1"}`
  page = `{"setup":{"rates":["2 Hz"],"speed":"1"},"colors":[0]}`
  talk = `{"page":#,"steps":[{"caption":"Two","shows":"mortar","saved":#}]}`.replace("#", page)
  both = "/?mortar={setup.percent_encode()}#talk={talk.percent_encode()}"
  tab = open_tab(both)
  expect names(tab) == ["2 Hz"] and listed(tab) == ["1 | Two | 1 second"]
  expect not tab.is_visible(broken_link_notice)
  cut_short = open_tab(both[..both.size - 3])
  expect cut_short.is_visible(broken_link_notice) and listed(cut_short) == []
  expect names(cut_short) == ["heartbeats", "breaths", "meals", "full moon", "birthday"]
}

// A link that can't be read.

test "a link that was cut short says so, and opens the usual rates" {
  tab = open_tab("/?mortar=%7B%22rates")
  expect tab.is_visible(broken_link_notice)
  expect tab.count(css(".phrase")) == 5
}

test "a link that can't be read stays in the address, where its rates can be rescued" {
  address = "/?mortar={`{"rates":["70 bpm","bus 9 hourly"],"speed":"1"}`.percent_encode()}"
  tab = open_tab(address)
  wait(5s)
  expect tab.address() == address
}

test "a link with a phrase that's refused can't be read" {
  phrase = each(
    "bus 9 hourly",
    "a flash every fraction of a second",
    "a billion million a day",
    "seventy—two beats every minute",
    "meteors: between a hundred and a thousand a day",
  )
  link = `{"rates":["70 bpm","#"],"speed":"1"}`.replace("#", phrase)
  tab = open_tab("/?mortar={link.percent_encode()}")
  expect tab.is_visible(broken_link_notice)
  expect tab.texts(css(".phrase")) == open_tab("/").texts(css(".phrase"))
}

test "a link with a step that can't be read says so, has no steps, and stays in the address" {
  first = open_with_four_steps()
  link = copied_address(first)
  broken = each(
    link.replace("one birthday a year".percent_encode(), "a few a day".percent_encode()),
    "{link[..link.size - 1]}",
  )
  tab = if each(true, false) { first } else { open_tab("/?mortar=", browser: "friend") }
  tab.visit(broken)
  expect tab.is_visible(broken_link_notice) and listed(tab) == [] and names(tab).size == 5
  wait(1s)
  expect tab.address() == broken
}
