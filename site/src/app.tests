import test_tabs { css, open_tab }
import ./page_helpers { add_rate }

with test_tabs

test "a full mortar with long names fits a phone, a tablet and a laptop" {
  set_time_limit(120s)
  tab = open_tab("/")
  for phrase in [
    "{"w".repeat(80)}: 3 GHz",
    "once every 13.787 billion years",
    "1.234567890123456789012345678901234567 Hz",
  ] {
    add_rate(tab, phrase)
  }

  tab.type("Second voice", "w".repeat(80))
  tab.type("Caption", "w".repeat(140))
  tab.click("Add step")
  for width in [340, 800, 1280] {
    tab.resize(width, 800)
    expect not tab.overflows_horizontally(css("html"))
  }
}

test "clicking and typing at random breaks nothing" {
  set_time_limit(120s)
  open_tab("/").run_random_steps(80)
}
