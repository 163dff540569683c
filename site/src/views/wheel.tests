import test_tabs { BrowserTab, css, open_tab, wait }
import ../page_helpers { choose, open_with, type_speed }

with test_tabs

fn path(tab: BrowserTab, selector: Str) -> Text {
  tab.attribute(css(selector), "d") else panic("a path has a shape")
}

fn count_marks(tab: BrowserTab, side: Str) -> Int {
  path(tab, ".{side} .marks").bytes.count(c => c == 'M')
}

fn angle(tab: BrowserTab, selector: Str) -> F64 {
  transform = tab.attribute(css(selector), "transform") else panic("it isn't turned")
  transform.replace("rotate(", "").replace(")", "").to_float() else panic("it has no angle")
}

test "the wheel has 14 heartbeats and 3 breaths, evenly spaced from the top" {
  tab = open_tab("/")
  expect count_marks(tab, "fast.voice-0") == 14
  expect path(tab, ".slow.voice-1 .marks")
    == "M0.0,-126.0 L0.0,-138.0 M109.1,63.0 L119.5,69.0 M-109.1,63.0 L-119.5,69.0"

  // Halfway round, the slow arm points down and the fast one up.
  expect path(tab, ".flower").split(' ').list()[336].ends_with("0.0,20.0")
}

test "the hand goes round once in a cycle, and is left out when it's too fast to see" {
  tab = open_tab("/")
  wait(3s)
  expect angle(tab, ".hand").is_near(90.0, 3.0)
  type_speed(tab, "1 minute")
  expect tab.count(css(".hand")) == 0
}

test "where the repeat isn't exact, the outer ring slips by the strikes that it gains" {
  tab = open_with(["tick: 1 Hz", "tock: 2.004 Hz"])

  // In 25 seconds, tock gains a tenth of a strike, and its two marks are 180 degrees apart.
  tab.set_frame_rate(4)
  wait(25s)
  expect count_marks(tab, "fast") == 2 and angle(tab, ".fast").is_near(-18.0, 0.5)
}

test "crowded strikes share marks, and the caption says how many" {
  tab = open_tab("/")
  choose(tab, "birthday", "meals")
  expect count_marks(tab, "fast") == 147 and count_marks(tab, "slow") == 2
  expect tab.has_text(css(".wheel figcaption"), "Each outer mark is 10 strikes.")
}
