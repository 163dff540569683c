// test/listen.py checks the sound itself, and the message for a browser that can't start it.
import test_tabs { css, open_tab, role, wait }

with test_tabs

test "sound starts off, and can be switched on and off repeatedly" {
  tab = open_tab("/")
  for _ in 0..3 {
    tab.click("Turn sound on")
    tab.click("Turn sound off")
  }

  wait(200ms)
  expect tab.is_visible("Turn sound on") and tab.texts(role(:alert)).all(it => it.is_empty())
}

test "a muted voice is labeled as muted" {
  tab = open_tab("/")
  tab.click("Mute breaths")
  expect tab.texts(css(".pestle .band"))[..2] == ["Beats", "Muted"]
  expect tab.texts(css(".becomes"))[1] == "Muted · one every 4 seconds"
  tab.click("Unmute breaths")
  expect tab.texts(css(".pestle .band"))[..2] == ["Beats", "Beats"]
}
