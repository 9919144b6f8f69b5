import test_tabs { css, role, wait }
import ../page_helpers { grow_for, hue_at, open_paused }

with test_tabs

test "the jar can be wrapped and fed with the keyboard alone" {
  tab = open_paused()
  tab.focus(css(".jar canvas"))
  for _ in 0..5 { tab.press("down") }
  expect tab.texts(css(".depth")) == ["15.0 cm down"] and tab.is_disabled("Peel all")
  tab.press("enter")
  for _ in 0..8 { tab.press("shift+right") }
  expect hue_at(tab, 27, 50) == :silver and hue_at(tab, 36, 50) == :silver

  tab.click("Egg yolk")
  tab.focus(css(".jar canvas"))
  tab.press("shift+up")
  before = tab.texts(css(".total"))
  tab.key_down("space")
  after_one = tab.texts(css(".total"))
  tab.key_repeat("space")
  tab.key_up("space")
  expect after_one != before and tab.texts(css(".total")) == after_one
}

test "each shortcut does what the help says" {
  tab = open_paused()
  for (key, tool) in [("l", "Look"), ("e", "Peel"), ("w", "Wrap")] {
    tab.press(key)
    expect tab.attribute(tool, "aria-pressed") == "true"
  }

  tab.press("k")
  expect tab.is_checked("Peek")
  tab.press("t")
  expect tab.is_visible("Back to the jar")
  tab.press("escape")
  tab.press("p")
  expect tab.is_visible("Pause")
  tab.press("?")
  expect tab.is_visible(role(:dialog, "How it works"))
  tab.click("Close")
  expect not tab.is_visible(role(:dialog, "How it works"))
}

test "in the time-lapse, P stops and plays it, and the keys for the tools do nothing" {
  set_time_limit(2m)
  tab = open_paused()
  grow_for(tab, 16)
  tab.click("Wrap all")
  tab.focus(css(".jar canvas"))
  for (key, is_playing) in [("t", true), ("p", false), ("p", true)] {
    tab.press(key)
    moment = tab.value("Moment")
    wait(300ms)
    expect tab.is_visible("Stop") == is_playing and (tab.value("Moment") != moment) == is_playing
  }

  for key in ["e", "k", "control+z", "escape"] { tab.press(key) }
  expect tab.is_visible("Resume") and tab.is_disabled("Wrap all")
  expect tab.attribute("Wrap", "aria-pressed") == "true" and not tab.is_checked("Peek")
}
