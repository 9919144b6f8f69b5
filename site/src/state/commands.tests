import test_tabs { BrowserTab, css, role, wait }
import ../page_helpers { drag_between, grow_for, hue_at, jar_in, open_paused, point_at_patch }

with test_tabs

test "the jar can be wrapped and fed with the keyboard alone" {
  tab = open_paused()
  tab.focus(css(".jar canvas"))
  for _ in 0..5 { tab.press("down") }
  expect tab.texts(css(".depth")) == ["15.0 cm down"] and tab.is_disabled("Peel all")
  tab.press("enter")
  for _ in 0..8 { tab.press("shift+right") }
  expect hue_at(tab, 27, 50) == :silver and hue_at(tab, 36, 50) == :silver

  tab.click("Egg yolk")
  tab.focus(css(".jar canvas"))
  tab.press("shift+up")
  before = tab.texts(css(".total"))
  tab.key_down("space")
  after_one = tab.texts(css(".total"))
  tab.key_repeat("space")
  tab.key_up("space")
  expect after_one != before and tab.texts(css(".total")) == after_one
}

test "undo in the middle of a stroke takes back that stroke and ends it" {
  tab = open_paused()
  point_at_patch(tab, 10, 50)
  tab.pointer_down()
  point_at_patch(tab, 20, 50)
  tab.press("control+z")
  point_at_patch(tab, 30, 50)
  tab.pointer_up()
  expect tab.is_disabled("Peel all") and tab.is_disabled("Undo")
}

test "each shortcut does what the help says" {
  tab = open_paused()
  for (key, tool) in [("l", "Look"), ("e", "Peel"), ("w", "Wrap")] {
    tab.press(key)
    expect tab.attribute(tool, "aria-pressed") == "true"
  }

  tab.press("k")
  expect tab.is_checked("Peek")
  tab.press("t")
  expect tab.is_visible("Back to the jar")
  tab.press("escape")
  tab.press("p")
  expect tab.is_visible("Pause")
  tab.press("?")
  expect tab.is_visible(role(:dialog, "How it works"))
  tab.click("Close")
  expect not tab.is_visible(role(:dialog, "How it works"))
}

test "a long line that's drawn with the keyboard is one step to undo" {
  set_time_limit(2m)
  tab = open_paused()
  tab.focus(css(".jar canvas"))
  tab.key_down("shift")
  for key in ["left", "down"] {
    for _ in 0..27 { tab.press(key) }
  }

  tab.key_up("shift")
  expect hue_at(tab, 15, 45) == :silver
  tab.click("Undo")
  expect tab.is_disabled("Peel all") and tab.is_disabled("Undo")
}

type Drawing = by_mouse | by_keys | by_keys_until_the_focus_goes

fn draw(tab: BrowserTab, way: Drawing, row: Int) {
  if way == :by_mouse { return drag_between(tab, (10, row), (13, row)) }
  point_at_patch(tab, 10, row)
  tab.focus(css(".jar canvas"))
  tab.key_down("shift")
  for _ in 0..3 { tab.press("right") }
  if way == :by_keys_until_the_focus_goes { tab.focus("Wrap") }
  tab.key_up("shift")
}

test "however two strokes are drawn, each covers the same glass and is one step to undo" {
  set_time_limit(3m)
  tab = open_paused()
  draw(tab, :by_mouse, 30)
  one_stroke = jar_in(tab).lighting.foil
  draw(tab, :by_mouse, 60)
  two_strokes = jar_in(tab).lighting.foil
  for _ in 0..2 { tab.click("Undo") }

  for first in Drawing.all {
    for second in Drawing.all {
      draw(tab, first, 30)
      draw(tab, second, 60)
      expect jar_in(tab).lighting.foil == two_strokes
      tab.click("Undo")
      expect jar_in(tab).lighting.foil == one_stroke
      tab.click("Undo")
      expect tab.is_disabled("Peel all") and tab.is_disabled("Undo")
    }
  }
}

test "in the time-lapse, P stops and plays it, and the keys for the tools do nothing" {
  set_time_limit(2m)
  tab = open_paused()
  grow_for(tab, 16)
  tab.click("Wrap all")
  tab.focus(css(".jar canvas"))
  for (key, is_playing) in [("t", true), ("p", false), ("p", true)] {
    tab.press(key)
    moment = tab.value("Moment")
    wait(300ms)
    expect tab.is_visible("Stop") == is_playing and (tab.value("Moment") != moment) == is_playing
  }

  for key in ["e", "k", "control+z", "escape"] { tab.press(key) }
  expect tab.is_visible("Resume") and tab.is_disabled("Wrap all")
  expect tab.attribute("Wrap", "aria-pressed") == "true" and not tab.is_checked("Peek")
}
