import test_tabs { css }
import ../page_helpers { click_patch, grow_for, open_paused, point_at_patch }

with test_tabs

test "the magnifier reads the patch under the pointer" {
  tab = open_paused()
  point_at_patch(tab, 5, 25)
  expect tab.texts(css(".depth")) == ["7.5 cm down"]
  expect tab.texts(css(".magnifier dd")) == ["Daylight", "200", "45", "75", "100", "120"]
  tab.click("Lamp 3: Daylight")
  point_at_patch(tab, 5, 36)
  expect tab.texts(css(".magnifier dd")) == ["Amber", "0", "210", "130", "100", "120"]
  click_patch(tab, 5, 36)
  expect tab.texts(css(".magnifier dd"))[0] == "None: foil"
  expect tab.texts(css(".outlook"))[..5] == [
    "Needs red or blue light",
    "Needs oxygen",
    "Needs oxygen",
    "Needs amber light",
    "Needs red light",
  ]
}

test "the guide and the lens show what has grown" {
  set_time_limit(2m)
  tab = open_paused()
  expect tab.texts(css(".share")) == List.filled(6, "0%")
  tab.click("All lamps: Amber")
  grow_for(tab, 14)
  shares = tab.texts(css(".share"))
    .map(text => text.replace("%", "").to_int() else panic("a share is a number"))
  expect shares[0] == 0 and shares[4] == 0 and 40 < shares[3] < 60 and 10 < shares[5] < 25

  point_at_patch(tab, 27, 50)
  expect tab.texts(css(".outlook"))[3] == "Settled"
  expect tab.count(css(".magnifier .microbe-purple path")) == 13
  point_at_patch(tab, 27, 2)
  expect tab.texts(css(".outlook"))[3] == "Too much oxygen"
  expect tab.count(css(".magnifier .microbe-purple path")) <= 1
}

test "the arrow keys stop the magnifier at the top and the bottom of the jar" {
  set_time_limit(2m)
  tab = open_paused()
  tab.focus(css(".jar canvas"))
  for (key, times, depth) in [("up", 100, "0.0"), ("down", 100, "26.7"), ("up", 1, "26.4")] {
    for _ in 0..times { tab.press(key) }
    expect tab.texts(css(".depth")) == ["{depth} cm down"]
  }
}
