import test_tabs { css, wait }
import ../page_helpers { click_patch, drag_between, grow_for, hue_at, open_paused }

with test_tabs

test "the time-lapse replays the jar from its first day, without the foil" {
  set_time_limit(2m)
  tab = open_paused()
  grow_for(tab, 8)
  tab.click("All lamps: Amber")
  tab.click("Wrap all")
  grow_for(tab, 6)
  expect hue_at(tab, 27, 40) == :silver

  tab.click("Time-lapse")
  expect tab.texts(css(".day")) == ["Day 0"] and hue_at(tab, 27, 40) == :mud
  tab.type("Moment", "31")
  expect tab.texts(css(".day")) == ["Day 7"] and hue_at(tab, 27, 40) == :purple
  expect tab.texts(css(".lamp"))[0] == "Daylight"
  tab.click("Play")
  wait(3s)
  expect tab.texts(css(".day")) == ["Day 14"] and hue_at(tab, 27, 40) == :black
  expect tab.texts(css(".lamp"))[0] == "Amber"
  tab.click("Play")
  expect tab.texts(css(".day")) == ["Day 0"]

  tab.click("Back to the jar")
  wait(1s)
  expect tab.texts(css(".day")) == ["Day 14"] and hue_at(tab, 27, 40) == :silver
}

test "the jar waits during the time-lapse, and can't be changed" {
  set_time_limit(2m)
  tab = open_paused()
  tab.click("Resume")
  wait(1500ms)
  tab.click("Time-lapse")
  drag_between(tab, (10, 50), (40, 50))
  expect tab.is_disabled("Lamp 1: Daylight")
  wait(5s)
  tab.click("Back to the jar")
  expect tab.texts(css(".day")) == ["Day 1"] and tab.is_disabled("Peel all")
  wait(1s)
  expect tab.texts(css(".day")) == ["Day 2"]
}

test "a time-lapse of one photo just stops" {
  tab = open_paused()
  tab.click("Time-lapse")
  wait(200ms)
  tab.click("Play")
  wait(200ms)
  expect tab.is_visible("Play") and tab.texts(css(".day")) == ["Day 0"]
}

test "the time-lapse ends on the jar as it is, even if it was changed while paused" {
  set_time_limit(2m)
  tab = open_paused()
  grow_for(tab, 1)
  tab.click("Time-lapse")
  tab.click("Back to the jar")
  tab.click("All lamps: Red")
  tab.click("Egg yolk")
  click_patch(tab, 20, 50)
  tab.click("Time-lapse")
  expect tab.texts(css(".lamp"))[0] == "Daylight" and hue_at(tab, 20, 50) == :mud
  wait(1s)
  expect tab.is_visible("Play")
  expect tab.texts(css(".lamp"))[0] == "Red" and hue_at(tab, 20, 50) == :pale
}
