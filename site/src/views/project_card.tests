import test_tabs { BrowserTab, css }
import ../page_helpers { click_patch, drag_between, grow_for, hue_at, open_paused, open_with_jar }
import ../rules/jar { Jar, after_days }

with test_tabs

fn status(tab: BrowserTab) -> List<Text> { tab.texts(css(".score, .verdict")) }

test "following the advice grows an initial" {
  set_time_limit(3m)
  tab = open_paused()
  expect status(tab) == ["0%", "Aim for 100%."] and not tab.is_visible("Wrap it for me")
  tab.click("Initial")
  tab.type("Letter", "L")
  expect status(tab) == ["0%", "Aim for 85%."]
  tab.click("Wrap it for me")
  expect hue_at(tab, 15, 50) == :mud and hue_at(tab, 33, 50) == :silver
  tab.click("All lamps: Amber")
  grow_for(tab, 14)
  expect status(tab)[1] == "Grown! Watch the time-lapse."
  expect (status(tab)[0].replace("%", "").to_int() else 0) >= 85
  tab.click("Peel all")
  expect hue_at(tab, 15, 50) == :purple and hue_at(tab, 33, 50) == :black

  tab.type("Letter", "T")
  expect status(tab)[1] == "Aim for 85%."
}

test "a stencil can be undone, and its outline can be hidden" {
  tab = open_paused()
  tab.click("Wrap all")
  expect tab.count(css(".outline")) == 0
  tab.click("Landscape")
  expect tab.count(css(".outline")) == 1
  tab.click("Wrap it for me")
  tab.click("Wrap it for me")
  expect hue_at(tab, 39, 48) == :silver and hue_at(tab, 27, 66) == :mud
  tab.click("Undo")
  expect tab.is_disabled("Wrap all")
  tab.click("Outline")
  expect tab.count(css(".outline")) == 0
}

test "following the advice grows a rainbow in a jar whose green has hidden its black" {
  set_time_limit(5m)
  tab = open_with_jar(after_days(Jar(4), 200))
  tab.set_frame_rate(4)
  expect tab.texts(css("li.microbe-black .share")) == ["0%"]
  expect tab.has_text(css(".brief"), "oxygen tablets")
  expect tab.has_text(css(".brief"), "wrap the bottom")
  tab.click("Broad brush")
  drag_between(tab, (0, 85), (53, 85))
  tab.click("Oxygen tablet")
  for column in [14, 40] { click_patch(tab, column, 48) }
  grow_for(tab, 14)
  expect status(tab) == ["100%", "Grown! Watch the time-lapse."]
}

test "an O is grown only as an O, and is named when a letter like it is chosen" {
  set_time_limit(3m)
  tab = open_with_jar(after_days(Jar(1), 12))
  tab.set_frame_rate(4)
  tab.click("Initial")
  tab.type("Letter", "O")
  for button in ["Wrap it for me", "All lamps: Amber"] { tab.click(button) }
  grow_for(tab, 15)
  expect tab.texts(css(".day")) == ["Day 27"]
  for (letter, score, verdict) in [
    ("O", "100%", "Grown! Watch the time-lapse."),
    ("C", "98%", "It looks more like O."),
    ("Q", "93%", "It looks more like O."),
    ("X", "58%", "Aim for 85%."),
    ("O", "100%", "Grown! Watch the time-lapse."),
  ] {
    tab.type("Letter", letter)
    expect status(tab) == [score, verdict] and tab.is_visible(css(".grown")) == (letter == "O")
  }
}
