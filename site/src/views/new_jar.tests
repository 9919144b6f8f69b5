import test_tabs { BrowserTab, css }
import ../page_helpers {
  click_patch, grow_for, hue_at, hungry, jar_in, jar_names, on_bench, open_paused, open_with_jar,
  press_jar, reload, too_rich, total,
}
import ../rules/jar { Jar }

with test_tabs

fn choice(group: Str, label: Str) -> Text { css("[name={group}][aria-label='{label}']") }

// Fills a jar, and pauses it on day 0.
fn fill(tab: BrowserTab, egg: Str, paper: Str, mud: Str = "Same as this jar") {
  tab.click("New jar")
  for target in [choice("egg", egg), choice("paper", paper), choice("mud", mud)] {
    tab.click(target)
  }

  tab.click("Fill a new jar")
  tab.click("Pause")
}

test "a new jar can be cancelled, keeps nothing of the old one, and leaves that on the shelf" {
  set_time_limit(2m)
  tab = open_paused()
  expect tab.texts(css(".recipe")) == ["Egg: A little · Paper: Some"]
  grow_for(tab, 2)
  click_patch(tab, 20, 50)
  for button in ["All lamps: Red", "Initial", "New jar", "Cancel", "New jar"] { tab.click(button) }
  tab.press("escape")
  expect tab.texts(css(".day")) == ["Day 2"] and hue_at(tab, 20, 50) == :silver
  first = jar_in(tab)

  for button in ["Time-lapse", "New jar", "Fill a new jar"] { tab.click(button) }
  expect jar_names(tab) == "Jar 1, Jar 2" and on_bench(tab) == "Jar 2"
  expect tab.texts(css(".day")) == ["Day 0"] and hue_at(tab, 20, 50) == :mud
  expect tab.is_disabled("Undo") and tab.is_visible("Lamp 1: Daylight") and tab.is_visible("Pause")
  expect tab.attribute("Rainbow", "aria-selected") == "true"
  tab.click("Time-lapse")
  expect tab.attribute("Moment", "max") == "0" and jar_in(tab).terrain != first.terrain
  press_jar(tab, "Jar 1")
  expect jar_in(tab) == first
}

test "jars of the same mud differ only by their egg, and only plenty warns" {
  set_time_limit(4m)
  tab = open_with_jar(Jar(1))
  tab.set_frame_rate(4)
  with_a_little = total(tab)
  expect not tab.is_visible(too_rich)
  fill(tab, "None", "Some")
  with_none = total(tab)
  expect not tab.is_visible(too_rich)
  fill(tab, "Plenty", "Some")
  expect tab.is_visible(too_rich) and with_none + total(tab) == 2 * with_a_little

  tab.click("Copy jar")
  reload(tab)
  press_jar(tab, "Jar 4")
  expect tab.is_visible(too_rich) and tab.texts(css(".recipe")) == ["Egg: Plenty · Paper: Some"]

  grow_for(tab, 40)
  fill(tab, "A little", "Some")
  expect jar_in(tab) == Jar(1)
}

test "a jar with no egg and no paper is hungry at once, and takes three eggs but not six" {
  set_time_limit(2m)
  tab = open_paused()
  fill(tab, "None", "None", mud: "Fresh")
  expect tab.texts(css(".recipe")) == ["Egg: None · Paper: None"] and tab.is_visible(hungry)
  tab.click("Paper")
  click_patch(tab, 27, 70)
  expect not tab.is_visible(hungry)
  tab.click("Egg yolk")
  for warns in [false, true] {
    for column in [10, 27, 44] { click_patch(tab, column, 76) }
    expect tab.is_visible(too_rich) == warns
  }
}

test "a jar can be filled by keyboard, and the choices start over each time" {
  set_time_limit(2m)
  tab = open_with_jar(Jar(1))
  tab.press_in("New jar", "enter")
  for key in ["up", "tab", "down", "tab", "down", "enter", "p"] { tab.press(key) }
  expect jar_in(tab) == recipe.filled(1, :no_egg, :plenty) and tab.is_focused("New jar")
  tab.press("enter")
  for usual in [choice("egg", "A little"), choice("paper", "Some"), choice("mud", "Fresh")] {
    expect tab.is_checked(usual)
  }
}
