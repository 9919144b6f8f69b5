import test_tabs { css }
import ../page_helpers { grow_for, hue_at, open_paused }

with test_tabs

test "a lamp steps through its colors, and the switches set them all" {
  tab = open_paused()
  for color in ["Daylight", "Amber", "Red"] { tab.click("Lamp 2: {color}") }
  expect tab.texts(css(".lamp")) == ["Daylight", "Blue", "Daylight", "Daylight", "Daylight"]
  expect tab.attribute("All lamps: Daylight", "aria-pressed") == "false"
  tab.click("All lamps: Off")
  expect tab.attribute("All lamps: Off", "aria-pressed") == "true"
  tab.click("Lamp 5: Off")
  expect tab.texts(css(".lamp")) == ["Off", "Off", "Off", "Off", "Daylight"]
}

test "red grows green and amber grows purple, the other way up from daylight" {
  set_time_limit(2m)
  tab = open_paused()
  expect hue_at(tab, 27, 48) == :mud
  tab.click("All lamps: Red")
  for color in ["Red", "Blue", "Off", "Daylight"] { tab.click("Lamp 4: {color}") }
  grow_for(tab, 14)
  expect [3, 20, 48, 60, 86].map(row => hue_at(tab, 27, row))
    == [:teal, :rust, :green, :purple, :black]
}

test "each lamp's label is well clear of the pole and the jar" {
  tab = open_paused()
  for (width, height) in [(1366, 820), (390, 800)] {
    tab.resize(width, height)
    (pole, jar) = (tab.bounding_box(css(".pole")), tab.bounding_box(css(".jar canvas")))
    for label in tab.bounding_boxes(css(".lamp .color")) {
      expect label.x >= pole.x + pole.width + 8.0 and label.x + label.width <= jar.x
    }
  }
}
