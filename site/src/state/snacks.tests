// Burying snacks, which hands.stet does.
import test_tabs { css }
import ../page_helpers { click_patch, drag_between, hue_at, open_paused }

with test_tabs

test "a snack is buried where the mud is pressed, but not in the water" {
  tab = open_paused()
  tab.click("Egg yolk")
  click_patch(tab, 20, 50)
  expect hue_at(tab, 20, 50) == :pale and hue_at(tab, 20, 56) == :mud
  expect tab.is_disabled("Peel all") and tab.count(css(".toast")) == 0
  click_patch(tab, 20, 3)
  expect tab.is_visible("That's only water. Bury it in the mud below.")
}

test "a snack isn't buried if the press is dragged away or canceled" {
  tab = open_paused()
  tab.click("Egg yolk")
  before = tab.texts(css(".total"))
  drag_between(tab, (30, 50), (70, 50))
  tab.finger_down(css(".jar canvas"), 200.0, 400.0)
  tab.cancel_touch()
  expect tab.texts(css(".total")) == before
  tab.finger_down(css(".jar canvas"), 200.0, 400.0)
  tab.finger_up()
  expect tab.texts(css(".total")) != before
}

test "a snack near the edge isn't buried if the press is dragged off the jar" {
  tab = open_paused()
  tab.click("Egg yolk")
  before = tab.texts(css(".total"))
  drag_between(tab, (51, 50), (80, 50))
  expect tab.texts(css(".total")) == before
}

test "at every edge, a snack is buried only if the press ends within three patches" {
  set_time_limit(2m)
  tab = open_paused()
  tab.click("Egg yolk")
  for (column, row, right, down) in [
    (0, 50, -1, 0), (53, 50, 1, 0), (20, 89, 0, 1), (0, 89, -1, 1),
  ] {
    for distance in [0, 3, 4, 9] {
      before = tab.texts(css(".total"))
      drag_between(tab, (column, row), (column + right * distance, row + down * distance))
      expect (tab.texts(css(".total")) != before) == (distance <= 3)
    }
  }
}
