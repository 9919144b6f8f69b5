import test_tabs { css }
import ../page_helpers { drag_between, grow_for, hue_at, open_paused }

with test_tabs

test "foil hides the mud and turns it black, and peeking lets no light in" {
  set_time_limit(2m)
  tab = open_paused()
  tab.click("Broad brush")
  drag_between(tab, (15, 44), (15, 48))
  expect hue_at(tab, 15, 46) == :silver and hue_at(tab, 38, 46) == :mud
  tab.click("Peek")
  grow_for(tab, 14)
  expect hue_at(tab, 15, 46) == :black and hue_at(tab, 38, 42) == :purple
  tab.click("Peek")
  expect hue_at(tab, 15, 46) == :silver
}

test "the egg says that it crowds out the pictures, and the nail that it's the cure" {
  tab = open_paused()
  tab.click("Egg yolk")
  expect tab.has_text(css(".snacks + .hint"), "A few will crowd out the pictures.")
  tab.click("Iron nail")
  expect tab.has_text(css(".snacks + .hint"), "it's the cure for too many eggs.")
}
