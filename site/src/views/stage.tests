import test_tabs { BrowserTab, css }
import ../rules/bubbles { Bubble }
import ../rules/jar { Jar, with_bubble }
import ../state/saving { open_with_jar }

with test_tabs

// How blue the picture is at the middle of the patch in column 20, on the top edge of row 50.
fn blueness(tab: BrowserTab) -> Int {
  scale = tab.bounding_box(css(".jar canvas")).width / 472.0
  tab.color_at(css(".jar canvas"), 184.0 * scale, 466.0 * scale).b
}

test "a bubble is drawn where it is, and not in the time-lapse" {
  tab = open_with_jar(with_bubble(Jar(1), Bubble { column: 20, depth: 200, seed: 8 }))
  through_bubble = blueness(tab)
  tab.click("Time-lapse")
  expect through_bubble > blueness(tab) + 25
}
