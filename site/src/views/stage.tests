import test_tabs { BrowserTab }
import ../page_helpers { color_in_picture, open_with_jar }
import ../rules/bubbles { Bubble }
import ../rules/jar { Jar, with_bubble }

with test_tabs

// How blue the picture is at the middle of the patch in column 20, on the top edge of row 50.
fn blueness(tab: BrowserTab) -> Int { color_in_picture(tab, (184.0, 466.0)).b }

test "a bubble is drawn where it is, and not in the time-lapse" {
  tab = open_with_jar(with_bubble(Jar(1), Bubble { column: 20, depth: 200, seed: 8 }))
  through_bubble = blueness(tab)
  tab.click("Time-lapse")
  expect through_bubble > blueness(tab) + 25
}
