import test_tabs { BrowserTab, css }
import ../page_helpers { color_in_picture, open_paused, open_with_jar }
import ../rules/bubbles { Bubble }
import ../rules/jar { Jar, with_bubble }

with test_tabs

// How blue the picture is at the middle of the patch in column 20, on the top edge of row 50.
fn blueness(tab: BrowserTab) -> Int { color_in_picture(tab, (184.0, 466.0)).b }

test "a bubble is drawn where it is, and not in the time-lapse" {
  tab = open_with_jar(with_bubble(Jar(1), Bubble { column: 20, depth: 200, seed: 8 }))
  through_bubble = blueness(tab)
  tab.click("Time-lapse")
  expect through_bubble > blueness(tab) + 25
}

test "a ring shows how far each tool reaches, and only a brush keeps a finger from scrolling" {
  tab = open_paused()
  for (tool, radius, is_brush) in [
    ("Look", "1", false),
    ("Wrap", "3.3", true),
    ("Peel", "3.3", true),
    ("Paper", "2.5", false),
    ("Tweezers", "2.5", false),
  ] {
    tab.click(tool)
    expect tab.count(css(".reach[r='{radius}']")) == 1
    expect tab.is_visible(css(".brushing")) == is_brush
  }
}
