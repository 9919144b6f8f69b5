import test_tabs { BrowserTab, css, open_tab, wait }
import ../page_helpers { jar_names, open_paused, press_jar, total }
import ../rules/bubbles { Bubble }
import ../rules/jar { Jar, with_bubble }
import ../state/saving { jar_in, open_with_jar }

with test_tabs

// How blue the picture is at the middle of the patch in column 20, on the top edge of row 50.
fn blueness(tab: BrowserTab) -> Int {
  scale = tab.bounding_box(css(".jar canvas")).width / 472.0
  tab.color_at(css(".jar canvas"), 184.0 * scale, 466.0 * scale).b
}

test "a bubble is drawn where it is, and not in the time-lapse" {
  tab = open_with_jar(with_bubble(Jar(1), Bubble { column: 20, depth: 200, seed: 8 }))
  through_bubble = blueness(tab)
  tab.click("Time-lapse")
  expect through_bubble > blueness(tab) + 25
}

type Hand = mouse | finger

// Presses a button, and then the same place again. Returns whether the jar was there by then.
fn press_twice(tab: BrowserTab, button: Str, gap: Duration, hand: Hand = :mouse) -> Bool {
  box = tab.bounding_box(button)
  if hand == :mouse { tab.click(button) } else { tab.tap(button) }
  wait(gap)
  press_jar_at(tab, box.x + box.width / 2.0, box.y + box.height / 2.0, hand)
}

// Returns false, and presses nothing, if the jar isn't at that point of the window.
fn press_jar_at(tab: BrowserTab, window_x: F64, window_y: F64, hand: Hand) -> Bool {
  box = tab.bounding_box(css(".jar canvas"))
  (x, y) = (window_x - box.x, window_y - box.y)
  if not (0.0 < x < box.width and 0.0 < y < box.height) { return false }
  if hand == :mouse {
    tab.point_at(css(".jar canvas"), x, y)
    tab.pointer_down()
    tab.pointer_up()
  } else {
    tab.finger_down(css(".jar canvas"), x, y)
    tab.finger_up()
  }

  true
}

test "a double-click on Tip it out buries nothing, and presses on the mud a second later each do" {
  set_time_limit(2m)
  tab = open_paused()
  before = total(tab)
  for button in ["Egg yolk", "Copy jar"] { tab.click(button) }
  press_jar(tab, "Jar 2")
  tab.click("Tip out")
  box = tab.bounding_box("Tip it out")
  expect press_twice(tab, "Tip it out", each(50ms, 200ms, 450ms))
  expect jar_names(tab) == "Jar 1" and total(tab) == before

  for (pause, eggs) in [(1s, 1), (50ms, 2), (50ms, 3)] {
    wait(pause)
    expect press_jar_at(tab, box.x + box.width / 2.0, box.y + box.height / 2.0, :mouse)
    expect total(tab) == before + eggs * 420_000
  }
}

test "a double-click on Tend it here brings the jar back just as it was" {
  set_time_limit(2m)
  tab = open_with_jar(Jar(1))
  tab.click(each("Egg yolk", "Tweezers", "Wrap"))
  for gap in [150ms, 300ms, 450ms] {
    other = open_tab("/")
    wait(1s)
    other.close()
    expect press_twice(tab, "Tend it here", gap)
    expect tab.count(css(".toast")) == 0 and jar_in(tab) == Jar(1)
  }
}
