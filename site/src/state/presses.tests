// Double-clicks, double-taps and keys that are pressed twice.
import test_tabs { BrowserTab, css, open_tab, wait }
import ../page_helpers { jar_in, jar_names, open_paused, open_with_jar, press_jar, total }
import ../rules/jar { Jar }

with test_tabs

type Hand = mouse | finger

// Presses a button, and then the same place again. Returns whether the jar was there by then.
fn press_twice(tab: BrowserTab, button: Str, gap: Duration, hand: Hand = :mouse) -> Bool {
  box = tab.bounding_box(button)
  if hand == :mouse { tab.click(button) } else { tab.tap(button) }
  wait(gap)
  press_jar_at(tab, box.x + box.width / 2.0, box.y + box.height / 2.0, hand)
}

// Returns false, and presses nothing, if the jar isn't at that point of the window.
fn press_jar_at(tab: BrowserTab, window_x: F64, window_y: F64, hand: Hand) -> Bool {
  box = tab.bounding_box(css(".jar canvas"))
  (x, y) = (window_x - box.x, window_y - box.y)
  if not (0.0 < x < box.width and 0.0 < y < box.height) { return false }
  if hand == :mouse {
    tab.point_at(css(".jar canvas"), x, y)
    tab.pointer_down()
    tab.pointer_up()
  } else {
    tab.finger_down(css(".jar canvas"), x, y)
    tab.finger_up()
  }

  true
}

test "a double-click on Tip it out buries nothing, and presses on the mud a second later each do" {
  set_time_limit(2m)
  tab = open_paused()
  before = total(tab)
  for button in ["Egg yolk", "Copy jar"] { tab.click(button) }
  press_jar(tab, "Jar 2")
  tab.click("Tip out")
  box = tab.bounding_box("Tip it out")
  expect press_twice(tab, "Tip it out", each(50ms, 200ms, 450ms))
  expect jar_names(tab) == "Jar 1" and total(tab) == before

  for (pause, eggs) in [(1s, 1), (50ms, 2), (50ms, 3)] {
    wait(pause)
    expect press_jar_at(tab, box.x + box.width / 2.0, box.y + box.height / 2.0, :mouse)
    expect total(tab) == before + eggs * 420_000
  }
}

test "a double-click on Tend it here brings the jar back just as it was" {
  set_time_limit(2m)
  tab = open_with_jar(Jar(1))
  tab.click(each("Egg yolk", "Tweezers", "Wrap"))
  for gap in [150ms, 300ms, 450ms] {
    other = open_tab("/")
    wait(1s)
    other.close()
    expect press_twice(tab, "Tend it here", gap)
    expect tab.count(css(".toast")) == 0 and jar_in(tab) == Jar(1)
  }
}

// The screens are a laptop and a phone, and a tool is in hand that leaves its mark at any press.
fn open_armed(width: Int, tool: Str) -> BrowserTab {
  tab = open_with_jar(Jar(1))
  tab.resize(width, 820)
  for button in ["Copy jar", tool] { tab.click(button) }
  tab
}

// A new jar will have aged a little.
fn expect_untouched(tab: BrowserTab) {
  jar = jar_in(tab)
  var untouched = Jar(jar.seed)
  while untouched.hour < jar.hour { untouched.pass_hour() }
  expect jar == untouched and tab.count(css(".toast")) == 0
}

test "no button in any dialog passes a double-click or a double-tap on to the jar" {
  set_time_limit(5m)
  (width, hand, tool) = each(
    (1366, Hand.mouse, "Egg yolk"),
    (1366, Hand.finger, "Wrap"),
    (390, Hand.finger, "Egg yolk"),
  )
  tab = open_armed(width, tool)
  var times_over_jar = 0
  for opener in ["How it works", "Rename", "Tip out", "New jar"] {
    tab.click(opener)
    labels = tab.texts(css("dialog button"))
    tab.press("escape")
    for label in labels {
      tab.click(opener)
      tab.focus(css("dialog button", text: label))
      if press_twice(tab, css("dialog button", text: label), 500ms, hand) { times_over_jar += 1 }
      if tab.is_visible("Pause") { tab.click("Pause") }
      expect_untouched(tab)
    }
  }

  // The rest of the buttons lie beside the jar.
  expect times_over_jar >= 4
}

test "a run of presses uses the tool just if it began on the jar, even if it strays or goes on" {
  set_time_limit(2m)
  tab = open_armed(390, "Egg yolk")
  before = total(tab)
  tab.focus("Lamp 3: Daylight")
  lamp = tab.bounding_box("Lamp 3: Daylight")
  (x, y) = (lamp.x + lamp.width + 20.0, lamp.y + lamp.height / 2.0)
  hand = each(Hand.all)

  // The first press is a slow one.
  tab.point_at("Lamp 3: Daylight", lamp.width - 5.0, lamp.height / 2.0)
  tab.pointer_down()
  wait(400ms)
  tab.pointer_up()
  for _ in 0..3 {
    wait(500ms)
    expect press_jar_at(tab, x, y, hand) and total(tab) == before
  }

  wait(1s)
  for eggs in 1..=3 {
    expect press_jar_at(tab, x, y, hand) and total(tab) == before + eggs * 420_000
  }

  // A press that's far from the button is no part of a double-click.
  tab.click("Lamp 3: Amber")
  expect press_jar_at(tab, x + 150.0, y, hand) and total(tab) == before + 4 * 420_000
}

test "a key that's pressed twice on the help's Close doesn't go on to the jar" {
  tab = open_armed(1366, "Egg yolk")
  (before, key) = (total(tab), each("enter", "space"))
  tab.press_in(css(".jar canvas"), "?")
  tab.press_in("Close", key)
  wait(500ms)
  expect tab.is_focused(css(".jar canvas"))
  tab.press(key)
  expect total(tab) == before
  wait(1s)
  for _ in 0..2 { tab.press(key) }
  expect total(tab) == before + 840_000
}

test "a click repeats the last only within three quarters of a second and 100 pixels" {
  set_time_limit(2m)
  tab = open_paused()
  tab.click("Egg yolk")
  third_lamp = css("[aria-label^='Lamp 3']")
  box = tab.bounding_box(third_lamp)
  (x, y) = (box.width - 5.0, box.height / 2.0)
  for (gap, distance, eggs) in [(650ms, 90.0, 0), (850ms, 90.0, 1), (100ms, 110.0, 1)] {
    wait(1100ms)
    before = total(tab)
    tab.point_at(third_lamp, x, y)
    tab.pointer_down()
    tab.pointer_up()
    wait(gap)
    expect press_jar_at(tab, box.x + x + distance, box.y + y, :mouse)
    expect total(tab) == before + eggs * 420_000
  }
}
