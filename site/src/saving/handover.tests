// The shelf moves from tab to tab.
import random
import test_tabs { BrowserTab, becomes_true, css, open_blank_tab, open_tab, wait }
import ../page_helpers {
  click_patch, come_to, filed_shelf, next_turn, open_with_jar, open_with_shelf, reload, store_shelf,
  three_jars, turn_in, wait_until_ready,
}
import ../rules/jar { Jar }
import ../rules/shelving { Shelf }
import ../rules/survey

with test_tabs

test "with two tabs, an earlier change that's saved late doesn't erase the parting copy" {
  set_time_limit(2m)
  first = open_with_jar(Jar(1))
  wait(5s)
  second = open_tab("/")
  wait_until_ready(second)
  wait(5s)

  // The first tab makes more changes, so that counting them would pick the wrong jar.
  come_to(first)
  for lamp in ["Blue", "Off", "Blue", "Off", "Amber"] { first.click("All lamps: {lamp}") }
  wait(1s)
  come_to(second)
  second.click("All lamps: Red")
  second.close()
  wait(5s)
  reload(first)
  expect first.texts(css(".lamp")) == List.filled(5, Text("Red"))
}

test "a tab that was left in the background doesn't erase an egg that's buried in a later one" {
  set_time_limit(2m)
  first = open_with_jar(Jar(1))
  first.hide()
  second = open_tab("/")
  wait_until_ready(second)
  second.click("Egg yolk")
  click_patch(second, 20, 50)
  with_egg = second.texts(css(".total"))
  wait(5s)
  second.close()

  first.show()
  first.press("p")
  wait(500ms)
  reload(first)
  expect first.texts(css(".total")) == with_egg
}

test "however tabs are opened, left and closed, each one that shows the jar has every egg" {
  set_time_limit(5m)
  var rng = random.new(each(1, 2))
  var tabs: List<BrowserTab> = [open_with_jar(Jar(1))]
  var sulfur = survey.count_sulfur(Jar(1)).total()
  for _ in 0..12 {
    // The latest tab to be used is last. It gets an egg, and may or may not have time to save it.
    tab = copy tabs[tabs.size - 1]
    tab.click("Egg yolk")
    click_patch(tab, 20, 50)
    sulfur += 420_000
    wait([0s, 3999ms, 5s][rng.below(3)])
    match rng.below(4) {
      0 => tab.hide()
      1 => tabs.remove(tabs.size - 1).close()
      2 => reload(tab)
      else => {}  // It stays in sight, as in a window of its own.
    }

    next = rng.below(3)
    tabs.push(if next < tabs.size { tabs.remove(next) } else { open_tab("/") })
    come_to(tabs[tabs.size - 1])
    for open in tabs {
      if open.is_visible(css(".jar canvas")) {
        expect open.texts(css(".total")) == ["{sulfur.with_commas()} units"]
      }
    }
  }
}

test "a tab that has given up the jar says so, and comes back with none of its old foil to undo" {
  set_time_limit(2m)
  first = open_with_jar(Jar(1))
  first.click("Wrap all")
  first.click("Time-lapse")
  second = open_tab("/")
  wait_until_ready(second)
  expect first.is_visible("Your shelf has moved to another tab.") and second.is_disabled("Wrap all")
  first.press("t")
  come_to(first)
  expect first.is_visible("Resume") and first.is_disabled("Undo") and first.is_disabled("Wrap all")
  expect second.is_visible("Tend it here") and not second.is_visible(css(".jar canvas"))
}

test "a tab that never answers holds up the next for only a second" {
  tab = open_blank_tab()
  tab.store(
    :local,
    each(Turn { time: 1, luck: 1 }.mark_key(), Text(older_pages.mark_key)),
    "crashed",
  )
  tab.visit("/")
  wait(1s)
  wait_until_ready(tab)
}

test "a tab that slept through losing the jar stores nothing more" {
  tab = open_with_jar(Jar(1))
  wait(5s)
  (own, later) = (turn_in(tab), next_turn(tab))
  filed = tab.stored_file(own.manifest_key())
  tab.click("Wrap all")
  tab.store(:local, later.mark_key(), "", is_heard: false)
  tab.store(:local, own.mark_key(), none, is_heard: false)
  wait(5s)
  tab.hide()
  wait(1s)
  tab.show()
  expect filed is not none and tab.stored_file(own.manifest_key()) == filed
  expect tab.is_visible("Tend it here") and tab.stored_keys(:local) == [later.mark_key()]
}

test "changes that can't be stored are still there when the jar comes back" {
  set_time_limit(2m)
  tab = open_with_jar(Jar(1))
  wait(5s)
  tab.set_storage_full(true)
  tab.click("Wrap all")
  tab.store(:local, turn_in(tab).mark_key(), none)
  expect becomes_true(1s, () => tab.is_visible("Tend it here"))
  come_to(tab)
  expect tab.is_disabled("Wrap all") and tab.is_disabled("Undo")
}

test "a tab that slept through losing the shelf doesn't drop the jars that were made meanwhile" {
  set_time_limit(2m)
  tab = open_with_shelf(Shelf(1))
  later = next_turn(tab)

  // Its last changes have far larger stamps than the later turn's.
  for button in ["Wrap all", "Peel all", "Wrap all"] { tab.click(button) }
  store_shelf(tab, three_jars(), later)
  expect becomes_true(1s, () => tab.is_visible("Tend it here"))
  come_to(tab)
  wait(5s)
  expect filed_shelf(tab) == three_jars()
}
