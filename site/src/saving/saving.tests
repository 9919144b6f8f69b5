import bytes
import random
import test_tabs { BrowserTab, becomes_true, css, open_blank_tab, open_tab, wait }
import ../page_helpers {
  as_lone_jar, click_patch, come_to, earlier_turn, filed_shelf, grow_for, hue_at, hungry,
  manifest_key, next_turn, not_saving, open_paused, open_with_jar, open_with_nothing_stored,
  open_with_shelf, reload, store_shelf, turn_in, wait_until_ready,
}
import ../rules/jar { Jar, without_paper }
import ../rules/light { Lamp }
import ../rules/survey
import ./older_pages
import ./packing { shelf_of, with_full_album }
import ./turns { Turn }

with test_tabs

test "the jar, its foil, its lamps, its album and its project are there after a reload" {
  set_time_limit(2m)
  tab = open_paused()
  grow_for(tab, 2)
  click_patch(tab, 20, 50)
  tab.click("Lamp 2: Daylight")
  tab.click("Initial")
  tab.type("Letter", "Q")
  figures = tab.texts(css(".day, .forms dd, .lamp, .share"))
  wait(5s)

  reload(tab)
  expect tab.texts(css(".day, .forms dd, .lamp, .share")) == figures
  expect tab.is_visible("Resume") and tab.value("Letter") == "q" and hue_at(tab, 20, 50) == :silver
  tab.click("Time-lapse")
  expect tab.texts(css(".day")) == ["Day 0"]
}

test "an egg that's buried just before a reload is still there" {
  tab = open_paused()
  wait(5s)
  before = tab.texts(css(".total"))
  tab.click("Egg yolk")
  click_patch(tab, 20, 50)
  with_egg = tab.texts(css(".total"))
  wait(1s)
  reload(tab)
  expect with_egg != before and tab.texts(css(".total")) == with_egg
}

test "a first visit's jar is there after the tab is closed at once" {
  tab = open_paused()
  tab.click("Wrap all")
  figures = tab.texts(css(".day, .forms dd"))
  tab.close()
  next = open_tab("/")
  wait_until_ready(next)
  expect next.texts(css(".day, .forms dd")) == figures and next.is_disabled("Wrap all")
}

test "a change is kept whether the reload comes before, during or after the file's save" {
  set_time_limit(2m)
  tab = open_paused()
  for (pause, lamp) in [(0ms, "Amber"), (3999ms, "Red"), (4s, "Blue"), (5s, "Off"), (0ms, "Red")] {
    tab.click("All lamps: {lamp}")
    wait(pause)
    reload(tab)
    expect tab.texts(css(".lamp")) == List.filled(5, Text(lamp))
  }
}

test "a project, a letter, a new jar and a pause are each kept by themselves" {
  set_time_limit(2m)
  tab = open_with_jar(Jar(1))
  wait(5s)
  tab.click("Initial")
  reload(tab)
  expect tab.value("Letter") == "a"

  wait(5s)
  tab.type("Letter", "Q")
  reload(tab)
  expect tab.value("Letter") == "q"

  wait(5s)
  old_total = tab.texts(css(".total"))
  tab.click("New jar")
  tab.click("Fill a new jar")
  new_total = tab.texts(css(".total"))
  reload(tab)
  expect new_total != old_total and tab.texts(css(".total")) == new_total

  // The jar waits while the time-lapse is open, so the pause is all that's left to save.
  tab.click("Time-lapse")
  wait(5s)
  tab.click("Back to the jar")
  tab.click("Pause")
  reload(tab)
  expect tab.is_visible("Resume")
}

test "the largest album is kept by a sudden reload" {
  set_time_limit(2m)
  tab = open_with_shelf(shelf_of([with_full_album(1)]))
  tab.click("Wrap all")
  reload(tab)
  expect tab.is_disabled("Wrap all")
  tab.click("Time-lapse")
  expect tab.attribute("Moment", "max") == "119"
}

test "a change is kept even if the clock has been set back since the last save" {
  set_time_limit(2m)
  tab = open_with_nothing_stored()
  store_shelf(tab, Shelf(1), Turn { time: (Clock.now() + 100_000h).ms(), luck: 0 })
  reload(tab)
  tab.click("Wrap all")
  reload(tab)
  expect tab.is_disabled("Wrap all")
}

test "with two tabs, an earlier change that's saved late doesn't erase the parting copy" {
  set_time_limit(2m)
  first = open_with_jar(Jar(1))
  wait(5s)
  second = open_tab("/")
  wait_until_ready(second)
  wait(5s)

  // The first tab makes more changes, so that counting them would pick the wrong jar.
  come_to(first)
  for lamp in ["Blue", "Off", "Blue", "Off", "Amber"] { first.click("All lamps: {lamp}") }
  wait(1s)
  come_to(second)
  second.click("All lamps: Red")
  second.close()
  wait(5s)
  reload(first)
  expect first.texts(css(".lamp")) == List.filled(5, Text("Red"))
}

test "a tab that was left in the background doesn't erase an egg that's buried in a later one" {
  set_time_limit(2m)
  first = open_with_jar(Jar(1))
  first.hide()
  second = open_tab("/")
  wait_until_ready(second)
  second.click("Egg yolk")
  click_patch(second, 20, 50)
  with_egg = second.texts(css(".total"))
  wait(5s)
  second.close()

  first.show()
  first.press("p")
  wait(500ms)
  reload(first)
  expect first.texts(css(".total")) == with_egg
}

test "however tabs are opened, left and closed, each one that shows the jar has every egg" {
  set_time_limit(5m)
  var rng = random.new(each(1, 2))
  var tabs: List<BrowserTab> = [open_with_jar(Jar(1))]
  var sulfur = survey.count_sulfur(Jar(1)).total()
  for _ in 0..12 {
    // The latest tab to be used is last. It gets an egg, and may or may not have time to save it.
    tab = copy tabs[tabs.size - 1]
    tab.click("Egg yolk")
    click_patch(tab, 20, 50)
    sulfur += 420_000
    wait([0s, 3999ms, 5s][rng.below(3)])
    match rng.below(4) {
      0 => tab.hide()
      1 => tabs.remove(tabs.size - 1).close()
      2 => reload(tab)
      else => {}  // It stays in sight, as in a window of its own.
    }

    next = rng.below(3)
    tabs.push(if next < tabs.size { tabs.remove(next) } else { open_tab("/") })
    come_to(tabs[tabs.size - 1])
    for open in tabs {
      if open.is_visible(css(".jar canvas")) {
        expect open.texts(css(".total")) == ["{sulfur.with_commas()} units"]
      }
    }
  }
}

test "a tab that has given up the jar says so, and comes back with none of its old foil to undo" {
  set_time_limit(2m)
  first = open_with_jar(Jar(1))
  first.click("Wrap all")
  first.click("Time-lapse")
  second = open_tab("/")
  wait_until_ready(second)
  expect first.is_visible("Your shelf has moved to another tab.") and second.is_disabled("Wrap all")
  first.press("t")
  come_to(first)
  expect first.is_visible("Resume") and first.is_disabled("Undo") and first.is_disabled("Wrap all")
  expect second.is_visible("Tend it here") and not second.is_visible(css(".jar canvas"))
}

test "a tab that never answers holds up the next for only a second" {
  tab = open_blank_tab()
  tab.store(
    :local,
    each(Turn { time: 1, luck: 1 }.mark_key(), Text(older_pages.mark_key)),
    "crashed",
  )
  tab.visit("/")
  wait(1s)
  wait_until_ready(tab)
}

test "a tab that slept through losing the jar stores nothing more" {
  tab = open_with_jar(Jar(1))
  wait(5s)
  (own, later) = (turn_in(tab), next_turn(tab))
  filed = tab.stored_file(own.manifest_key())
  tab.click("Wrap all")
  tab.store(:local, later.mark_key(), "", is_heard: false)
  tab.store(:local, own.mark_key(), none, is_heard: false)
  wait(5s)
  tab.hide()
  wait(1s)
  tab.show()
  expect filed is not none and tab.stored_file(own.manifest_key()) == filed
  expect tab.is_visible("Tend it here") and tab.stored_keys(:local) == [later.mark_key()]
}

test "changes that can't be stored are still there when the jar comes back" {
  set_time_limit(2m)
  tab = open_with_jar(Jar(1))
  wait(5s)
  tab.set_storage_full(true)
  tab.click("Wrap all")
  tab.store(:local, turn_in(tab).mark_key(), none)
  expect becomes_true(1s, () => tab.is_visible("Tend it here"))
  come_to(tab)
  expect tab.is_disabled("Wrap all") and tab.is_disabled("Undo")
}

test "hiding the tab saves at once" {
  tab = open_paused()
  expect tab.stored_file(manifest_key(tab)) is none
  tab.hide()
  wait(500ms)
  expect tab.stored_file(manifest_key(tab)) is not none
}

test "a full disk is reported" {
  tab = open_paused()
  tab.set_storage_full(true)
  wait(5s)
  expect tab.is_visible(not_saving)
}

type Stored = shelf | lone_jar | unreadable_lone_jar

test "whatever was stored and whenever the disk fills, a change is saved or a warning shows" {
  set_time_limit(2m)
  tab = open_with_nothing_stored()
  match each(Stored.all) {
    :shelf => store_shelf(tab, Shelf(1), earlier_turn)
    :lone_jar => tab.store_file(older_pages.file_key, bytes.encode(as_lone_jar(Jar(1))))
    :unreadable_lone_jar => tab.store_file(older_pages.file_key, "mud".bytes)
  }

  tab.set_storage_full(each(false, true))
  reload(tab)

  // The time-lapse stops the jar, which keeps the long waits cheap.
  for (is_full, lamp) in [
    (true, Lamp.red),
    (false, Lamp.blue),
    (true, Lamp.amber),
    (false, Lamp.off),
  ] {
    tab.set_storage_full(is_full)
    tab.click("All lamps: {lamp.label}")
    tab.click("Time-lapse")
    wait(30s)
    is_saved = filed_shelf(tab) is some(saved) and saved.on_bench().jar.lighting.lamps[0] == lamp
    expect tab.is_visible(not_saving) == not is_saved
    tab.click("Back to the jar")
  }
}

test "a tab that opens on a full disk warns at once, and saves its changes once there's room" {
  set_time_limit(2m)
  tab = open_with_jar(Jar(1))
  wait(5s)
  tab.set_storage_full(true)
  reload(tab)
  expect tab.is_visible(not_saving)
  tab.click("Wrap all")
  wait(5s)
  tab.set_storage_full(false)
  wait(5s)
  expect not tab.is_visible(not_saving)
  reload(tab)
  expect tab.is_disabled("Wrap all")
}

test "a tab that opened on a full disk doesn't put back what an earlier one has saved since" {
  set_time_limit(2m)
  first = open_with_jar(Jar(1))
  wait(5s)
  second = open_blank_tab()
  second.set_storage_full(true)
  second.visit("/")
  wait_until_ready(second)
  second.click("All lamps: Red")
  second.set_storage_full(false)
  first.click("Copy jar")
  wait(10s)
  expect first.is_visible("Tend it here") and not second.is_visible(not_saving)
  reload(second)
  expect second.texts(css(".jar-name")) == ["Jar 1", "Jar 2"]
}

test "a hungry jar asks for paper until it has some" {
  tab = open_with_jar(without_paper(Jar(1)))
  expect tab.is_visible(hungry)
  tab.click("Paper")
  click_patch(tab, 20, 70)
  expect not tab.is_visible(hungry)
}
