import bytes
import test_tabs { css, open_blank_tab, open_tab, wait }
import ../page_helpers {
  as_lone_jar, click_patch, earlier_turn, filed_shelf, grow_for, hue_at, manifest_in, manifest_key,
  not_saving, open_paused, open_with_jar, open_with_nothing_stored, open_with_shelf, reload,
  store_shelf, wait_until_ready,
}
import ../rules/jar { Jar }
import ../rules/light { Lamp }
import ../rules/shelving { twins }
import ./older_pages
import ./packing { shelf_of, with_full_album }
import ./turns { Turn }

with test_tabs

test "the jar, its foil, its lamps, its album and its project are there after a reload" {
  set_time_limit(2m)
  tab = open_paused()
  grow_for(tab, 2)
  click_patch(tab, 20, 50)
  tab.click("Lamp 2: Daylight")
  tab.click("Initial")
  tab.type("Letter", "Q")
  figures = tab.texts(css(".day, .forms dd, .lamp, .share"))
  wait(5s)

  reload(tab)
  expect tab.texts(css(".day, .forms dd, .lamp, .share")) == figures
  expect tab.is_visible("Resume") and tab.value("Letter") == "q" and hue_at(tab, 20, 50) == :silver
  tab.click("Time-lapse")
  expect tab.texts(css(".day")) == ["Day 0"]
}

test "an egg that's buried just before a reload is still there" {
  tab = open_paused()
  wait(5s)
  before = tab.texts(css(".total"))
  tab.click("Egg yolk")
  click_patch(tab, 20, 50)
  with_egg = tab.texts(css(".total"))
  wait(1s)
  reload(tab)
  expect with_egg != before and tab.texts(css(".total")) == with_egg
}

test "a first visit's jar is there after the tab is closed at once" {
  tab = open_paused()
  tab.click("Wrap all")
  figures = tab.texts(css(".day, .forms dd"))
  tab.close()
  next = open_tab("/")
  wait_until_ready(next)
  expect next.texts(css(".day, .forms dd")) == figures and next.is_disabled("Wrap all")
}

test "a change is kept whether the reload comes before, during or after the file's save" {
  set_time_limit(2m)
  tab = open_paused()
  for (pause, lamp) in [(0ms, "Amber"), (3999ms, "Red"), (4s, "Blue"), (5s, "Off"), (0ms, "Red")] {
    tab.click("All lamps: {lamp}")
    wait(pause)
    reload(tab)
    expect tab.texts(css(".lamp")) == List.filled(5, Text(lamp))
  }
}

test "a project, a letter, a new jar and a pause are each kept by themselves" {
  set_time_limit(2m)
  tab = open_with_jar(Jar(1))
  wait(5s)
  tab.click("Initial")
  reload(tab)
  expect tab.value("Letter") == "a"

  wait(5s)
  tab.type("Letter", "Q")
  reload(tab)
  expect tab.value("Letter") == "q"

  wait(5s)
  old_total = tab.texts(css(".total"))
  tab.click("New jar")
  tab.click("Fill a new jar")
  new_total = tab.texts(css(".total"))
  reload(tab)
  expect new_total != old_total and tab.texts(css(".total")) == new_total

  // The jar waits while the time-lapse is open, so the pause is all that's left to save.
  tab.click("Time-lapse")
  wait(5s)
  tab.click("Back to the jar")
  tab.click("Pause")
  reload(tab)
  expect tab.is_visible("Resume")
}

test "the largest album is kept by a sudden reload" {
  set_time_limit(2m)
  tab = open_with_shelf(shelf_of([with_full_album(1)]))
  tab.click("Wrap all")
  reload(tab)
  expect tab.is_disabled("Wrap all")
  tab.click("Time-lapse")
  expect tab.attribute("Moment", "max") == "119"
}

test "a change is kept even if the clock has been set back since the last save" {
  set_time_limit(2m)
  tab = open_with_nothing_stored()
  store_shelf(tab, Shelf(1), Turn { time: (Clock.now() + 100_000h).ms(), luck: 0 })
  reload(tab)
  tab.click("Wrap all")
  reload(tab)
  expect tab.is_disabled("Wrap all")
}

test "hiding the tab saves at once" {
  tab = open_paused()
  expect tab.stored_file(manifest_key(tab)) is none
  tab.hide()
  wait(500ms)
  expect tab.stored_file(manifest_key(tab)) is not none
}

test "a full disk is reported" {
  tab = open_paused()
  tab.set_storage_full(true)
  wait(5s)
  expect tab.is_visible(not_saving)
}

type Stored = shelf | lone_jar | unreadable_lone_jar

test "whatever was stored and whenever the disk fills, a change is saved or a warning shows" {
  set_time_limit(2m)
  tab = open_with_nothing_stored()
  match each(Stored.all) {
    :shelf => store_shelf(tab, Shelf(1), earlier_turn)
    :lone_jar => tab.store_file(older_pages.file_key, bytes.encode(as_lone_jar(Jar(1))))
    :unreadable_lone_jar => tab.store_file(older_pages.file_key, "mud".bytes)
  }

  tab.set_storage_full(each(false, true))
  reload(tab)

  // The time-lapse stops the jar, which keeps the long waits cheap.
  for (is_full, lamp) in [
    (true, Lamp.red),
    (false, Lamp.blue),
    (true, Lamp.amber),
    (false, Lamp.off),
  ] {
    tab.set_storage_full(is_full)
    tab.click("All lamps: {lamp.label}")
    tab.click("Time-lapse")
    wait(30s)
    is_saved = filed_shelf(tab) is some(saved) and saved.on_bench().jar.lighting.lamps[0] == lamp
    expect tab.is_visible(not_saving) == not is_saved
    tab.click("Back to the jar")
  }
}

test "a tab that opens on a full disk warns at once, and saves its changes once there's room" {
  set_time_limit(2m)
  tab = open_with_jar(Jar(1))
  wait(5s)
  tab.set_storage_full(true)
  reload(tab)
  expect tab.is_visible(not_saving)
  tab.click("Wrap all")
  wait(5s)
  tab.set_storage_full(false)
  wait(5s)
  expect not tab.is_visible(not_saving)
  reload(tab)
  expect tab.is_disabled("Wrap all")
}

test "a tab that opened on a full disk doesn't put back what an earlier one has saved since" {
  set_time_limit(2m)
  first = open_with_jar(Jar(1))
  wait(5s)
  second = open_blank_tab()
  second.set_storage_full(true)
  second.visit("/")
  wait_until_ready(second)
  second.click("All lamps: Red")
  second.set_storage_full(false)
  first.click("Copy jar")
  wait(10s)
  expect first.is_visible("Tend it here") and not second.is_visible(not_saving)
  reload(second)
  expect second.texts(css(".jar-name")) == ["Jar 1", "Jar 2"]
}

test "a snack or a copy that's refused saves nothing" {
  set_time_limit(2m)
  tab = open_with_shelf(twins(6))
  saved = manifest_in(tab)
  for button in ["Copy jar", "Egg yolk"] { tab.click(button) }
  click_patch(tab, 20, 3)
  expect tab.count(css(".toast")) == 2
  wait(5s)
  expect manifest_in(tab) == saved
}
