import test_tabs { BrowserTab, becomes_true, css, open_blank_tab, wait }
import ../page_helpers {
  as_lone_jar, come_to, filed_shelf, jar_names, not_saving, open_with_nothing_stored, reload,
  three_jars,
}
import ../picture/album { max_photos }
import ../picture/photo { Photo }
import ../rules/grid { patch_at }
import ../rules/jar { after_days, after_eggs }
import ./packing { Filed, Manifest, seal }
import ./turns { Turn }

with test_tabs

// Opens the page on a save from before there was a shelf.
fn open_with_lone_file(contents: [u8]) -> BrowserTab {
  tab = open_with_nothing_stored()
  tab.store_file(file_key, contents)
  reload(tab)
  tab
}

test "a jar from before the shelf opens as Jar 1 with nothing lost, from a file or a parting copy" {
  set_time_limit(3m)
  var jar = after_eggs(1, 2), album = Album(photo.of(Jar(1)))
  jar.set_foil(design.stencil(design.initial(:r)))
  jar.set_lamp(2, :amber)
  album.add(photo.of(jar))
  saved = bytes.encode(Saved { jar, album, is_paused: true, project: :initial, letter: :r })
  only = Specimen {
    id: 1,
    name: "Jar 1",
    recipe: usual_recipe,
    jar,
    album,
    project: :initial,
    letter: :r,
  }

  tab = open_with_nothing_stored()
  if each(true, false) {
    tab.store_file("jar", saved)
  } else {
    tab.store(:local, "jar.parting", codec.base64(saved))
  }

  // The first visit files it at once. The second has no need to, until its first save.
  for pause in [0s, 5s] {
    reload(tab)
    wait(pause)
    expect tab.texts(css(".day")) == ["Day 74"] and tab.value("Letter") == "r"
    expect tab.is_visible("The jar has too much sulfur. Bury a nail.")
    expect filed_shelf(tab)?.specimens == [only]
      and jar_names(tab) == "Jar 1"
      and tab.is_disabled("Tip out")
    expect tab.stored_file("jar") is none and tab.stored(:local, "jar.parting") is none
  }
}

test "a lone jar's largest album is kept by a sudden reload" {
  set_time_limit(2m)
  jar = after_days(Jar(1), 5)
  var album = Album(photo.of(Jar(1)))
  for hour in 1..max_photos { album.add(Photo { ..photo.of(jar), hour }) }
  tab = open_with_lone_file(bytes.encode(Saved { ..as_lone_jar(jar), album }))
  tab.click("Wrap all")
  reload(tab)
  expect tab.is_disabled("Wrap all")
  tab.click("Time-lapse")
  expect tab.attribute("Moment", "max") == "119"
}

test "of a lone jar's file and its parting copy, the later is put up, and a bad copy is passed over" {
  set_time_limit(2m)
  (parting_stamp, day) = each((some(9), "Day 1"), (some(11), "Day 2"), (none, "Day 1"))
  tab = open_with_nothing_stored()
  tab.store_file(file_key, bytes.encode(Saved { ..as_lone_jar(after_days(Jar(1), 1)), stamp: 10 }))

  parting = match parting_stamp {
    some(stamp) => bytes.encode(Saved { ..as_lone_jar(after_days(Jar(1), 2)), stamp })
    none => "mud".bytes
  }

  tab.store(:local, parting_key, codec.base64(parting))
  reload(tab)
  expect tab.texts(css(".day")) == [day]

  // Once the file has caught up, the copy is cleared away.
  wait(5s)
  expect tab.stored(:local, parting_key) is none
  reload(tab)
  expect tab.texts(css(".day")) == [day]
}

test "a change to a lone jar is kept even if the clock has been set back since it was saved" {
  far_future = (Clock.now() + 1000h).ms()
  tab = open_with_lone_file(bytes.encode(Saved { ..as_lone_jar(Jar(1)), stamp: far_future }))
  tab.click("Wrap all")
  reload(tab)
  expect tab.is_disabled("Wrap all")
}

test "a lone jar that can't be read is set aside" {
  tab = open_with_lone_file("mud".bytes)
  expect tab.is_visible("Your saved jar couldn't be read, so here is a new one.")
  expect tab.stored_file("jar.unread")?.text() == "mud"
}

test "it's reported if nothing will be saved because an unreadable lone jar can't be set aside" {
  tab = open_with_nothing_stored()
  tab.store_file(file_key, "mud".bytes)
  tab.set_storage_full(true)
  reload(tab)
  expect tab.is_visible(not_saving) and tab.stored_file(file_key)?.text() == "mud"
}

test "a jar that stood in for a lone one that couldn't be read gives way once it can be" {
  set_time_limit(2m)
  tab = open_with_nothing_stored()
  tab.store_file(file_key, "mud".bytes)
  tab.set_storage_full(true)
  reload(tab)
  tab.set_storage_full(false)
  tab.store_file(file_key, bytes.encode(as_lone_jar(after_days(Jar(1), 2))))
  another = Turn { time: (Clock.now() + 100_000h).ms(), luck: 0 }
  tab.store(:local, another.mark_key(), "")
  expect becomes_true(1s, () => tab.is_visible("Tend it here"))
  tab.store(:local, another.mark_key(), none)
  come_to(tab)
  expect tab.texts(css(".day")) == ["Day 2"] and not tab.is_visible(not_saving)
}

// Stores each jar's file under a key that names no turn.
fn store_older_files(tab: BrowserTab, shelf: Shelf) -> Filed {
  files: Filed = Map.of(shelf.specimens, specimen => ("shelf.jar.{specimen.id}.0", specimen))
  for key, specimen in files { tab.store_file(key, seal(specimen)) }
  files
}

test "a shelf from before turns had their own keys opens whole, and moves to new ones" {
  set_time_limit(2m)
  var shelf = three_jars()
  tab = open_with_nothing_stored()
  files = store_older_files(tab, shelf)
  tab.store_file("shelf.jar.0.0", "mud".bytes)
  set_aside = [Text("shelf.jar.0.0")]
  tab.store_file("shelf", seal(Manifest { ..packing.pack(shelf, files, 1), set_aside }))
  if each(false, true) {
    expect shelf.bury(:egg, patch_at(20, 50)) and shelf.copy_jar()
    parting = Manifest { ..packing.pack(shelf, files, 2), set_aside }
    tab.store(:local, "shelf.parting", codec.base64(seal(parting)))
  }

  reload(tab)
  expect filed_shelf(tab) == shelf and tab.count(css(".toast")) == 0
  expect files.keys().all(key => tab.stored_file(key) is none) and tab.stored_file("shelf") is none
  expect tab.stored(:local, "shelf.parting") is none and tab.stored_file(set_aside[0]) is not none

  // A tab that still runs the older page goes on saving there.
  late = store_older_files(tab, Shelf(5))
  tab.store_file("shelf", seal(packing.pack(Shelf(5), late, 1)))
  reload(tab)
  wait(5s)
  expect filed_shelf(tab) == shelf
}

test "a tab that runs the page from before turns had marks is asked for the shelf" {
  tab = open_blank_tab()
  tab.store(:local, mark_key, "its turn")
  tab.visit("/")
  wait(500ms)
  expect tab.stored(:local, request_key) == "its turn"
  expect not tab.is_visible(css(".jar canvas"))
  tab.store(:local, mark_key, none)
  expect becomes_true(100ms, () => tab.is_visible(css(".jar canvas")))
}
