import test_tabs { BrowserTab, css, open_tab, wait }
import ../page_helpers {
  click_patch, come_to, earlier_turn, filed_shelf, jar_names, manifest_in, manifest_key, next_turn,
  on_bench, open_paused, open_with_shelf, press_jar, reload, rename_to, three_jars, turn_in,
}
import ../rules/grid { patch_at }
import ../rules/recipe { usual_recipe }
import ./packing { shelf_of, with_full_album }

with test_tabs

const one_unread = "A jar couldn't be read, so it has been set aside."

type Damage = replaced | cut_short | one_byte | removed

test "a damaged jar is set aside with a message, and the first of the others takes the bench" {
  set_time_limit(2m)
  (shelf, key) = (three_jars(), earlier_turn.jar_key(2, 1, 0))
  tab = open_with_shelf(shelf)
  var contents = seal(shelf.specimens[1])
  contents[contents.size / 2] ^= 1
  damaged: List<u8>? = match each(Damage.all) {
    :replaced => some(concat(["mud"]))
    :cut_short => some(concat([contents[..1000]]))
    :one_byte => some(contents)
    :removed => none
  }

  tab.store_file(key, damaged)
  reload(tab)
  expect tab.is_visible(one_unread)
    and jar_names(tab) == "Jar 1, Jar 3"
    and on_bench(tab) == "Jar 1"
  wait(5s)
  expect filed_shelf(tab) == shelf_of([shelf.specimens[0], shelf.specimens[2]])
  expect tab.stored_file(key)?.body == damaged
  reload(tab)
  expect not tab.is_visible(one_unread)

  tab.store_file(key, seal(shelf.specimens[1]))
  reload(tab)
  wait(5s)
  expect filed_shelf(tab)?.specimens == shelf.specimens
}

test "two jars whose files are gone are set aside with one message, which shows only once" {
  set_time_limit(2m)
  tab = open_paused()
  for _ in 0..2 { tab.click("Copy jar") }
  wait(6s)

  // Only an open page can remove a file. It has saved everything, so it leaves no parting copy.
  for key in manifest_in(tab).files()[..2] { tab.store_file(key, none) }
  tab.close()
  next = open_tab("/")
  come_to(next)
  expect jar_names(next) == "Jar 3" and next.count(css(".toast")) == 1
  expect next.is_visible("2 jars couldn't be read, so they have been set aside.")
  wait(6s)
  reload(next)
  expect jar_names(next) == "Jar 3" and next.count(css(".toast, .alert")) == 0
}

test "if no jar can be read, there's a new one, and the old ones can still come back beside it" {
  set_time_limit(2m)
  shelf = three_jars()
  tab = open_with_shelf(shelf)
  for id in 1..=3 { tab.store_file(earlier_turn.jar_key(id, 1, 0), "mud".bytes) }
  if each(false, true) { tab.store_file(manifest_key(tab), "mud".bytes) }
  reload(tab)
  expect tab.is_visible("Your saved jars couldn't be read, so here is a new one.")
  tab.click("Pause")
  tab.store_file(earlier_turn.jar_key(1, 1, 0), seal(shelf.specimens[0]))
  reload(tab)
  wait(5s)
  expect filed_shelf(tab) is some(saved)
    and saved.specimens.size == 2
    and saved.specimens[0] == shelf.specimens[0]
}

test "a damaged manifest or parting copy loses no jar" {
  set_time_limit(2m)
  tab = open_with_shelf(three_jars())
  tab.store(:local, turn_in(tab).parting_key(), "mud")
  if each(false, true) { tab.store_file(manifest_key(tab), "mud".bytes) }
  reload(tab)
  wait(5s)
  expect filed_shelf(tab)?.specimens == three_jars().specimens and not tab.is_visible(one_unread)
}

test "a save writes only the jar that changed, and clears away what's no longer needed" {
  set_time_limit(2m)
  tab = open_with_shelf(three_jars())
  before = manifest_in(tab).files()

  // A save that was cut short leaves a file that no manifest lists.
  stray = earlier_turn.jar_key(4, 1, 0)
  tab.store_file(stray, seal(Specimen(4, "Stray", 4, usual_recipe)))
  tab.click("Wrap all")
  reload(tab)
  after = manifest_in(tab).files()
  expect after == [before[0], after[1], before[2]] and tab.is_disabled("Wrap all")
  expect tab.stored_file(before[1]) is none and tab.stored_file(stray) is none
  expect tab.stored_keys(:local) == [turn_in(tab).mark_key()]
}

test "of the manifest and the parting copy, the later is put up" {
  set_time_limit(2m)
  tab = open_with_shelf(three_jars())
  (lead, jars) = each((-1, 3), (1, 1))
  parting = packing.pack(Shelf(5), Map(), manifest_in(tab).stamp + lead)
  tab.store(:local, turn_in(tab).parting_key(), codec.base64(seal(parting)))
  reload(tab)
  wait(5s)
  expect manifest_in(tab).entries.size == jars
}

test "whatever an earlier turn stores, and however late, a later turn's shelf is put up" {
  set_time_limit(2m)
  tab = open_with_shelf(three_jars())
  stale = Manifest { ..packing.pack(Shelf(5), Map(), manifest_in(tab).stamp + 1000), next_id: 9 }
  tab.store_file(earlier_turn.manifest_key(), seal(stale))
  tab.store(:local, earlier_turn.parting_key(), codec.base64(seal(stale)))
  if each(false, true) { tab.store_file(manifest_key(tab), "mud".bytes) }
  expect not tab.is_visible("Tend it here")
  reload(tab)
  wait(5s)
  expect filed_shelf(tab)?.specimens == three_jars().specimens
  expect tab.stored_file(earlier_turn.manifest_key()) is none
    and tab.stored(:local, earlier_turn.parting_key()) is none
}

// Reloads as a browser does when it drops every file that the page began to write as it went.
fn reload_without_new_files(tab: BrowserTab) {
  keys = manifest_in(tab).files() + [manifest_key(tab)]
  files = keys.map(key => tab.stored_file(key)?.body)

  // A tab that's asked for the shelf leaves a parting copy, and writes nothing else.
  mark = next_turn(tab).mark_key()
  tab.store(:local, mark, "")
  expect tab.is_visible("Tend it here") and keys.map(key => tab.stored_file(key)?.body) == files
  tab.store(:local, mark, none)
  reload(tab)
}

test "with six full time-lapses, changes to three outlast a sudden reload, and so does a tipping out" {
  set_time_limit(5m)
  var expected = shelf_of(List.filled_by(6, at => with_full_album(at + 1)))
  tab = open_with_shelf(expected)
  tab.click("Egg yolk")
  for id in [1, 3, 5] {
    press_jar(tab, "Jar {id}")
    click_patch(tab, 20, 50)
    _ = expected.bring_to_bench(id)
    expect expected.bury(:egg, patch_at(20, 50))
  }

  rename_to(tab, "Pond two")
  expected.rename("Pond two")
  reload(tab)
  expect on_bench(tab) == "Pond two" and filed_shelf(tab) == expected

  for button in ["Tip out", "Tip it out"] { tab.click(button) }
  reload(tab)
  expect jar_names(tab) == "Jar 1, Jar 2, Jar 3, Jar 4, Jar 6"
  second = open_tab("/")
  come_to(second)
  expect jar_names(second) == "Jar 1, Jar 2, Jar 3, Jar 4, Jar 6" and tab.is_visible("Tend it here")
}

test "twins that have no files yet outlast a sudden reload, even if their original is tipped out" {
  set_time_limit(5m)
  var expected = shelf_of([with_full_album(1)])
  tab = open_with_shelf(expected)
  tab.set_storage_full(true)
  for _ in 0..5 {
    tab.click("Copy jar")
    expect expected.copy_jar()
  }

  for button in ["Tip out", "Tip it out"] { tab.click(button) }
  expect expected.tip_out(1)
  tab.set_storage_full(false)
  reload_without_new_files(tab)
  expect filed_shelf(tab) == expected
}
