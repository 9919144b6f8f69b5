import test_tabs { BrowserTab, css, wait }
import ../page_helpers { click_patch, grow_for, hue_at, open_paused, wait_until_ready }
import ../picture/photo
import ../rules/jar { without_paper }

with test_tabs

test "the jar, its foil, its lamps, its album and its project are there after a reload" {
  set_time_limit(2m)
  tab = open_paused()
  grow_for(tab, 2)
  click_patch(tab, 20, 50)
  tab.click("Lamp 2: Daylight")
  tab.click("Initial")
  tab.type("Letter", "Q")
  figures = tab.texts(css(".day, .forms dd, .lamp, .share"))
  wait(5s)

  tab.reload()
  wait_until_ready(tab)
  expect tab.texts(css(".day, .forms dd, .lamp, .share")) == figures
  expect tab.is_visible("Resume") and tab.value("Letter") == "q" and hue_at(tab, 20, 50) == :silver
  tab.click("Time-lapse")
  expect tab.texts(css(".day")) == ["Day 0"]
}

test "hiding the tab saves at once" {
  tab = open_paused()
  expect tab.stored_file(storage_key) is none
  tab.hide()
  wait(500ms)
  expect tab.stored_file(storage_key) is not none
}

pub fn open_with_jar(jar: Jar) -> BrowserTab {
  saved = Saved { jar, album: Album(photo.of(jar)), is_paused: true, project: :rainbow, letter: :a }
  open_with_saved(bytes.encode(saved))
}

fn open_with_saved(contents: [u8]) -> BrowserTab {
  tab = open_paused()
  wait(5s)  // The page's own save has to be over first.
  tab.store_file(storage_key, contents)
  tab.reload()
  wait_until_ready(tab)
  tab
}

test "a saved jar that can't be read is set aside" {
  tab = open_with_saved("mud".bytes)
  expect tab.is_visible("Your saved jar couldn't be read, so here is a new one.")
  expect tab.stored_file("jar.unread")?.text() == "mud"
}

test "a full disk is reported" {
  tab = open_paused()
  tab.set_storage_full(true)
  wait(5s)
  expect tab.is_visible("This browser isn't saving your jar, so it won't be here next time.")
}

test "a hungry jar asks for paper until it has some" {
  tab = open_with_jar(without_paper(Jar(1)))
  expect tab.is_visible("The jar is hungry. Bury some paper.")
  tab.click("Paper")
  click_patch(tab, 20, 70)
  expect not tab.is_visible("The jar is hungry. Bury some paper.")
}
