import test_tabs { BrowserTab, wait }
import ../page_helpers { grow_for, open_paused }

with test_tabs

// The name and the width of each picture that has been saved. A PNG has its width at byte 16.
fn saved_pictures(tab: BrowserTab) -> List<(Text, Int)> {
  tab.downloads().map(file => (file.name, Int(file.body.be32(16) else 0)))
}

// The browser encodes a PNG in real time, which one long wait on the page's clock would skip past.
// So this asks again and again, and the test's time limit ends it if no picture comes.
fn wait_for_pictures(tab: BrowserTab, count: Int) {
  while tab.downloads().size < count { wait(1ms) }
}

test "a picture is of the moment that's showing, and a filmstrip is of five" {
  set_time_limit(2m)
  tab = open_paused()
  grow_for(tab, 2)
  tab.click("Save filmstrip")
  wait_for_pictures(tab, 1)
  tab.click("Time-lapse")
  tab.type("Moment", "4")
  tab.click("Save picture")
  wait_for_pictures(tab, 2)
  expect saved_pictures(tab) == [("mud-filmstrip.png", 2552), ("mud-day-1.png", 536)]
}

test "a new jar's filmstrip is its one picture, and no saved picture shows foil" {
  set_time_limit(2m)
  tab = open_paused()
  for button in ["New jar", "Fill a new jar", "Pause", "Save picture"] { tab.click(button) }
  wait_for_pictures(tab, 1)
  for button in ["Wrap all", "Save picture"] { tab.click(button) }
  wait_for_pictures(tab, 2)
  tab.click("Save filmstrip")
  wait_for_pictures(tab, 3)
  pictures = tab.downloads().map(file => file.body)
  expect pictures == List.filled(3, pictures[0])
  expect pictures[0].be32(16) == 536 and pictures[0].be32(20) == 888
}
