import test_tabs { BrowserTab, css }
import ../page_helpers { click_patch, grow_for, hungry, open_with_jar }
import ../rules/jar { Jar, after_days, with_bands }

with test_tabs

fn share_of(tab: BrowserTab, kind: Species) -> Int {
  shown = tab.texts(css("li.microbe-{kind.name} .share"))[0]
  shown.replace("%", "").to_int() else panic("that isn't a percentage")
}

fn open_aged(days: Int) -> BrowserTab {
  tab = open_with_jar(after_days(Jar(1), days))
  tab.set_frame_rate(4)
  tab
}

test "an aging jar asks for paper while its bands still show" {
  set_time_limit(3m)
  tab = open_aged(186)
  expect not tab.is_visible(hungry)
  grow_for(tab, 4)
  expect tab.is_visible(hungry)
  expect share_of(tab, :cream) >= 4 and share_of(tab, :purple) > 15 and share_of(tab, :green) > 15
}

test "one helping of paper brings back a starved jar's green band" {
  set_time_limit(3m)
  tab = open_aged(340)
  expect tab.is_visible(hungry) and share_of(tab, :green) == 0
  tab.click("Paper")
  click_patch(tab, 27, 72)
  grow_for(tab, 20)
  expect not tab.is_visible(hungry) and share_of(tab, :green) > 10
}

test "every share reads 10% just when the rainbow is grown" {
  // A tenth of the jar is 486 patches.
  (cream, share, score) = each((485, 9, "99%"), (486, 10, "100%"))
  tab = open_with_jar(with_bands(Jar(1), [486, 486, cream, 486, 486, 486]))
  expect Species.all.map(kind => share_of(tab, kind)) == [10, 10, share, 10, 10, 10]
  expect tab.texts(css(".score")) == [score]
}
