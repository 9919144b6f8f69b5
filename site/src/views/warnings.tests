import test_tabs { BrowserTab, css }
import ../page_helpers { wait_until_ready }
import ../rules/grid { patch_at }
import ../rules/jar { Jar, after_days }
import ../rules/survey
import ../state/saving { open_with_jar }

with test_tabs

const too_rich = "The jar has too much sulfur. Bury a nail."

fn total(tab: BrowserTab) -> Int {
  shown = tab.texts(css(".total"))[0]
  shown.replace(",", "").replace(" units", "").to_int() else panic("that isn't a number")
}

test "two eggs bring the sulfur warning, and it outlasts a reload" {
  set_time_limit(3m)
  var jar = after_days(Jar(1), 14)
  for column in [18, 36] { expect jar.bury(:egg, patch_at(column, 76)) }
  tab = open_with_jar(after_days(jar, 60))
  expect tab.is_visible(too_rich)
  expect total(tab) == survey.count_sulfur(Jar(1)).total() + 840_000
  tab.reload()
  wait_until_ready(tab)
  expect tab.is_visible(too_rich)
}
