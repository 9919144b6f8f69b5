import test_tabs { BrowserTab, css }
import ../page_helpers { click_patch, grow_for, number_in, open_paused, total }

with test_tabs

fn forms(tab: BrowserTab) -> List<Int> { tab.texts(css(".forms dd")).map(number_in) }

test "sulfur changes form, and only an egg changes its total" {
  set_time_limit(2m)
  tab = open_paused()
  (first_total, first_forms) = (total(tab), forms(tab))
  expect first_forms.sum() == first_total and first_forms[2..4] == [0, 0]

  // Worked out from how a jar is filled. Each patch of egg has 1,000 units of it and 900 of
  // sulfide.
  expect first_forms[0] == 1_845_180 + first_forms[4] / 1000 * 900
  expect 852_390 <= first_forms[1] <= 853_200

  for snack in ["Paper", "Iron nail", "Oxygen tablet"] {
    tab.click(snack)
    click_patch(tab, 20, 50)
  }

  grow_for(tab, 3)
  later_forms = forms(tab)
  expect total(tab) == first_total and later_forms.sum() == first_total
  expect later_forms[2] > 0 and later_forms[3] > 0 and later_forms[4] < first_forms[4]

  tab.click("Egg yolk")
  expect tab.has_text(css(".snacks + .hint"), "Adds 420,000 units of sulfur.")
  click_patch(tab, 20, 2)
  expect total(tab) == first_total
  click_patch(tab, 0, 89)
  expect total(tab) == first_total + 420_000 and forms(tab)[4] == later_forms[4] + 420_000
}

test "the gauge shows each substance at its depth" {
  tab = open_paused()
  oxygen = tab.attribute(css("polygon.oxygen"), "points") else ""
  sulfide = tab.attribute(css("polygon.sulfide"), "points") else ""

  // A new jar has 900 oxygen in its water, 400 in row 20, and 300 sulfide in row 42.
  expect oxygen.starts_with("0,0 18.0,0.5 ") and oxygen.contains(" 8.0,20.5 ")
  expect sulfide.starts_with("0,0 0.0,0.5 ") and sulfide.contains(" 6.0,42.5 ")
}
