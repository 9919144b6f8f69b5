// Taking snacks out, which hands.stet does.
import test_tabs { BrowserTab, css, wait }
import ../page_helpers {
  click_patch, drag_between, grow_for, hue_at, hungry, is_in_window, jar_in, manifest_in,
  open_with_jar, point_at_patch, press_jar, reload, too_rich, total,
}
import ../rules/grid { patch_at }
import ../rules/jar { Jar, after_days, filled_with_no_paper, nail_pieces, topmost_mud }
import ../rules/recipe { filled }
import ../rules/survey

with test_tabs

const nothing = "Nothing to take out here."

fn bury(tab: BrowserTab, snack: Str, column: Int, row: Int) {
  tab.click(snack)
  click_patch(tab, column, row)
}

// Presses with the tweezers once any earlier message has gone, and returns what the page says.
fn tweeze(tab: BrowserTab, column: Int, row: Int) -> Text {
  wait(6s)
  tab.click("Tweezers")
  click_patch(tab, column, row)
  message(tab)
}

fn message(tab: BrowserTab) -> Text { tab.texts(css(".toast")).join(" ").replace("×", "").trim() }

test "a tablet that's taken out at once leaves the jar to grow just as its twin does" {
  set_time_limit(2m)
  tab = open_with_jar(filled_with_no_paper())
  tab.set_frame_rate(4)
  tab.click("Copy jar")
  bury(tab, "Oxygen tablet", 27, 40)
  expect hue_at(tab, 27, 40) != :mud
  expect tweeze(tab, 27, 40) == "Took out: oxygen tablet." and hue_at(tab, 27, 40) == :mud
  expect tweeze(tab, 27, 40) == nothing
  grow_for(tab, 3)
  tweezed = jar_in(tab)
  press_jar(tab, "Jar 2")
  grow_for(tab, 3)
  expect jar_in(tab) == tweezed and tweezed.day() == 3
}

test "the tweezers reach through foil and name the snacks in order, and Undo brings none back" {
  set_time_limit(2m)
  tab = open_with_jar(Jar(1))
  for snack in ["Oxygen tablet", "Iron nail"] { bury(tab, snack, 20, 40) }
  tab.click("Wrap all")
  expect tweeze(tab, 20, 40) == "Took out: paper, iron nail, oxygen tablet."
  expect tab.is_disabled("Wrap all")
  tab.click("Undo")
  expect tab.is_disabled("Peel all") and tab.is_disabled("Undo") and tweeze(tab, 20, 40) == nothing
}

test "the tweezers take just the pieces that are in reach" {
  set_time_limit(2m)
  tab = open_with_jar(filled_with_no_paper())
  bury(tab, "Iron nail", 20, 40)
  expect tweeze(tab, 25, 40) == nothing and nail_pieces(jar_in(tab)) == 21
  expect tweeze(tab, 24, 40) == "Took out: iron nail." and nail_pieces(jar_in(tab)) == 18
  expect tweeze(tab, 20, 40) == "Took out: iron nail." and nail_pieces(jar_in(tab)) == 0
}

test "taking out paper brings hunger back while paused, and that outlasts a reload" {
  set_time_limit(2m)
  tab = open_with_jar(filled_with_no_paper())
  expect tab.is_visible(hungry)
  bury(tab, "Paper", 27, 40)
  expect not tab.is_visible(hungry)
  expect tweeze(tab, 27, 40) == "Took out: paper."
  expect tab.is_visible(hungry) and tab.is_visible("Resume")
  reload(tab)
  expect tab.is_visible(hungry) and tweeze(tab, 27, 40) == nothing
}

test "of two twins with a tablet in the purple band, only the one that's tweezed turns purple" {
  set_time_limit(3m)
  tab = open_with_jar(after_days(Jar(1), 14))
  tab.set_frame_rate(4)
  bury(tab, "Oxygen tablet", 27, 48)
  grow_for(tab, 3)
  tab.click("Copy jar")
  point_at_patch(tab, 27, 48)
  chemistry = tab.texts(css(".magnifier dd"))
  expect tweeze(tab, 27, 48) == "Took out: paper, oxygen tablet."
  expect tab.texts(css(".magnifier dd")) == chemistry
  grow_for(tab, 14)
  expect survey.leader(jar_in(tab), patch_at(27, 48)) == :purple and hue_at(tab, 27, 48) == :purple
  press_jar(tab, "Jar 2")
  grow_for(tab, 14)
  expect survey.leader(jar_in(tab), patch_at(27, 48)) is some(:rust | :teal)
}

test "the tweezers work in water, and at the left edge they leave the right one alone" {
  set_time_limit(2m)
  var jar = filled_with_no_paper()
  top = topmost_mud(jar, 0)
  expect jar.bury(:nail, patch_at(53, topmost_mud(jar, 53)))
  tab = open_with_jar(jar)
  bury(tab, "Iron nail", 0, top)
  expect tweeze(tab, 0, top - 1) == "Took out: iron nail."
  expect tweeze(tab, 0, top) == "Took out: iron nail." and jar_in(tab) == jar
}

test "dragging away or the time-lapse calls off the tweezers, and Enter uses them" {
  set_time_limit(2m)
  tab = open_with_jar(filled_with_no_paper())
  bury(tab, "Oxygen tablet", 27, 40)
  with_tablet = jar_in(tab)
  tab.click("Tweezers")
  drag_between(tab, (27, 40), (37, 40))
  expect message(tab) == ""

  // The time-lapse opens in the middle of one press, and before the next.
  point_at_patch(tab, 27, 40)
  tab.pointer_down()
  tab.press("t")
  tab.pointer_up()
  click_patch(tab, 27, 40)
  tab.click("Back to the jar")
  expect message(tab) == "" and jar_in(tab) == with_tablet

  point_at_patch(tab, 33, 46)
  tab.focus(css(".jar canvas"))
  for _ in 0..6 {
    for key in ["left", "up"] { tab.press(key) }
  }

  tab.press("enter")
  expect message(tab) == "Took out: oxygen tablet." and jar_in(tab) == filled_with_no_paper()
}

test "an egg stays in, as the hint says, and a press that takes nothing out saves nothing" {
  set_time_limit(2m)
  tab = open_with_jar(filled_with_no_paper())
  bury(tab, "Egg yolk", 27, 40)
  (with_egg, sulfur) = (jar_in(tab), total(tab))
  saved = manifest_in(tab)
  expect tweeze(tab, 27, 40) == nothing and tab.has_text(css(".snacks + .hint"), "Egg stays in")
  expect jar_in(tab) == with_egg and manifest_in(tab) == saved
  bury(tab, "Iron nail", 27, 40)
  expect tweeze(tab, 27, 40) == "Took out: iron nail." and total(tab) == sulfur
}

test "with the tweezers in hand, a laptop shows the score and both warnings, and a phone fits" {
  set_time_limit(2m)
  tab = open_with_jar(filled(1, :plenty, :no_paper))
  for snack in ["Paper", "Iron nail", "Oxygen tablet"] { bury(tab, snack, 27, 40) }
  expect tweeze(tab, 27, 40) == "Took out: paper, iron nail, oxygen tablet."
  for project in ["Rainbow", "Landscape", "Initial"] {
    tab.click(project)
    tab.scroll_by(css(".score"), 0.0, -5000.0)
    for target in [css(".score"), css("p", text: too_rich), css("p", text: hungry)] {
      expect is_in_window(tab, target, 1366, 820)
    }
  }

  for width in [390, 320] {
    tab.resize(width, 800)
    expect not tab.overflows_horizontally(css("html, .snacks, .snacks button"))
  }
}
