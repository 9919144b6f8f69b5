import test_tabs { BrowserTab, css, open_tab, wait }
import ../page_helpers {
  click_patch, come_to, filed_shelf, grow_for, hue_at, hungry, is_in_window, jar_in, jar_names,
  on_bench, open_paused, open_with_jar, open_with_shelf, point_at_patch, press_jar, reload,
  rename_to, too_rich, total,
}
import ../rules/design
import ../rules/jar { after_days }
import ../rules/recipe { filled }
import ../rules/shelving { twins }

with test_tabs

// A frame is six hours at this speed, so the jar stops on the first hour of that day.
fn peel_feed_and_run(tab: BrowserTab, until_day: Int) {
  tab.click("Peel all")
  tab.click("Egg yolk")
  for column in [14, 40] { click_patch(tab, column, 76) }
  tab.click("Fast")
  wait(59s)
  while tab.texts(css(".day")) != ["Day {until_day}"] { wait(50ms) }
  tab.click("Pause")
}

test "a twin keeps a finished landscape while the original is spoiled, and spoils just as it did" {
  set_time_limit(6m)
  var jar = after_days(Jar(1), 12)
  jar.set_foil(design.stencil(design.landscape()))
  jar.set_lamp(2, :amber)
  jar.set_lamp(3, :red)
  expect jar.bury(:tablet, grid.patch_at(design.sun_column, design.sun_row))
  jar = after_days(jar, 14)
  tab = open_with_jar(jar)
  tab.set_frame_rate(4)
  tab.click("Landscape")
  expect tab.is_visible("Grown! Watch the time-lapse.")
  score = tab.texts(css(".score"))
  tab.click("Copy jar")
  expect jar_names(tab) == "Jar 1, Jar 2" and on_bench(tab) == "Jar 1"

  peel_feed_and_run(tab, 86)
  expect tab.texts(css(".jar-day")) == ["Day 86", "Day 26"] and tab.is_visible(too_rich)
  with_eggs = total(tab)
  press_jar(tab, "Jar 2")
  expect on_bench(tab) == "Jar 2" and tab.is_visible("Resume") and jar_in(tab) == jar
  expect tab.texts(css(".day")) == ["Day 26"] and tab.texts(css(".score")) == score
  expect not tab.is_visible(too_rich)
    and tab.is_disabled("Undo")
    and total(tab) == with_eggs - 840_000

  peel_feed_and_run(tab, 86)
  wait(5s)
  expect filed_shelf(tab) is some(saved)
    and saved.specimens[1] == Specimen { ..saved.specimens[0], id: 2, name: "Jar 2" }
}

test "each jar keeps its own foil, lamps, time-lapse, project and letter, even after a reload" {
  set_time_limit(2m)
  tab = open_with_shelf(twins(2))
  press_jar(tab, "Jar 2")
  grow_for(tab, 1)
  for button in ["Wrap all", "All lamps: Red", "Initial"] { tab.click(button) }
  tab.type("Letter", "Q")

  press_jar(tab, "Jar 1")
  expect hue_at(tab, 20, 50) == :mud and tab.is_visible("Lamp 1: Daylight")
  expect tab.attribute("Rainbow", "aria-selected") == "true"
  tab.click("Initial")
  expect tab.value("Letter") == "a"
  tab.click("Time-lapse")
  expect tab.attribute("Moment", "max") == "0"

  press_jar(tab, "Jar 2")
  expect tab.is_visible("Resume") and not tab.is_visible("Back to the jar")
  reload(tab)
  expect on_bench(tab) == "Jar 2" and tab.value("Letter") == "q"
  expect hue_at(tab, 20, 50) == :silver and tab.is_visible("Lamp 1: Red")
}

test "a stroke or a snack that's under way doesn't land on the next jar" {
  set_time_limit(2m)
  tab = open_with_shelf(twins(2))
  before = total(tab)
  tab.click(each("Wrap", "Egg yolk", "Tweezers"))
  point_at_patch(tab, 20, 50)
  tab.pointer_down()
  tab.press_in(css("#jar-2"), "enter")
  point_at_patch(tab, 21, 50)
  tab.pointer_up()
  expect on_bench(tab) == "Jar 2" and jar_in(tab) == Jar(1) and tab.is_disabled("Undo")
  press_jar(tab, "Jar 1")
  expect total(tab) == before and tab.is_disabled("Undo")
}

test "copying the bench jar, or pressing it, leaves it running with its foil to undo" {
  tab = open_paused()
  for button in ["Wrap all", "Resume", "Copy jar"] { tab.click(button) }
  press_jar(tab, "Jar 1")
  expect tab.is_visible("Pause") and tab.is_enabled("Undo")
  press_jar(tab, "Jar 2")
  expect tab.is_visible("Resume") and tab.is_disabled("Undo")
}

test "each small picture is of its own jar as it is now, without the foil" {
  set_time_limit(2m)
  tab = open_with_shelf(twins(2))
  tab.set_frame_rate(4)
  tab.click("Wrap all")
  grow_for(tab, 8)
  grown = tab.color_at(css("#jar-1 canvas"), 18.0, 52.0)
  fresh = tab.color_at(css("#jar-2 canvas"), 18.0, 52.0)
  expect grown.r < 60 and grown.a == 255 and (fresh.r, fresh.g, fresh.b) == (124, 98, 68)
}

test "on a full shelf, a new jar or a copy only says so" {
  set_time_limit(2m)
  tab = open_with_shelf(twins(6))
  tab.click(each("New jar", "Copy jar"))
  expect tab.is_visible("The shelf is full. Tip out a jar first.")
  expect not tab.is_visible("Fill a new jar")
  wait(5s)
  expect filed_shelf(tab) == twins(6)
}

test "a jar is tipped out only after a yes, and a twin that takes its name isn't mistaken for it" {
  set_time_limit(2m)
  tab = open_with_shelf(twins(6))
  press_jar(tab, "Jar 3")
  for button in ["Wrap all", "Resume", "Tip out"] { tab.click(button) }
  expect tab.is_visible("Tip “Jar 3” back in the pond?")
  tab.click("Keep it")
  tab.click("Tip out")
  tab.press("escape")
  expect jar_names(tab) == "Jar 1, Jar 2, Jar 3, Jar 4, Jar 5, Jar 6" and on_bench(tab) == "Jar 3"

  tab.click("Tip out")
  tab.click("Tip it out")
  expect on_bench(tab) == "Jar 1" and tab.is_visible("Resume") and tab.is_disabled("Undo")
  tab.click("Copy jar")
  reload(tab)
  expect jar_names(tab) == "Jar 1, Jar 2, Jar 4, Jar 5, Jar 6, Jar 3"
  press_jar(tab, "Jar 3")
  expect jar_in(tab) == Jar(1)
}

test "once the last spare is tipped out by keyboard, the focus is on the jar that's left" {
  set_time_limit(2m)
  tab = open_with_shelf(twins(2))
  tab.press_in("Tip out", "enter")
  tab.press_in("Tip it out", "enter")
  expect jar_names(tab) == "Jar 2" and tab.is_disabled("Tip out") and tab.is_focused(css("#jar-2"))
}

test "a question goes when the shelf moves to another tab" {
  set_time_limit(2m)
  (button, answer) = each(("Tip out", "Tip it out"), ("New jar", "Fill a new jar"))
  first = open_with_shelf(twins(2))
  first.click(button)
  expect first.is_visible(answer)
  come_to(open_tab("/"))
  expect not first.is_visible(answer)
  come_to(first)
  expect jar_names(first) == "Jar 1, Jar 2"
}

test "six of the widest names overlap nothing, and a laptop shows them with the score and warnings" {
  set_time_limit(4m)
  tab = open_with_jar(filled(1, :plenty, :no_paper))
  for button in ["Initial", "Egg yolk"] { tab.click(button) }
  for _ in 0..5 { tab.click("Copy jar") }
  for id in 1..=6 {
    press_jar(tab, "Jar {id}")
    rename_to(tab, "W".repeat(24))
  }

  tab.scroll_by(css(".score"), 0.0, -5000.0)
  for id in 1..=6 { expect is_in_window(tab, css("#jar-{id}"), 1366, 820) }
  for target in [css(".score"), css("p", text: too_rich), css("p", text: hungry)] {
    expect is_in_window(tab, target, 1366, 820)
  }

  for (width, height) in [(1366, 820), (390, 800)] {
    tab.resize(width, height)
    parts = tab.bounding_boxes(
      css(
        ".glass, .jar-name, .jar-day, .plate, .recipe, .shelf .buttons > *, .title, .middle, .tools, .notes"
      )
    )
    for at, part in parts { expect not parts[..at].any(other => other.overlaps(part)) }
    expect not tab.overflows_horizontally(css("html, .jar-name"))
    for button in ["Rename", "Tip out"] {
      tab.click(button)
      expect not tab.overflows_horizontally(css("html, dialog"))
      tab.press("escape")
    }
  }
}

fn are_pressed(tab: BrowserTab, buttons: [Str]) -> Bool {
  buttons.all(button => tab.attribute(button, "aria-pressed") == "true")
}

test "the speed, the tool, the brush, Peek and Outline stay from jar to jar, but not past a reload" {
  set_time_limit(2m)
  tab = open_paused()
  for button in ["Fast", "Pause", "Initial", "Copy jar", "Peel", "Broad brush", "Peek", "Outline"] {
    tab.click(button)
  }

  press_jar(tab, "Jar 2")
  expect on_bench(tab) == "Jar 2" and are_pressed(tab, ["Fast", "Peel", "Broad brush"])
  expect tab.is_checked("Peek") and not tab.is_checked("Outline")
  reload(tab)
  expect tab.is_visible("Resume") and are_pressed(tab, ["Steady", "Wrap", "Medium brush"])
  expect not tab.is_checked("Peek") and tab.is_checked("Outline")
}
