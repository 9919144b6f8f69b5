import test_tabs { role }
import ../page_helpers { jar_names, open_paused, rename_to }

with test_tabs

test "a name is trimmed, and typing it triggers no shortcut" {
  tab = open_paused()
  for button in ["Resume", "Paper"] { tab.click(button) }
  for (typed, name) in [("  Pond two  ", "Pond two"), ("kelp wet?", "kelp wet?")] {
    rename_to(tab, typed)
    expect jar_names(tab) == name and tab.is_visible("Pause") and tab.is_visible("Time-lapse")
    expect tab.attribute("Paper", "aria-pressed") == "true" and not tab.is_checked("Peek")
    expect tab.is_focused("Rename")
  }
}

test "a blank or long name is refused with a reason" {
  tab = open_paused()
  for (typed, why) in [
    (Text("   "), "A name needs at least one character that isn't a space."),
    ("w".repeat(25), "A name can have at most 24 characters."),
  ] {
    rename_to(tab, typed)
    expect tab.texts(role(:alert)).has(why)
    tab.press("escape")
    expect jar_names(tab) == "Jar 1"
  }
}

test "the old name is selected, so typing replaces it, and names may repeat" {
  tab = open_paused()
  for button in ["Copy jar", "Rename"] { tab.click(button) }
  expect tab.value("Name") == "Jar 1"
  for key in ["x", "enter"] { tab.press(key) }
  expect jar_names(tab) == "x, Jar 2"
  rename_to(tab, "Jar 2")
  expect jar_names(tab) == "Jar 2, Jar 2"
}
