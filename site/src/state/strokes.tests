// Strokes of foil and undoing them, which hands.stet does.
import random
import test_tabs { BrowserTab, css }
import ../page_helpers { drag_between, hue_at, jar_in, open_paused, point_at_patch }
import ../rules/grid { Patch }

with test_tabs

test "each stroke is one step to undo, and one that changes nothing is no step" {
  tab = open_paused()
  expect tab.is_disabled("Undo") and tab.is_disabled("Peel all")
  tab.click("Wrap all")
  expect tab.is_disabled("Wrap all")
  drag_between(tab, (5, 5), (9, 9))
  tab.click("Peel")
  drag_between(tab, (10, 50), (40, 50))
  expect hue_at(tab, 25, 50) == :mud and hue_at(tab, 25, 60) == :silver
  tab.click("Undo")
  expect hue_at(tab, 25, 50) == :silver
  tab.click("Undo")
  expect hue_at(tab, 25, 50) == :mud and tab.is_disabled("Undo")
}

test "moving with no button down, or with the right one, wraps nothing" {
  tab = open_paused()
  point_at_patch(tab, 10, 50)
  point_at_patch(tab, 40, 50)
  tab.right_click(css(".jar canvas"))
  expect tab.is_disabled("Peel all")
}

test "a stroke that's let go outside the jar ends there" {
  tab = open_paused()
  point_at_patch(tab, 30, 50)
  tab.pointer_down()
  point_at_patch(tab, 70, 50)
  tab.pointer_up()
  point_at_patch(tab, 20, 70)
  expect hue_at(tab, 42, 50) == :silver and hue_at(tab, 20, 70) == :mud
}

test "a second finger doesn't join a stroke, and a canceled touch ends it" {
  tab = open_paused()
  tab.finger_down(css(".jar canvas"), 100.0, 400.0)
  tab.finger_down(css(".jar canvas"), 300.0, 600.0, finger: 2)
  tab.finger_move(css(".jar canvas"), 300.0, 500.0, finger: 2)
  expect hue_at(tab, 11, 47) == :silver
    and hue_at(tab, 39, 68) == :mud
    and hue_at(tab, 25, 54) == :mud
  tab.cancel_touch()
  tab.click("Undo")
  expect tab.is_disabled("Peel all")
}

test "a stroke that leaves the jar and comes back lower down doesn't wrap the edge between" {
  tab = open_paused()
  point_at_patch(tab, 45, 30)
  tab.pointer_down()
  for (column, row) in [(75, 30), (75, 70), (45, 70)] { point_at_patch(tab, column, row) }
  tab.pointer_up()
  point_at_patch(tab, 53, 50)
  expect tab.texts(css(".magnifier dd"))[0] == "Daylight"
}

// How near a patch is to a path, which is walked in small steps.
fn distance_to_path(patch: Patch, path: [(Int, Int)]) -> F64 {
  var nearest = 1000.0
  for i in 1..path.size {
    (from, to) = (path[i - 1], path[i])
    for step in 0..=100 {
      right = F64(from.0 - patch.column()) + F64((to.0 - from.0) * step) / 100.0
      down = F64(from.1 - patch.row()) + F64((to.1 - from.1) * step) / 100.0
      nearest = min(nearest, (right * right + down * down).sqrt())
    }
  }

  nearest
}

test "foil lands along the pointer's own path and nowhere else, on or off the jar" {
  set_time_limit(2m)
  tab = open_paused()
  var rng = random.new(1)
  for _ in 0..6 {
    var path: List<(Int, Int)> = [(rng.below(54), rng.below(90))]
    for _ in 0..3 { path.push((rng.below(110) - 28, rng.below(108) - 8)) }
    point_at_patch(tab, path[0].0, path[0].1)
    tab.pointer_down()
    for (column, row) in path { point_at_patch(tab, column, row) }
    tab.pointer_up()
    for patch, is_covered in jar_in(tab).lighting.foil {
      // The brush reaches 3.3 patches, and the walk's steps can overstate a distance by 0.1.
      distance = distance_to_path(patch, path)
      if is_covered { expect distance < 3.4 } else { expect distance > 3.3 }
    }

    tab.click("Undo")
  }
}

test "undo in the middle of a stroke takes back that stroke and ends it" {
  tab = open_paused()
  point_at_patch(tab, 10, 50)
  tab.pointer_down()
  point_at_patch(tab, 20, 50)
  tab.press("control+z")
  point_at_patch(tab, 30, 50)
  tab.pointer_up()
  expect tab.is_disabled("Peel all") and tab.is_disabled("Undo")
}

test "a long line that's drawn with the keyboard is one step to undo" {
  set_time_limit(2m)
  tab = open_paused()
  tab.focus(css(".jar canvas"))
  tab.key_down("shift")
  for key in ["left", "down"] {
    for _ in 0..27 { tab.press(key) }
  }

  tab.key_up("shift")
  expect hue_at(tab, 15, 45) == :silver
  tab.click("Undo")
  expect tab.is_disabled("Peel all") and tab.is_disabled("Undo")
}

type Drawing = by_mouse | by_keys | by_keys_until_the_focus_goes

fn draw(tab: BrowserTab, way: Drawing, row: Int) {
  if way == :by_mouse { return drag_between(tab, (10, row), (13, row)) }
  point_at_patch(tab, 10, row)
  tab.focus(css(".jar canvas"))
  tab.key_down("shift")
  for _ in 0..3 { tab.press("right") }
  if way == :by_keys_until_the_focus_goes { tab.focus("Wrap") }
  tab.key_up("shift")
}

test "however two strokes are drawn, each covers the same glass and is one step to undo" {
  set_time_limit(3m)
  tab = open_paused()
  draw(tab, :by_mouse, 30)
  one_stroke = jar_in(tab).lighting.foil
  draw(tab, :by_mouse, 60)
  two_strokes = jar_in(tab).lighting.foil
  for _ in 0..2 { tab.click("Undo") }

  for first in Drawing.all {
    for second in Drawing.all {
      draw(tab, first, 30)
      draw(tab, second, 60)
      expect jar_in(tab).lighting.foil == two_strokes
      tab.click("Undo")
      expect jar_in(tab).lighting.foil == one_stroke
      tab.click("Undo")
      expect tab.is_disabled("Peel all") and tab.is_disabled("Undo")
    }
  }
}

test "Undo goes back exactly 50 steps" {
  set_time_limit(3m)
  tab = open_paused()
  for _ in 0..30 {
    for button in ["Wrap all", "Peel all"] { tab.click(button) }
  }

  for _ in 0..50 {
    expect tab.is_enabled("Undo")
    tab.click("Undo")
  }

  expect tab.is_disabled("Undo") and tab.is_disabled("Peel all")
}
