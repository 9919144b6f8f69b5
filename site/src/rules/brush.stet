// Putting foil on the glass, or peeling it off, along a line.
import ./grid { Patch, Spot, patch_count }
import ./light { Foil }

pub table Brush | label: Str | radius: F64 {
  fine          | "Fine"     | 1.5
  medium        | "Medium"   | 3.3
  broad         | "Broad"    | 7.3
}

// Covers or uncovers all that's within the brush's radius of the line between two spots.
pub fn Brush.stroke(self, edit foil: Foil, from: Spot, to: Spot, is_covering: Bool) {
  // Wrapping never uncovers any glass, and peeling never covers any.
  claim every patch in 0..patch_count {
    foil[patch] == old foil[patch] or foil[patch] == is_covering
  }

  for patch in 0..patch_count {
    if distance_to_line(patch, from, to) <= @radius { foil[patch] = is_covering }
  }
}

fn distance_to_line(patch: Patch, from: Spot, to: Spot) -> F64 {
  (x, y) = (F64(patch.column() - from.column), F64(patch.row() - from.row))
  (run, fall) = (F64(to.column - from.column), F64(to.row - from.row))
  along = if from == to {
    0.0
  } else {
    ((x * run + y * fall) / (run * run + fall * fall)).clamp(0.0, 1.0)
  }

  (right, down) = (x - along * run, y - along * fall)
  (right * right + down * down).sqrt()
}

fn covered_by(brush: Brush, from: Patch, to: Patch) -> Int {
  var foil: Foil = light.bare_glass()
  brush.stroke(edit foil, from.spot(), to.spot(), true)
  foil.count(is_covered => is_covered)
}

test "a dab is round, and a quick stroke leaves no gaps" {
  expect covered_by(:fine, grid.patch_at(9, 9), grid.patch_at(9, 9)) == 9
  expect covered_by(:medium, grid.patch_at(9, 9), grid.patch_at(9, 9)) == 37
  expect covered_by(:fine, grid.patch_at(9, 10), grid.patch_at(9, 69)) == 3 * 62
  expect covered_by(:fine, 0, 0) == 4
}
