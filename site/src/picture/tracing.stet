// A design as SVG paths, in units of one patch.
import ../rules/design { Design }
import ../rules/grid { Patch, columns, patch_count, rows }
import ../rules/species { Species }

// The area that should have this species.
pub fn area(design: Design, kind: Species) -> Text {
  var path = ""
  for patch in 0..patch_count {
    if design[patch] == kind {
      path.add("M{Patch(patch).column()} {Patch(patch).row()}h1v1h-1z")
    }
  }

  path
}

// The edges between the design's parts.
pub fn outline(design: Design) -> Text {
  var path = ""
  for patch in 0..patch_count {
    (column, row) = (Patch(patch).column(), Patch(patch).row())
    if column < columns - 1 and is_edge(design[patch], design[patch + 1]) {
      path.add("M{column + 1} {row}v1")
    }

    if row < rows - 1 and is_edge(design[patch], design[patch + columns]) {
      path.add("M{column} {row + 1}h1")
    }
  }

  path
}

// A backdrop needs no line where it meets mud that may be any color.
fn is_edge(a: Species?, b: Species?) -> Bool {
  a != b and (a, b) is not (none, some(:purple | :green)) | (some(:purple | :green), none)
}

test "one patch is traced as a square" {
  var design: Design = List.filled(patch_count, none)
  design[grid.patch_at(3, 5)] = :rust
  design[grid.patch_at(9, 9)] = :green
  expect area(design, :rust) == "M3 5h1v1h-1z" and area(design, :black) == ""
  expect outline(design) == "M3 5h1M3 5v1M4 5v1M3 6h1"
}
