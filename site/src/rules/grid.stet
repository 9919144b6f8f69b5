// The jar's face is a grid of patches. Row 0 is at the top.

pub const columns = 54
pub const rows = 90
pub const patch_count = columns * rows

pub type Column = Int where 0 <= it < columns
pub type Row = Int where 0 <= it < rows

// A patch's number, counted along each row in turn.
pub type Patch = Int where 0 <= it < patch_count

pub fn patch_at(column: Column, row: Row) -> Patch { row * columns + column }

pub fn Patch.column(self) -> Column { self % columns }
pub fn Patch.row(self) -> Row { self / columns }

// The patch at this place, or the closest one if the place is outside the jar.
pub fn nearest_patch(column: Int, row: Int) -> Patch {
  patch_at(column.clamp(0, columns - 1), row.clamp(0, rows - 1))
}

// A place on the grid, which may lie beyond the jar's edges, as a pointer can.
pub data Spot { column: Int, row: Int }

pub fn Patch.spot(self) -> Spot { Spot { column: @column(), row: @row() } }

pub fn Spot.nearest_patch(self) -> Patch { nearest_patch(@column, @row) }

// Whether two patches share an edge.
pub spec fn are_neighbors(a: Patch, b: Patch) -> Bool {
  (a.row() == b.row() and (a.column() - b.column()).abs() == 1)
    or (a.column() == b.column() and (a.row() - b.row()).abs() == 1)
}

expect patch_at(3, 2) == 111 and Patch(111).column() == 3 and Patch(111).row() == 2
expect nearest_patch(-4, 200) == patch_at(0, 89)
