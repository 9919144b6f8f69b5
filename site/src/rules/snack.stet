// The things that can be buried in the mud.
import ./mud { Mud }

pub table Snack | label: Str      | sulfur: Size {
  egg           | "Egg yolk"      | 420_000
  paper         | "Paper"         | 0
  nail          | "Iron nail"     | 0
  tablet        | "Oxygen tablet" | 0
}

// A snack is crumbled over this many patches, at these offsets from where it's buried.
pub const piece_count = 21

pub const piece_offsets: [(Int, Int); piece_count] = [
  (-1, -2), (0, -2), (1, -2),
  (-2, -1), (-1, -1), (0, -1), (1, -1), (2, -1),
  (-2, 0), (-1, 0), (0, 0), (1, 0), (2, 0),
  (-2, 1), (-1, 1), (0, 1), (1, 1), (2, 1),
  (-1, 2), (0, 2), (1, 2),
]

pub fn Snack.add_piece(self, edit mud: Mud) {
  claim mud.sulfur() == old mud.sulfur() + @sulfur / piece_count

  match self {
    :egg => mud.egg += @sulfur / piece_count
    :paper => mud.paper += 100_000
    :nail => mud.nail += 30_000
    :tablet => mud.tablet += 70_000
  }
}
