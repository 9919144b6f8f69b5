// The things that can be buried in the mud.
import ./mud { Mud }

pub table Snack | label: Str      | sulfur: Size {
  egg           | "Egg yolk"      | 420_000
  paper         | "Paper"         | 0
  nail          | "Iron nail"     | 0
  tablet        | "Oxygen tablet" | 0
}

// A snack is crumbled over this many patches, at these offsets from where it's buried.
pub const piece_count = 21

pub const piece_offsets: [(Int, Int); piece_count] = [
  (-1, -2), (0, -2), (1, -2),
  (-2, -1), (-1, -1), (0, -1), (1, -1), (2, -1),
  (-2, 0), (-1, 0), (0, 0), (1, 0), (2, 0),
  (-2, 1), (-1, 1), (0, 1), (1, 1), (2, 1),
  (-1, 2), (0, 2), (1, 2),
]

pub const patches_across = piece_offsets.count(((_, down)) => down == 0)

// How many units a whole snack has.
pub spec fn Snack.amount(self) -> Int {
  match self {
    :egg => 420_000
    :paper => 2_100_000
    :nail => 630_000
    :tablet => 1_470_000
  }
}

pub spec fn Snack.amount_in(self, mud: Mud) -> Int {
  match self {
    :egg => mud.egg
    :paper => mud.paper
    :nail => mud.nail
    :tablet => mud.tablet
  }
}

// Whether the mud is as it was, except that it may have more of this snack.
pub spec fn Snack.is_all_that_was_added(self, before: Mud, after: Mud) -> Bool {
  @amount_in(after) >= @amount_in(before) and match self {
    :egg => after == Mud { ..before, egg: after.egg }
    :paper => after == Mud { ..before, paper: after.paper }
    :nail => after == Mud { ..before, nail: after.nail }
    :tablet => after == Mud { ..before, tablet: after.tablet }
  }
}

pub fn Snack.add_piece(self, edit mud: Mud) {
  claim mud.sulfur() == old mud.sulfur() + @sulfur / piece_count
  claim @amount_in(mud) == @amount_in(old mud) + @amount() / piece_count
  claim @is_all_that_was_added(old mud, mud)

  match self {
    :egg => mud.egg += @sulfur / piece_count
    :paper => mud.paper += 100_000
    :nail => mud.nail += 30_000
    :tablet => mud.tablet += 70_000
  }
}

// The mud once the tweezers have had this snack.
pub spec fn Snack.taken_from(self, mud: Mud) -> Mud {
  match self {
    :egg => mud
    :paper => Mud { ..mud, paper: 0 }
    :nail => Mud { ..mud, nail: 0 }
    :tablet => Mud { ..mud, tablet: 0 }
  }
}

// Takes all of this snack out of the mud, and returns whether any came out. Egg never does, since
// it's sulfur, and a jar's total only changes when some is added.
pub fn Snack.take_from(self, edit mud: Mud) -> Bool {
  match self {
    :egg => false
    :paper => replace(edit mud.paper, 0) > 0
    :nail => replace(edit mud.nail, 0) > 0
    :tablet => replace(edit mud.tablet, 0) > 0
  }
}
