// Gas from rotting paper gathers into bubbles, which stir the mud as they rise through it.
import ./grid { Column, Patch, are_neighbors, columns, patch_at, patch_count, rows }
import ./growth { Life, crumbs_have_spores }
import ./luck { Luck }
import ./mud { Mud, Sediment, crumb_count }
import ./species { Species, species_count }
import ./terrain { Terrain }

// A bubble's depth is counted in parts of a row, so that it can creep.
pub const steps_per_row = 4

pub type Depth = Int where 0 <= it < rows * steps_per_row

// Its `seed` decides its size and how it wobbles.
pub data Bubble { column: Column, depth: Depth, seed: u32 }

pub fn Bubble.patch(self) -> Patch { patch_at(@column, @depth / steps_per_row) }

pub const max_bubbles = 40

// Whether the patch is mud that has a bubble in it or next door.
pub spec fn is_in_reach(bubbles: [Bubble], terrain: Terrain, patch: Patch) -> Bool {
  not terrain[patch].is_water and any bubble in bubbles {
    bubble.patch() == patch or are_neighbors(bubble.patch(), patch)
  }
}

// Two patches that change places. These are only listed in proofs.
pub data Swap { from: Patch, to: Patch }

// Whether these bubbles could make these swaps, each of which takes a bubble's mud next door.
pub spec fn could_make(bubbles: [Bubble], terrain: Terrain, swaps: [Swap]) -> Bool {
  swaps.size <= bubbles.size and every made in swaps {
    are_neighbors(made.from, made.to)
      and not terrain[made.from].is_water
      and not terrain[made.to].is_water
      and any bubble in bubbles { bubble.patch() == made.from }
  }
}

// Where the contents of a patch were before these swaps.
pub spec fn origin(swaps: [Swap], patch: Patch) -> Patch {
  last = swaps.last() else return patch
  before_last = if patch == last.from {
    last.to
  } else if patch == last.to {
    last.from
  } else {
    patch
  }

  origin(swaps[..swaps.size - 1], before_last)
}

// Moves each bubble on by an hour. The ones that reach the surface burst.
pub fn rise(
  edit bubbles: List<Bubble>,
  edit sediment: Sediment,
  edit life: Life,
  terrain: Terrain,
  seed: u32,
) {
  claim sediment.sum(Mud.sulfur) == (old sediment).sum(Mud.sulfur)
  claim crumb_count(sediment) == crumb_count(old sediment)
  claim if crumbs_have_spores(old sediment, old life) { crumbs_have_spores(sediment, life) }
  claim every kind in 0..species_count { is_permutation(life[kind], old life[kind]) }

  // Mud only moves by swaps at the bubbles, and its colonies move with it.
  claim any swaps: List<Swap> {
    could_make(old bubbles, terrain, swaps) and every patch in 0..patch_count {
      sediment[patch] == old sediment[origin(swaps, patch)] and every kind in 0..species_count {
        life[kind][patch] == old life[kind][origin(swaps, patch)]
      }
    }
  }

  // Water is left alone, and so is mud that's far from every bubble.
  claim every patch in 0..patch_count {
    if not is_in_reach(old bubbles, terrain, patch) {
      sediment[patch] == old sediment[patch]
        and every kind in 0..species_count { life[kind][patch] == old life[kind][patch] }
    }
  }

  spec var made = List<Swap>()
  var still_rising = List<Bubble>()
  for at, bubble in bubbles {
    invariant made.size <= at and could_make(bubbles, terrain, made)
    invariant every patch in 0..patch_count {
      sediment[patch] == old sediment[origin(made, patch)] and every kind in 0..species_count {
        life[kind][patch] == old life[kind][origin(made, patch)]
      }
    }

    roll = luck.roll(seed, bubble.seed)
    moved = bubble.moved(terrain[bubble.patch()].is_water, roll) else continue
    (from, to) = (bubble.patch(), moved.patch())

    // A bubble usually drags its mud along, but mud and water never change places.
    is_in_mud = not terrain[from].is_water and not terrain[to].is_water
    if from != to and roll % 4 > 0 and is_in_mud {
      swap(edit sediment, edit life, from, to)
      spec made = made + [Swap { from, to }]
    }

    still_rising.push(moved)
  }

  bubbles = still_rising
}

// Now and then a bubble slips sideways. Otherwise it rises, and faster in water than in mud.
fn Bubble.moved(self, is_in_water: Bool, roll: Luck) -> Bubble? {
  if roll < 300 { return Bubble { ..self, column: max(@column - 1, 0) } }
  if roll < 600 {
    return Bubble { ..self, column: min(@column + 1, columns - 1) }
  }

  depth = try Depth.of(@depth - (if is_in_water { steps_per_row } else { 1 + roll % 3 }))
  Bubble { ..self, depth }
}

// Two patches change places, with everything that lives in them.
fn swap(edit sediment: Sediment, edit life: Life, a: Patch, b: Patch) {
  proved require are_neighbors(a, b)

  sediment.swap(a, b)
  for edit culture in life { culture.swap(a, b) }
}

// Looks at a few patches, and starts a bubble in any where black microbes have enough paper.
pub fn form(edit bubbles: List<Bubble>, sediment: Sediment, life: Life, seed: u32) {
  for attempt in 0..64 {
    bubble_seed = luck.mix(seed, attempt)
    patch: Patch = Int(bubble_seed % patch_count)
    sheets = min(sediment[patch].paper / 1000, 100)
    is_fermenting = life[Int(Species.black)][patch] > 100
    if is_fermenting
        and bubbles.size < max_bubbles
        and luck.roll(bubble_seed, 0) < sheets * sheets / 2 {
      bubbles.push(Bubble {
        column: patch.column(),
        depth: patch.row() * steps_per_row,
        seed: bubble_seed,
      })
    }
  }
}
