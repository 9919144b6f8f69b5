// How colonies grow, shrink and spread.
import ./grid { Patch, are_neighbors, columns, patch_count, rows }
import ./light { Light, Lighting }
import ./luck { Luck }
import ./mud { Mud, Sediment }
import ./species { Species, is_supported, species_count }

// The size of one species' colony in each patch, which is 0 where it has none.
pub type Culture = List<u8> where it.size == patch_count

// A culture for each species.
pub type Life = List<Culture> where it.size == species_count

pub spec fn crumbs_have_spores(sediment: Sediment, life: Life) -> Bool {
  every patch in 0..patch_count {
    every kind in 0..species_count {
      if sediment[patch].has_crumb { life[kind][patch] > 0 }
    }
  }
}

// One species' culture an hour later. Every patch goes by its neighbors as they were, so nothing
// spreads further than next door.
pub fn grown(
  species: Species,
  life: Life,
  sediment: Sediment,
  lighting: Lighting,
  seed: u32,
) -> Culture {
  claim every patch in 0..patch_count {
    follows_rules(
      species,
      life,
      sediment[patch],
      lighting.at(patch),
      patch,
      luck.roll(seed, patch),
      result[patch],
    )
  }

  claim every patch in 0..patch_count {
    if species is :teal | :purple | :green and lighting.foil[patch] {
      result[patch] <= life[Int(species)][patch]
    }
  }

  // With this step, the proof needs no long search.
  prove every patch in 0..patch_count {
    if species is :teal | :purple | :green and lighting.foil[patch] {
      not is_supported(species, sediment[patch], lighting.at(patch))
    }
  }

  List.filled_by(patch_count, patch => {
    next_size(species, life, sediment[patch], lighting.at(patch), patch, luck.roll(seed, patch))
  })
}

// Whether a colony may have the size `after` in an hour's time, if this is the hour's roll there.
pub spec fn follows_rules(
  species: Species,
  life: Life,
  mud: Mud,
  light: Light,
  patch: Patch,
  roll: Luck,
  after: u8,
) -> Bool {
  culture = life[Int(species)]
  before = culture[patch]
  is_supported_here = is_supported(species, mud, light)
  room = Int(species.comfort(mud, light)) - taken_by_rival(species, life, patch)

  grows_only_if_supported = if after > before { is_supported_here }
  grows_only_into_room = if after > before { after <= room }
  grows_if_it_can = if 0 < before < room { after > before }
  shrinks_only_if_cramped = if after < before { room <= after }
  spreads_if_it_can = if before == 0 and room > 0 {
    (after > 0) == (roll < spreading_odds(culture, patch))
  }

  starves_if_unsupported = if before > 1 and not is_supported_here { after < before }
  keeps_a_sheltered_spore = if before > 0 and mud.has_crumb { after > 0 }
  comes_from_a_neighbor = if before == 0 and after > 0 {
    any other in 0..patch_count { are_neighbors(patch, other) and culture[other] > 0 }
  }

  grows_only_if_supported
    and grows_only_into_room
    and grows_if_it_can
    and shrinks_only_if_cramped
    and spreads_if_it_can
    and starves_if_unsupported
    and keeps_a_sheltered_spore
    and comes_from_a_neighbor
}

spec fn taken_by_rival(species: Species, life: Life, patch: Patch) -> Int {
  match species {
    :purple => life[Int(Species.green)][patch]
    :green => life[Int(Species.purple)][patch]
    else => 0
  }
}

// The chance that a species reaches an empty patch in an hour, out of luck.certain.
spec fn spreading_odds(culture: Culture, patch: Patch) -> Int {
  (column, row) = (patch.column(), patch.row())
  beside = size_or_zero(culture, column - 1, row) + size_or_zero(culture, column + 1, row)
  above_and_below = size_or_zero(culture, column, row - 1) + size_or_zero(culture, column, row + 1)
  5 * (beside + above_and_below)
}

spec fn size_or_zero(culture: Culture, column: Int, row: Int) -> Int {
  if 0 <= column < columns and 0 <= row < rows { culture[row * columns + column] } else { 0 }
}

// However small a colony is, it has a chance to spread across each of its edges.
pub proof fn any_neighbor_may_spread(culture: Culture, patch: Patch, other: Patch) {
  require are_neighbors(patch, other) and culture[other] > 0

  claim spreading_odds(culture, patch) > 0
}

fn next_size(species: Species, life: Life, mud: Mud, light: Light, patch: Patch, luck: Luck) -> u8 {
  claim follows_rules(species, life, mud, light, patch, luck, result)

  culture = life[Int(species)]
  size = culture[patch]
  if size == 0 and luck >= crowd_around(culture, patch) * 5 { return 0 }

  room = room_for(species, life, mud, light, patch)
  if size == 0 { return min(room, 4) }
  if size < room {
    return u8(min(Int(size) + 1 + luck.share(min(size, room - size), 260), room))
  }

  if size == room { return size }

  survivors = if mud.has_crumb { max(room, 1) } else { room }
  u8(max(Int(size) - 1 - luck.share(size - room, 90), survivors))
}

// The size that a colony here is heading for.
pub fn room_for(species: Species, life: Life, mud: Mud, light: Light, patch: Patch) -> u8 {
  u8(max(Int(species.comfort(mud, light)) - rival_size(species, life, patch), 0))
}

fn rival_size(species: Species, life: Life, patch: Patch) -> u8 {
  rival = species.rival() else return 0
  life[Int(rival)][patch]
}

// The total size of the colonies next door.
fn crowd_around(culture: Culture, patch: Patch) -> Int {
  claim result * 5 == spreading_odds(culture, patch)
  claim if result > 0 {
    any other in 0..patch_count { are_neighbors(patch, other) and culture[other] > 0 }
  }

  var crowd = 0
  if patch.column() > 0 { crowd += culture[patch - 1] }
  if patch.column() < columns - 1 { crowd += culture[patch + 1] }
  if patch.row() > 0 { crowd += culture[patch - columns] }
  if patch.row() < rows - 1 { crowd += culture[patch + columns] }
  crowd
}
