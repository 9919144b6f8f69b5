// How colonies grow, shrink and spread.
import ./grid { Patch, are_neighbors, columns, patch_count, rows }
import ./light { Light, Lighting }
import ./luck { Luck }
import ./mud { Mud, Sediment }
import ./species { Species, is_supported, species_count }

// The size of one species' colony in each patch, which is 0 where it has none.
pub type Culture = List<u8> where it.size == patch_count

// A culture for each species.
pub type Life = List<Culture> where it.size == species_count

// One species' culture an hour later. Every patch goes by its neighbors as they were, so nothing
// spreads further than next door.
pub fn grown(
  species: Species,
  life: Life,
  sediment: Sediment,
  lighting: Lighting,
  seed: u32,
) -> Culture {
  claim every patch in 0..patch_count {
    follows_rules(species, life, sediment[patch], lighting.at(patch), patch, result[patch])
  }

  List.filled_by(patch_count, patch => {
    next_size(species, life, sediment[patch], lighting.at(patch), patch, luck.roll(seed, patch))
  })
}

// Whether a colony may have the size `after` in an hour's time.
pub spec fn follows_rules(
  species: Species,
  life: Life,
  mud: Mud,
  light: Light,
  patch: Patch,
  after: u8,
) -> Bool {
  culture = life[Int(species)]
  before = culture[patch]
  is_supported_here = is_supported(species, mud, light)
  has_room = Int(before) + rival_size(species, life, patch) < species.comfort(mud, light)

  grows_only_if_supported = if after > before { is_supported_here }
  grows_if_it_can = if before > 0 and has_room { after > before }
  starves_if_unsupported = if before > 1 and not is_supported_here { after < before }
  keeps_a_sheltered_spore = if before > 0 and mud.has_crumb { after > 0 }
  comes_from_a_neighbor = if before == 0 and after > 0 {
    any other in 0..patch_count { are_neighbors(patch, other) and culture[other] > 0 }
  }

  grows_only_if_supported
    and grows_if_it_can
    and starves_if_unsupported
    and keeps_a_sheltered_spore
    and comes_from_a_neighbor
}

fn next_size(species: Species, life: Life, mud: Mud, light: Light, patch: Patch, luck: Luck) -> u8 {
  claim follows_rules(species, life, mud, light, patch, result)

  culture = life[Int(species)]
  size = culture[patch]
  if size == 0 and luck >= crowd_around(culture, patch) * 5 { return 0 }

  room = room_for(species, life, mud, light, patch)
  if size == 0 { return min(room, 4) }
  if size < room {
    return u8(min(Int(size) + 1 + luck.share(min(size, room - size), 260), room))
  }

  if size == room { return size }

  survivors = if mud.has_crumb { max(room, 1) } else { room }
  u8(max(Int(size) - 1 - luck.share(size - room, 90), survivors))
}

// The size that a colony here is heading for.
pub fn room_for(species: Species, life: Life, mud: Mud, light: Light, patch: Patch) -> u8 {
  u8(max(Int(species.comfort(mud, light)) - rival_size(species, life, patch), 0))
}

fn rival_size(species: Species, life: Life, patch: Patch) -> u8 {
  rival = species.rival() else return 0
  life[Int(rival)][patch]
}

// The total size of the colonies next door.
fn crowd_around(culture: Culture, patch: Patch) -> Int {
  claim if result > 0 {
    any other in 0..patch_count { are_neighbors(patch, other) and culture[other] > 0 }
  }

  var crowd = 0
  if patch.column() > 0 { crowd += culture[patch - 1] }
  if patch.column() < columns - 1 { crowd += culture[patch + 1] }
  if patch.row() > 0 { crowd += culture[patch - columns] }
  if patch.row() < rows - 1 { crowd += culture[patch + columns] }
  crowd
}
