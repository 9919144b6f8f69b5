// The lie of the land in one jar, which never changes.
import ./grid { Patch, patch_count }
import ./noise

// The share of what's dissolved that crosses a patch's edge in an hour, out of luck.certain.
pub type Porosity = Int where 500 <= it <= 2000

pub data Ground { is_water: Bool, porosity: Porosity }

pub type Terrain = List<Ground> where it.size == patch_count

// About ten rows of water lie over mud that's loose in some places and packed in others.
pub fn from_seed(seed: u32) -> Terrain {
  List.filled_by(patch_count, patch => ground_at(seed, patch))
}

fn ground_at(seed: u32, patch: Patch) -> Ground {
  (x, y) = (F64(patch.column()), F64(patch.row()))
  if y < 8.0 + 5.0 * noise.hills(seed, x / 11.0, 0.0) {
    return Ground { is_water: true, porosity: 2000 }
  }

  looseness = noise.hills(seed, x / 9.0, y / 6.0)
  Ground {
    is_water: false,
    porosity: (500.0 + 2000.0 * looseness * looseness).to_int_clamped(500, 2000),
  }
}

test "water lies on top of the mud" (seed: u32) {
  for patch, ground in from_seed(seed) {
    if Patch(patch).row() < 8 { expect ground.is_water }
    if Patch(patch).row() > 12 { expect not ground.is_water }
  }
}
