// The lamps, the foil, and the light that gets past it to each patch.
import ./grid { Patch, patch_count, rows }

pub data Light { red: u8 = 0, amber: u8 = 0, blue: u8 = 0 }

pub const darkness = Light {}

pub table Lamp | label: Str | light: Light {
  daylight     | "Daylight" | Light { red: 255, amber: 190, blue: 220 }
  amber        | "Amber"    | Light { amber: 255 }
  red          | "Red"      | Light { red: 255 }
  blue         | "Blue"     | Light { blue: 255 }
  off          | "Off"      | Light {}
}

// The lamps stand one above another, and each lights its own tier of the jar.
pub const tier_count = 5
pub const tier_rows = rows / tier_count

pub type Tier = Int where 0 <= it < tier_count
pub type Lamps = List<Lamp> where it.size == tier_count

// Whether the glass in front of each patch is covered.
pub type Foil = List<Bool> where it.size == patch_count

pub fn bare_glass() -> Foil { List.filled(patch_count, false) }

pub data Lighting {
  lamps: Lamps = List.filled(tier_count, Lamp.daylight),
  foil: Foil = bare_glass(),
}

pub fn Lighting.at(self, patch: Patch) -> Light {
  claim if @foil[patch] { result.red == 0 and result.amber == 0 and result.blue == 0 }
  claim if not @foil[patch] { result == @lamps[patch.row() / 18].light }

  if @foil[patch] { darkness } else { @lamps[patch.row() / tier_rows].light }
}

test "each lamp lights its own tier, except behind foil" {
  var lighting = Lighting { lamps: [:blue, :red, :off, :amber, :daylight] }
  lighting.foil[grid.patch_at(1, 17)] = true
  expect lighting.at(grid.patch_at(0, 17)) == Light { blue: 255 }
  expect lighting.at(grid.patch_at(1, 17)) == darkness
  expect lighting.at(grid.patch_at(1, 18)) == Light { red: 255 }
  expect lighting.at(grid.patch_at(1, 36)) == darkness
  expect lighting.at(grid.patch_at(53, 71)) == Light { amber: 255 }
}
