// Enlarges a photo's patches into pixels that look like mud pressed against glass.
import ../rules/grid { Patch, columns, nearest_patch, rows }
import ../rules/light { Foil }
import ../rules/noise { hills, speckle }
import ../rules/terrain { Terrain }
import ./photo { Colors }

pub const patch_pixels = 8
pub const width = columns * patch_pixels
pub const height = rows * patch_pixels

// A shade of this much leaves a color as it is.
const full_shade = 128

// For each pixel, the patch whose mud it shows and how brightly, and the same for the foil. They're
// worked out once for each jar.
pub type Grain {
  sources: List<u16> = [],
  shades: List<u8> = [],
  foil_sources: List<u16> = [],
  foil_shades: List<u8> = [],
}

pub fn Grain.new(seed: u32, terrain: Terrain) -> Grain {
  var grain = Grain {}
  for y in 0..height {
    for x in 0..width {
      // A pixel shows a patch near its own, so that foil looks torn and colonies look stippled.
      u = F64(x) + 9.0 * (hills(seed +% 1, F64(x) / 9.0, F64(y) / 9.0) - 0.5)
      v = F64(y) + 9.0 * (hills(seed +% 2, F64(x) / 9.0, F64(y) / 9.0) - 0.5)
      source = patch_under(
        u + 7.0 * speckle(seed +% 3, x, y) - 3.5,
        v + 7.0 * speckle(seed +% 4, x, y) - 3.5,
      )
      shade = if terrain[source].is_water { water_shade(seed, x, y) } else { mud_shade(seed, x, y) }
      grain.sources.push(u16(source))
      grain.shades.push(u8((shade * F64(full_shade)).to_int_clamped(0, 255)))
      grain.foil_sources.push(u16(patch_under(u, v)))
      grain.foil_shades.push(crinkle(seed, x, y))
    }
  }

  grain
}

// The patch at a place on the jar's face, or the closest one.
fn patch_under(x: F64, y: F64) -> Patch {
  nearest_patch(
    x.to_int_clamped(0, width) / patch_pixels,
    y.to_int_clamped(0, height) / patch_pixels,
  )
}

fn water_shade(seed: u32, x: Int, y: Int) -> F64 {
  0.98 + 0.2 * hills(seed +% 5, F64(x + y / 3) / 26.0, F64(y) / 150.0)
}

// Mud has thin wavy layers, clumps and grit.
fn mud_shade(seed: u32, x: Int, y: Int) -> F64 {
  wave = 26.0 * hills(seed +% 6, F64(x) / 90.0, F64(y) / 70.0)
  layers = hills(seed +% 7, F64(x) / 70.0, (F64(y) + wave) / 4.5)
  clumps = hills(seed +% 8, F64(x) / 4.0, F64(y) / 3.0)
  grit = speckle(seed +% 9, x / 2, y / 2)
  if grit > 0.994 { return 1.5 }
  if grit < 0.008 { return 0.6 }
  0.74 + 0.24 * layers + 0.16 * clumps + 0.08 * grit
}

// Three slanted grids of creases cut the foil into facets.
fn crinkle(seed: u32, x: Int, y: Int) -> u8 {
  first = speckle(seed +% 10, (3 * x + y) / 97, (3 * y - x + 500) / 131)
  second = speckle(seed +% 11, (x + y) / 37, (y - x + 500) / 29)
  third = speckle(seed +% 12, (x + 4 * y) / 173, (5 * x - y + 800) / 113)
  u8((140.0 + 32.0 * (first + second + third)).to_int_clamped(0, 255))
}

// Writes red, green, blue and alpha for each pixel.
pub fn Grain.develop(self, colors: Colors, edit pixels: [u8]) {
  for i, source in @sources {
    (from, shade) = (Int(source) * 3, Int(@shades[i]))
    pixels[i * 4] = u8(min(Int(colors[from]) * shade / full_shade, 255))
    pixels[i * 4 + 1] = u8(min(Int(colors[from + 1]) * shade / full_shade, 255))
    pixels[i * 4 + 2] = u8(min(Int(colors[from + 2]) * shade / full_shade, 255))
    pixels[i * 4 + 3] = 255
  }
}

// Writes the pixels of the foil, which are clear where there's none.
pub fn Grain.develop_foil(self, foil: Foil, edit pixels: [u8]) {
  for i, source in @foil_sources {
    shade = @foil_shades[i]
    (pixels[i * 4], pixels[i * 4 + 1], pixels[i * 4 + 2]) = (shade, shade, shade + 6)
    pixels[i * 4 + 3] = if foil[source] { 255 } else { 0 }
  }
}
