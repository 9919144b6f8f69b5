// Enlarges a photo's patches into pixels that look like mud pressed against glass.
import ../rules/grid { Patch, columns, nearest_patch, rows }
import ../rules/noise { hills, speckle }
import ../rules/terrain { Terrain }
import ./photo { Colors }

pub const patch_pixels = 8
pub const width = columns * patch_pixels
pub const height = rows * patch_pixels
const pixel_count = width * height

// A shade of this much leaves a color as it is.
const full_shade = 128

// For each pixel, the patch that it shows and how brightly. They're worked out once for each jar.
pub type Grain { sources: List<u16>, shades: List<u8> }

pub fn Grain.new(seed: u32, terrain: Terrain) -> Grain {
  var grain = Grain {
    sources: List.filled(pixel_count, u16(0)),
    shades: List.filled(pixel_count, u8(0)),
  }

  for y in 0..height {
    for x in 0..width {
      source = wandered(seed, x, y)
      shade = if terrain[source].is_water { water_shade(seed, x, y) } else { mud_shade(seed, x, y) }
      grain.sources[y * width + x] = u16(source)
      grain.shades[y * width + x] = u8((shade * F64(full_shade)).to_int_clamped(0, 255))
    }
  }

  grain
}

// A pixel shows a patch near its own, which turns the patches' square edges into a stipple.
fn wandered(seed: u32, x: Int, y: Int) -> Patch {
  (u, v) = (F64(x) / 7.0, F64(y) / 7.0)
  right = 9.0 * (hills(seed +% 1, u, v) - 0.5) + 7.0 * (speckle(seed +% 2, x, y) - 0.5)
  down = 9.0 * (hills(seed +% 3, u, v) - 0.5) + 7.0 * (speckle(seed +% 4, x, y) - 0.5)
  patch_under(F64(x) + right, F64(y) + down)
}

// The patch at a place on the jar's face, or the closest one.
pub fn patch_under(x: F64, y: F64) -> Patch {
  nearest_patch(
    x.to_int_clamped(0, width) / patch_pixels,
    y.to_int_clamped(0, height) / patch_pixels,
  )
}

fn water_shade(seed: u32, x: Int, y: Int) -> F64 {
  0.98 + 0.2 * hills(seed +% 5, F64(x + y / 3) / 26.0, F64(y) / 150.0)
}

// Mud has thin wavy layers, clumps and grit.
fn mud_shade(seed: u32, x: Int, y: Int) -> F64 {
  wave = 26.0 * hills(seed +% 6, F64(x) / 90.0, F64(y) / 70.0)
  layers = hills(seed +% 7, F64(x) / 70.0, (F64(y) + wave) / 4.5)
  clumps = hills(seed +% 8, F64(x) / 4.0, F64(y) / 3.0)
  grit = speckle(seed +% 9, x / 2, y / 2)
  if grit > 0.994 { return 1.5 }
  if grit < 0.008 { return 0.6 }
  0.74 + 0.24 * layers + 0.16 * clumps + 0.08 * grit
}

// Writes red, green, blue and alpha for each pixel.
pub fn Grain.develop(self, colors: Colors, edit pixels: [u8]) {
  for i, source in @sources {
    (from, shade) = (Int(source) * 3, Int(@shades[i]))
    pixels[i * 4] = u8(min(Int(colors[from]) * shade / full_shade, 255))
    pixels[i * 4 + 1] = u8(min(Int(colors[from + 1]) * shade / full_shade, 255))
    pixels[i * 4 + 2] = u8(min(Int(colors[from + 2]) * shade / full_shade, 255))
    pixels[i * 4 + 3] = 255
  }
}
