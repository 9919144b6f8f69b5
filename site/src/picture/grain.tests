import ../rules/grid { patch_count }
import ../rules/terrain

test "every pixel shows its own patch or one that touches it" {
  for i, source in Grain(7, terrain.from_seed(7)).sources {
    expect (Patch(source).column() - i % width / patch_pixels).abs() <= 1
    expect (Patch(source).row() - i / width / patch_pixels).abs() <= 1
  }
}

test "developing shades a color without changing its hue" {
  var pixels = List.filled(width * height * 4, u8(0))
  red = List.filled_by(patch_count * 3, i => if i % 3 == 0 { u8(100) } else { 0 })
  Grain(7, terrain.from_seed(7)).develop(red, edit pixels)
  for pixel in pixels.chunks(4) { expect pixel is [55..=150, 0, 0, 255] }
}
