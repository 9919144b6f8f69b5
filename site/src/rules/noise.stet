// Smooth randomness, which gives the mud its hills and hollows.
import ./luck

// A number from 0 to 1 for each corner of an endless grid.
pub fn speckle(seed: u32, x: Int, y: Int) -> F64 {
  F64(luck.roll(luck.mix(seed, x), y)) / F64(luck.certain)
}

// A number from 0 to 1 that changes gently, with about one hill for each unit of distance.
pub fn hills(seed: u32, x: F64, y: F64) -> F64 {
  left = x.floor().to_int_clamped(-1_000_000, 1_000_000)
  top = y.floor().to_int_clamped(-1_000_000, 1_000_000)
  across = ease(x - x.floor())
  upper = between(speckle(seed, left, top), speckle(seed, left + 1, top), across)
  lower = between(speckle(seed, left, top + 1), speckle(seed, left + 1, top + 1), across)
  between(upper, lower, ease(y - y.floor()))
}

pub fn between(from: F64, to: F64, part: F64) -> F64 { from + (to - from) * part }

fn ease(part: F64) -> F64 { part * part * (3.0 - 2.0 * part) }

test "hills stay between 0 and 1, and have no cliffs" (seed: u32, x: i8, y: i8) {
  here = hills(seed, F64(x) / 10.0, F64(y) / 10.0)
  expect 0.0 <= here <= 1.0
  expect (hills(seed, F64(x) / 10.0 + 0.1, F64(y) / 10.0) - here).abs() < 0.16
}
