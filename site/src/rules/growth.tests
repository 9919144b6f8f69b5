import ./grid { patch_at }

// Both purple and green can live in this, and green is the more comfortable in daylight.
const stale = Mud { sulfide: 600 }

fn colonies(planted: [(Species, Patch, u8)]) -> Life {
  var life: Life = List.filled(species_count, List.filled(patch_count, u8(0)))
  for (kind, patch, size) in planted { life[Int(kind)][patch] = size }
  life
}

fn after_hours(
  hours: Int,
  take life: Life,
  mud: Mud = stale,
  lighting: Lighting = Lighting {},
) -> Life {
  sediment = List.filled(patch_count, mud)
  for hour in 0..hours {
    life = Species.all.map(kind => grown(kind, life, sediment, lighting, u32(hour)))
  }

  life
}

fn size_at(life: Life, kind: Species, patch: Patch) -> u8 { life[Int(kind)][patch] }

test "a spore fills its patch, and spreads in all four directions" {
  life = after_hours(200, colonies([(:purple, patch_at(20, 20), 1)]))
  expect size_at(life, :purple, patch_at(20, 20)) == 190
  for (column, row) in [(18, 20), (22, 20), (20, 18), (20, 22)] {
    expect size_at(life, :purple, patch_at(column, row)) > 0
  }

  expect size_at(life, :purple, patch_at(50, 80)) == 0
}

test "a bare patch is reached as often as its neighbors' sizes say" {
  (size, expected) = each((u8(10), 58), (u8(100), 581), (u8(200), 1162), (u8(255), 1482))

  // In stripes, 2,340 bare patches have a colony on each side, and 90 have one.
  var life: Life = colonies([])
  for patch in 0..patch_count by 2 { life[Int(Species.purple)][patch] = size }
  later = after_hours(1, life)
  reached = later[Int(Species.purple)].count(after => after > 0) - patch_count / 2
  expect F64(reached - expected).abs() < 3.0 * F64(expected).sqrt()
}

test "perfect mud stays bare if no colony is there to spread" {
  expect after_hours(30, colonies([])) == colonies([])
}

test "a colony doesn't spread round the edge of the jar" {
  life = after_hours(40, colonies([(:purple, patch_at(53, 20), 190)]))
  expect size_at(life, :purple, patch_at(52, 20)) > 0
  expect size_at(life, :purple, patch_at(0, 21)) == 0
}

test "behind foil a colony dies out, unless a crumb shelters a spore" {
  wrapped = Lighting { foil: List.filled(patch_count, true) }
  life = colonies([(:purple, 99, 190)])
  expect size_at(after_hours(120, life, lighting: wrapped), :purple, 99) == 0
  sheltered = Mud { ..stale, has_crumb: true }
  expect size_at(after_hours(120, life, mud: sheltered, lighting: wrapped), :purple, 99) == 1
}

test "of two rivals, the more comfortable takes the patch" {
  life = after_hours(200, colonies([(:purple, 99, 100), (:green, 99, 100)]))
  expect size_at(life, :green, 99) == 255 and size_at(life, :purple, 99) == 0
}
