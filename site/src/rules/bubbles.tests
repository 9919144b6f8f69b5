import ./terrain

fn life_of(size: u8) -> Life { List.filled(species_count, List.filled(patch_count, size)) }

test "a bubble rises and bursts, and stirs the mud but not the water" (seed: u32) {
  check_rising([Bubble { column: 0, depth: 80 * steps_per_row, seed }])
}

test "a bubble that slips from the water into a bank takes no water with it" {
  check_rising([Bubble { column: 0, depth: 80 * steps_per_row, seed: 4242123803 }])
}

test "a crowd of bubbles from one patch all burst, and keep each colony with its mud" (seed: u32) {
  check_rising(List.filled_by(max_bubbles, i => Bubble {
    column: 53,
    depth: 89 * steps_per_row,
    seed: luck.mix(seed, i),
  }))
}

fn check_rising(take rising: List<Bubble>) {
  ground = terrain.from_seed(1)
  var sediment: Sediment = List.filled_by(patch_count, patch => Mud { egg: patch })
  var life: Life = life_of(0)
  for patch in 0..patch_count { life[0][patch] = u8.wrap(patch) }
  for hour in 0..400 {
    rise(edit rising, edit sediment, edit life, ground, u32(hour))
  }

  expect rising.is_empty()
  var stirred = 0
  for patch, here in sediment {
    expect life[0][patch] == u8.wrap(here.egg)
    if here.egg != patch {
      stirred += 1
      expect not ground[patch].is_water
    }
  }

  expect stirred > 20
}

fn formed_in_a_week(paper: Size, population: u8) -> Int {
  var formed = List<Bubble>()
  sediment = List.filled(patch_count, Mud { paper })
  for hour in 0..168 { form(edit formed, sediment, life_of(population), u32(hour)) }
  formed.size
}

test "bubbles need both paper and black microbes" {
  expect formed_in_a_week(0, 255) == 0
  expect formed_in_a_week(100_000, 0) == 0
  expect 3 < formed_in_a_week(3000, 255) < 25
  expect formed_in_a_week(100_000, 255) == max_bubbles
}
