import ./grid { patch_at }
import ./terrain { Ground }

fn seeped(take sediment: Sediment, hours: Int) -> Sediment {
  even_ground = List.filled(patch_count, Ground { is_water: false, porosity: 1000 })
  for hour in 0..hours { seep(edit sediment, even_ground, u32(hour)) }
  sediment
}

fn spill_at(patch: Patch, spill: Mud) -> Sediment {
  List.filled_by(patch_count, i => if i == patch { spill } else { Mud {} })
}

// The row at a substance's center of weight.
fn mean_row(sediment: Sediment, amount: fn(Mud) -> Int) -> F64 {
  var moment = 0
  for patch, mud in sediment { moment += Patch(patch).row() * amount(mud) }
  F64(moment) / F64(sediment.sum(amount))
}

test "sulfide seeps up, sulfate sinks back, and iron does neither" {
  spill = Mud { sulfide: 10_000_000, sulfate: 10_000_000, iron: 10_000_000 }
  sediment = seeped(spill_at(patch_at(27, 45), spill), 100)
  expect mean_row(sediment, mud => mud.sulfide) < 44.8
  expect mean_row(sediment, mud => mud.sulfate) > 50.0
  expect 44.9 < mean_row(sediment, mud => mud.iron) < 45.1
}

test "oxygen seeps down from the air" {
  sediment = seeped(spill_at(0, Mud {}), 100)
  [top, middle, bottom] =
    [2, 12, 80].map(row => sediment[patch_at(27, row)].oxygen) else panic("three rows")
  expect top > middle > bottom and bottom == 0
}

test "nothing seeps through the side of the jar, and solids stay where they are" {
  spill = Mud { sulfide: 1000, egg: 7, paper: 9 }
  sediment = seeped(spill_at(patch_at(53, 40), spill), 1)
  expect sediment[patch_at(52, 40)].sulfide > 0
  expect sediment[patch_at(0, 41)].sulfide == 0
  expect sediment[patch_at(53, 40)].egg == 7 and sediment[patch_at(53, 40)].paper == 9
}
