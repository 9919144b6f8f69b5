// How dissolved things move through the jar.
import ./grid { Patch, columns, patch_count, rows }
import ./luck { Luck }
import ./mud { Mud, Sediment, have_same_crumbs }
import ./terrain { Porosity, Terrain }

// How much oxygen the air keeps in the top row of water.
const oxygen_in_air = 1000

// How far a neighbor is below a patch.
type Drop = Int where 0 <= it <= 1

// The share that crosses an edge in an hour, before any sinking.
type Pace = Int where 250 <= it <= 2000

// How much more readily something moves down than up.
type Sinking = Int where -200 <= it <= 200

// An hour of seeping.
pub fn seep(edit sediment: Sediment, terrain: Terrain, seed: u32) {
  claim sediment.sum(Mud.sulfur) == (old sediment).sum(Mud.sulfur)
  claim have_same_crumbs(sediment, old sediment)

  for patch in 0..patch_count {
    if patch < columns { sediment[patch].oxygen = oxygen_in_air }
    luck = luck.roll(seed, patch)
    if Patch(patch).column() < columns - 1 {
      porosity = min(terrain[patch].porosity, terrain[patch + 1].porosity)
      sediment.edit_two(
        patch,
        patch + 1,
        (edit left, edit right) => exchange(edit left, edit right, porosity, 0, luck),
      )
    }

    if Patch(patch).row() < rows - 1 {
      porosity = min(terrain[patch].porosity, terrain[patch + columns].porosity)
      sediment.edit_two(
        patch,
        patch + columns,
        (edit upper, edit lower) => exchange(edit upper, edit lower, porosity, 1, luck),
      )
    }
  }
}

// Two neighbors trade what's dissolved in them. Oxygen and sulfate sink, and sulfide rises.
fn exchange(edit a: Mud, edit b: Mud, porosity: Porosity, drop: Drop, luck: Luck) {
  claim a.sulfur() + b.sulfur() == old a.sulfur() + old b.sulfur()

  trade(edit a.oxygen, edit b.oxygen, porosity, drop * 40, luck)
  trade(edit a.sulfide, edit b.sulfide, porosity, drop * -6, luck)
  trade(edit a.sulfate, edit b.sulfate, porosity, drop * 110, luck)
  trade(edit a.food, edit b.food, porosity / 2, drop * 10, luck)
  trade(edit a.iron, edit b.iron, porosity / 2, 0, luck)
}

fn trade(edit a: Size, edit b: Size, rate: Pace, sinking: Sinking, luck: Luck) {
  flow = luck.share(a, rate + sinking) - luck.share(b, rate - sinking)
  a -= flow
  b += flow
}
