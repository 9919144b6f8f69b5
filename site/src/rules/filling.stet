// What goes into a new jar: pond mud, with paper stirred through it and egg at the bottom.
import ./grid { Patch, patch_count }
import ./growth { Life }
import ./luck
import ./mud { Mud, Sediment, usual_iron }
import ./noise
import ./recipe { Recipe, usual_recipe }
import ./species { species_count }
import ./terrain { Terrain }

// About one patch in this many has a crumb of the old pond bed.
const patches_per_crumb = 24

pub fn fresh_sediment(seed: u32, terrain: Terrain, recipe: Recipe) -> Sediment {
  List.filled_by(patch_count, patch => {
    has_crumb = luck.roll(seed, patch) % patches_per_crumb == 0
    if terrain[patch].is_water {
      Mud { oxygen: 900, has_crumb }
    } else {
      fresh_mud(seed, recipe, patch, has_crumb)
    }
  })
}

// The mud is stale already, and more so further down, so the first colonies needn't wait.
fn fresh_mud(seed: u32, recipe: Recipe, patch: Patch, has_crumb: Bool) -> Mud {
  (x, row) = (F64(patch.column()), patch.row())
  paper_percent = 30 + (140.0 * noise.hills(seed, x / 8.0, F64(row) / 9.0)).to_int_clamped(0, 140)
  has_egg = F64(row) > 72.0 + 8.0 * noise.hills(seed, x / 9.0, -5.0)
  egg_helpings = if has_egg { Int(recipe.egg.helpings) } else { 0 }
  Mud {
    oxygen: max(1200 - row * 40, 0),
    food: 100,
    iron: usual_iron,
    sulfide: max(row - 22, 0) * 15 + 900 * egg_helpings,
    sulfate: max(row - 10, 0) * 5,
    egg: 1000 * egg_helpings,
    paper: (if row > 55 { 45 } else { 15 }) * paper_percent * Int(recipe.paper.helpings),
    has_crumb,
  }
}

pub proof fn only_plenty_adds_sulfur(seed: u32, terrain: Terrain, recipe: Recipe) {
  require recipe.egg != :plenty

  claim fresh_sediment(seed, terrain, recipe).sum(Mud.sulfur)
    <= fresh_sediment(seed, terrain, usual_recipe).sum(Mud.sulfur)
}

// Each crumb brings one spore of every species.
pub fn spores(sediment: Sediment) -> Life {
  List.filled(species_count, sediment.map(mud => if mud.has_crumb { u8(1) } else { 0 }))
}
