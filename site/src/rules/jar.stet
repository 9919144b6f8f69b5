// A whole jar. Other files can read it, but can only change it through these methods.
import bytes { Bytes }
import ./bubbles { Bubble, Swap, could_make, is_in_reach, origin }
import ./filling
import ./grid { Patch, patch_count }
import ./growth { Life, crumbs_have_spores, follows_rules }
import ./light { Foil, Lamp, Lighting, Tier, tier_count }
import ./luck { Luck }
import ./mud { Mud, Sediment, crumb_count, have_same_crumbs }
import ./recipe { Recipe, usual_recipe }
import ./seepage
import ./snack { Snack, piece_count, piece_offsets }
import ./species { Species, species_count }
import ./terrain { Terrain }

pub const hours_per_day = 24

pub type Jar {
  pub readonly seed: u32,
  pub readonly hour: Size,
  pub readonly terrain: Terrain,
  pub readonly sediment: Sediment,
  pub readonly life: Life,
  pub readonly lighting: Lighting,
  pub readonly bubbles: List<Bubble>,
}
  // Sulfur changes form, but only a snack changes its total.
  claim every method except [bury] { @sulfur() == (old self).sulfur() }
  // The keeper can't plant or remove a colony. Only time changes them.
  claim every method except [pass_hour, grow] { @life == (old self).life }
  // Nothing is lost for good. Every crumb has a spore of each species, and no crumb ever goes.
  claim crumbs_have_spores(@sediment, @life)
  claim every method { crumb_count(@sediment) == crumb_count((old self).sediment) }
  // Nothing turns water into mud, or one jar into another.
  claim every method { @terrain == (old self).terrain and @seed == (old self).seed }

pub Jar is Bytes

pub fn Jar.new(seed: u32, recipe: Recipe = usual_recipe) -> Jar {
  ground = terrain.from_seed(seed)
  sediment = filling.fresh_sediment(luck.mix(seed, -1), ground, recipe)
  life = filling.spores(sediment)
  Jar { seed, hour: 0, terrain: ground, sediment, life, lighting: Lighting {}, bubbles: [] }
}

pub spec fn Jar.sulfur(self) -> Int { @sediment.sum(Mud.sulfur) }

// The harm that crumbs are there to prevent.
pub proof fn no_species_dies_out(jar: Jar, kind: Species) {
  require crumb_count(jar.sediment) > 0

  claim not jar.is_extinct(kind)
}

pub fn Jar.day(self) -> Size { @hour / hours_per_day }

pub fn Jar.colony(self, species: Species, patch: Patch) -> u8 { @life[Int(species)][patch] }

// What the keeper can do.

pub fn Jar.set_lamp(edit self, tier: Tier, lamp: Lamp) {
  claim every other in 0..tier_count {
    @lighting.lamps[other] == if other == tier { lamp } else { old @lighting.lamps[other] }
  }

  claim @lighting.foil == old @lighting.foil
  claim identical(self, Jar { ..old self, lighting: @lighting })

  @lighting.lamps[tier] = lamp
}

pub fn Jar.set_foil(edit self, take foil: Foil) {
  claim @lighting.foil == old foil and @lighting.lamps == old @lighting.lamps
  claim identical(self, Jar { ..old self, lighting: @lighting })

  @lighting.foil = foil
}

// Returns false if the patch is water, where there's nothing to bury a snack in.
pub fn Jar.bury(edit self, snack: Snack, patch: Patch) -> Bool {
  claim result == not old @terrain[patch].is_water
  claim if not result { identical(self, old self) }
  claim identical(self, Jar { ..old self, sediment: @sediment })
  claim @sulfur() == old @sulfur() + (if result { snack.sulfur } else { 0 })
  claim if snack != :egg { @sulfur() == old @sulfur() }

  // The whole snack goes in, and some of it just where it was put.
  claim if result {
    @sediment.sum(mud => snack.amount_in(mud))
        == (old @sediment).sum(mud => snack.amount_in(mud)) + snack.amount()
      and snack.amount_in(@sediment[patch]) > snack.amount_in(old @sediment[patch])
  }

  // It adds nothing else, takes nothing away, and lands within two patches of there.
  claim every other in 0..patch_count {
    snack.is_all_that_was_added(old @sediment[other], @sediment[other])
      and (is_within_two(patch, other) or @sediment[other] == old @sediment[other])
  }

  if @terrain[patch].is_water { return false }
  for buried, (right, down) in piece_offsets {
    invariant @sulfur() == old @sulfur() + buried * (snack.sulfur / piece_count)
    invariant @sediment.sum(mud => snack.amount_in(mud))
      == (old @sediment).sum(mud => snack.amount_in(mud)) + buried * (snack.amount() / piece_count)
    invariant snack.amount_in(@sediment[patch])
      >= snack.amount_in(old @sediment[patch]) + Int(buried > piece_count / 2)

    // Pieces that would land outside the glass pile up against it.
    landing = grid.nearest_patch(patch.column() + right, patch.row() + down)

    // The middle piece lands on the patch itself.
    prove if buried == piece_count / 2 { landing == patch }

    snack.add_piece(edit @sediment[landing])
  }

  true
}

spec fn is_within_two(a: Patch, b: Patch) -> Bool {
  (a.column() - b.column()).abs() <= 2 and (a.row() - b.row()).abs() <= 2
}

// Uses the tweezers, and returns the snacks that came out.
pub fn Jar.take_out(edit self, patch: Patch) -> List<Snack> {
  claim identical(self, Jar { ..old self, sediment: @sediment })
  claim result.is_empty() == identical(self, old self)

  // All the paper, nail and tablet in reach goes. Nothing else does, there or anywhere.
  claim every other in 0..patch_count {
    @sediment[other]
      == if is_under_snack(patch, other) {
        Mud { ..old @sediment[other], paper: 0, nail: 0, tablet: 0 }
      } else {
        old @sediment[other]
      }
  }

  // It names just the snacks that the jar now has less of, in the order of their table.
  claim result == Snack.all.filter(snack => has_less(snack, old @sediment, @sediment))

  var taken = List<Snack>()
  for done, snack in Snack.all {
    invariant taken == Snack.all[..done].filter(kind => has_less(kind, old @sediment, @sediment))
    invariant every other in 0..patch_count {
      every kind: Snack {
        kind.amount_in(@sediment[other])
          == if Int(kind) < done and is_under_snack(patch, other) {
            kind.amount_in(kind.taken_from(old @sediment[other]))
          } else {
            kind.amount_in(old @sediment[other])
          }
      }
    }

    if take_around(edit @sediment, snack, patch) { taken.push(snack) }
  }

  taken
}

fn take_around(edit sediment: Sediment, snack: Snack, patch: Patch) -> Bool {
  claim every other in 0..patch_count {
    sediment[other]
      == if is_under_snack(patch, other) {
        snack.taken_from(old sediment[other])
      } else {
        old sediment[other]
      }
  }

  claim result == has_less(snack, old sediment, sediment)

  var is_found = false
  for done, (right, down) in piece_offsets {
    invariant every other in 0..patch_count {
      (sediment[other] == snack.taken_from(old sediment[other]) and is_under_snack(patch, other))
        or (sediment[other] == old sediment[other]
          and not piece_offsets[..done].has(
            (Patch(other).column() - patch.column(), Patch(other).row() - patch.row())
          ))
    }

    landing = grid.nearest_patch(patch.column() + right, patch.row() + down)
    if snack.take_from(edit sediment[landing]) { is_found = true }
  }

  is_found
}

// Whether a snack at `middle` covers the other patch. That's five by five, without the corners.
spec fn is_under_snack(middle: Patch, other: Patch) -> Bool {
  is_within_two(middle, other)
    and (middle.column() - other.column()).abs() + (middle.row() - other.row()).abs() < 4
}

spec fn has_less(snack: Snack, before: Sediment, after: Sediment) -> Bool {
  any patch in 0..patch_count {
    snack.amount_in(after[patch]) < snack.amount_in(before[patch])
  }
}

// What happens by itself.

pub fn Jar.pass_hour(edit self) {
  claim @hour == old @hour + 1

  claim @lighting == old @lighting

  // Life never comes from nothing.
  claim every kind: Species {
    if old @is_extinct(kind) { @is_extinct(kind) }
  }

  // Every colony follows the rules of growth where it stood, and then bubbles may swap its patch.
  claim any swaps: List<Swap> {
    could_make(old @bubbles, @terrain, swaps) and every patch in 0..patch_count {
      source = origin(swaps, patch)
      @sediment[patch].has_crumb == old @sediment[source].has_crumb
        and has_grown_by_the_rules(old self, source, @life, patch)
    }
  }

  // So wherever no bubble reaches, growth is all that changes the colonies.
  claim every patch in 0..patch_count {
    if not is_in_reach(old @bubbles, @terrain, patch) {
      has_grown_by_the_rules(old self, patch, @life, patch)
    }
  }

  // And nothing that lives on light gains behind foil, unless a bubble brings it.
  claim every patch in 0..patch_count {
    every kind in [Species.teal, Species.purple, Species.green] {
      if @lighting.foil[patch] and not is_in_reach(old @bubbles, @terrain, patch) {
        @colony(kind, patch) <= old @colony(kind, patch)
      }
    }
  }

  seed = luck.mix(@seed, @hour)
  @grow(luck.mix(seed, 1))

  // Growth revives nothing, so the bubbles have nothing to carry.
  prove every kind: Species {
    if old @is_extinct(kind) { @is_extinct(kind) }
  }

  feed_and_react(edit @sediment, @life, @terrain, luck.mix(seed, 2))
  seepage.seep(edit @sediment, @terrain, luck.mix(seed, 3))
  bubbles.rise(edit @bubbles, edit @sediment, edit @life, @terrain, luck.mix(seed, 4))
  bubbles.form(edit @bubbles, @sediment, @life, luck.mix(seed, 5))
  @hour += 1
}

spec fn Jar.is_extinct(self, kind: Species) -> Bool {
  every patch in 0..patch_count { @colony(kind, patch) == 0 }
}

// Whether the colonies at `patch` are what an hour's growth makes of those that were at `source`.
spec fn has_grown_by_the_rules(before: Jar, source: Patch, after: Life, patch: Patch) -> Bool {
  every kind: Species {
    follows_rules(
      kind,
      before.life,
      before.sediment[source],
      before.lighting.at(source),
      source,
      before.roll_for(kind, source),
      after[Int(kind)][patch],
    )
  }
}

// Each hour, species and patch has a roll of its own, so a patch that's missed gets another chance.
spec fn Jar.roll_for(self, kind: Species, patch: Patch) -> Luck {
  luck.roll(luck.mix(luck.mix(luck.mix(@seed, @hour), 1), Int(kind)), patch)
}

fn Jar.grow(edit self, seed: u32) {
  proved require seed == luck.mix(luck.mix(@seed, @hour), 1)

  claim every patch in 0..patch_count { has_grown_by_the_rules(old self, patch, @life, patch) }

  // Whatever the lamps are, nothing that lives on light grows behind foil.
  claim every patch in 0..patch_count {
    every kind in [Species.teal, Species.purple, Species.green] {
      if @lighting.foil[patch] { @colony(kind, patch) <= old @colony(kind, patch) }
    }
  }

  @life = Species.all.map(
    kind => growth.grown(kind, @life, @sediment, @lighting, luck.mix(seed, Int(kind)))
  )
}

fn feed_and_react(edit sediment: Sediment, life: Life, ground: Terrain, seed: u32) {
  claim sediment.sum(Mud.sulfur) == (old sediment).sum(Mud.sulfur)
  claim have_same_crumbs(sediment, old sediment)

  for patch in 0..patch_count {
    roll = luck.roll(seed, patch)
    edit here = sediment[patch]
    here.react(ground[patch].is_water, roll)
    for kind in Species.all {
      size = life[Int(kind)][patch]
      if size > 0 { kind.feed(edit here, size, roll) }
    }
  }
}
