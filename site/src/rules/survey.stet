// What the page reports about a jar.
import ./filling
import ./grid { Patch, Row, columns, patch_at, patch_count }
import ./growth
import ./jar { Jar }
import ./luck
import ./mud { Mud, usual_iron }
import ./recipe { Recipe }
import ./snack { Snack }
import ./species { Factor, Species, is_supported, species_count }
import ./terrain

// A colony has to be larger than this to color its patch.
const faintest = 60

// The species whose color a patch shows. Black lives behind the others, so it only shows alone.
pub fn leader(jar: Jar, patch: Patch) -> Species? {
  var found: Species? = none, largest: u8 = faintest
  for kind in Species.all {
    size = jar.colony(kind, patch)
    if size > largest and (kind != :black or found is none) { (found, largest) = (kind, size) }
  }

  found
}

// The percentage of the glass that each species colors.
pub fn coverage(jar: Jar) -> List<F64> {
  var counts = List.filled(species_count, 0)
  for patch in 0..patch_count {
    if leader(jar, patch) is some(kind) { counts[Int(kind)] += 1 }
  }

  counts.map(count => F64(count) * 100.0 / F64(patch_count))
}

// How a species is doing in one patch.
pub type Outlook =
  | lacks(Factor)
  | has_too_much(Factor)
  | crowded_out
  | unreached
  | growing
  | steady
  | shrinking

// A colony that's this close to the size that it's heading for counts as steady.
const wobble = 12

pub fn outlook(jar: Jar, kind: Species, patch: Patch) -> Outlook {
  claim (result is :lacks(_) | :has_too_much(_))
    == not is_supported(kind, jar.sediment[patch], jar.lighting.at(patch))

  // The need that it names is really unmet, and in the way that it says.
  spec found = jar.sediment[patch]
  spec lit = jar.lighting.at(patch)
  claim if result is :lacks(factor) {
    any need in kind.needs() {
      need.factor == factor and factor.level(found, lit) <= need.least
    }
  }

  claim if result is :has_too_much(factor) {
    any need in kind.needs() {
      need.factor == factor and factor.level(found, lit) >= need.most
    }
  }

  (here, light) = (jar.sediment[patch], jar.lighting.at(patch))
  for need in kind.needs() {
    level = need.factor.level(here, light)
    if level <= need.least { return :lacks(need.factor) }
    if level >= need.most { return :has_too_much(need.factor) }
  }

  size = Int(jar.colony(kind, patch))
  room = Int(growth.room_for(kind, jar.life, here, light, patch))
  if room == 0 { return :crowded_out }
  if size == 0 { return :unreached }
  if size < room - wobble { :growing } else if size > room + wobble { :shrinking } else { :steady }
}

// The jar's sulfur, counted afresh in each of its forms.
pub data SulfurCount {
  sulfide: Int = 0,
  sulfate: Int = 0,
  granules: Int = 0,
  iron_sulfide: Int = 0,
  egg: Int = 0,
}

pub fn SulfurCount.total(self) -> Int { @sulfide + @sulfate + @granules + @iron_sulfide + @egg }

pub fn count_sulfur(jar: Jar) -> SulfurCount {
  claim result.total() == jar.sulfur()
  claim result.sulfide == jar.sediment.sum(mud => mud.sulfide)
    and result.sulfate == jar.sediment.sum(mud => mud.sulfate)
    and result.granules == jar.sediment.sum(mud => mud.granules)
    and result.iron_sulfide == jar.sediment.sum(mud => mud.iron_sulfide)
    and result.egg == jar.sediment.sum(mud => mud.egg)

  var count = SulfurCount {}
  for here in jar.sediment {
    count.sulfide += here.sulfide
    count.sulfate += here.sulfate
    count.granules += here.granules
    count.iron_sulfide += here.iron_sulfide
    count.egg += here.egg
  }

  count
}

// With less paper than this, the black microbes will soon be too slow to finish a picture. The
// bands themselves fade months later.
const least_paper = 1_300_000

pub fn is_hungry(jar: Jar) -> Bool { jar.sediment.sum(mud => mud.paper) < least_paper }

// The sulfur that this mud begins with if it has a little egg. Any more counts as added, whatever
// the jar's own recipe was.
pub fn usual_sulfur(seed: u32) -> Int { count_sulfur(Jar(seed)).total() }

// Whether more than one egg's worth of added sulfur is still loose, which spoils the pictures.
pub fn is_too_rich(jar: Jar, usual: Int) -> Bool {
  count = count_sulfur(jar)

  // Nails can use up the sulfide round them. Deep down, their spare iron then locks any that
  // comes, so it counts too. Higher up, it seldom meets the eggs' sulfide.
  spare_iron = jar.sediment[patch_count / 2..].sum(mud => max(mud.iron - usual_iron, 0))
  count.total() - usual - count.iron_sulfide - spare_iron > Snack.egg.sulfur
}

// Nothing changes a jar's seed, and only an egg changes its total, whatever its foil and lamps.
pub proof fn is_never_too_rich_without_an_egg(seed: u32, recipe: Recipe, later: Jar) {
  require recipe.egg != :plenty
  require later.seed == Jar(seed, recipe: recipe).seed
    and later.sulfur() == Jar(seed, recipe: recipe).sulfur()

  claim not is_too_rich(later, usual_sulfur(later.seed))

  filling.only_plenty_adds_sulfur(luck.mix(seed, -1), terrain.from_seed(seed), recipe)
}

// The average amount of something along one row.
pub fn row_average(jar: Jar, row: Row, amount: fn(Mud) -> Int) -> Int {
  first = patch_at(0, row)
  jar.sediment[first..first + columns].sum(amount) / columns
}
