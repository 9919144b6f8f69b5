import ./grid { columns, patch_at, rows }
import ./survey { leader }

pub fn after_days(take jar: Jar, days: Int) -> Jar {
  for _ in 0..days * hours_per_day { jar.pass_hour() }
  jar
}

// Buries this many of a snack, evenly along a row.
pub fn with_snacks(take jar: Jar, snack: Snack, count: Int, row: Int) -> Jar {
  for i in 0..count {
    expect jar.bury(snack, patch_at((2 * i + 1) * columns / (2 * count), row))
  }

  jar
}

// A jar on day 74, which had its eggs in the deep mud on day 14.
pub fn after_eggs(seed: u32, eggs: Int) -> Jar {
  after_days(with_snacks(after_days(Jar(seed), 14), :egg, eggs, 76), 60)
}

pub fn without_paper(take jar: Jar) -> Jar {
  for edit here in jar.sediment { here.paper = 0 }
  jar
}

pub fn at_hour(take jar: Jar, hour: Size) -> Jar { Jar { ..jar, hour } }

pub fn with_bubble(take jar: Jar, bubble: Bubble) -> Jar {
  jar.bubbles.push(bubble)
  jar
}

// Gives each species in turn a band of full colonies, with this many patches.
pub fn with_bands(take jar: Jar, sizes: [Int]) -> Jar {
  var first = 0
  for kind, size in sizes {
    for patch in first..first + size { jar.life[kind][patch] = 255 }
    first += size
  }

  jar
}

// The species that lead most of a row, from the top, with no repeats.
fn bands(jar: Jar) -> List<Species> {
  var found = List<Species>()
  for row in 0..rows {
    leaders = List.filled_by(columns, column => leader(jar, patch_at(column, row)))
    for kind in Species.all {
      width = leaders.count(found_here => found_here == kind)
      if width > columns / 3 and not found.has(kind) { found.push(kind) }
    }
  }

  found
}

test "left in daylight, a jar sorts itself into six bands" {
  set_time_limit(2m)
  seed: u32 = each(1, 2, 3)
  expect bands(Jar(seed)) == []
  expect bands(after_days(Jar(seed), 14)) == [:teal, :rust, :cream, :purple, :green, :black]
}

test "in the dark, only the microbes that need no light grow" {
  set_time_limit(2m)
  var jar = Jar(1)
  jar.set_foil(List.filled(patch_count, true))
  expect bands(after_days(jar, 14)) == [:rust, :cream, :black]
}

test "a new jar has crumbs in the light of every lamp" (seed: u32) {
  for tier in Jar(seed).sediment.chunks(patch_count / tier_count) {
    expect tier.any(mud => mud.has_crumb)
  }
}

test "colors that have died back to their spores return when the foil comes off" {
  set_time_limit(2m)
  var jar = after_days(Jar(1), 14)
  jar.set_foil(List.filled(patch_count, true))
  jar = after_days(jar, 10)
  spores = jar.sediment.map(mud => if mud.has_crumb { u8(1) } else { 0 })
  for kind in [Species.teal, :purple, :green] { expect jar.life[Int(kind)] == spores }

  jar.set_foil(light.bare_glass())
  expect bands(after_days(jar, 20)) == [:teal, :rust, :cream, :purple, :green, :black]
}

test "a saved jar is read back as it was, but not if a crumb has lost a spore" {
  var jar = after_days(Jar(1), 3)
  expect bytes.try_decode<Jar>(bytes.encode(jar)) == jar
  crumb = jar.sediment.find_where(mud => mud.has_crumb) else panic("there's no crumb")
  jar.life[Int(Species.green)][crumb] = 0
  expect bytes.try_decode<Jar>(bytes.encode(jar)) is none
}

test "in a grown jar, hardly a patch that could support a microbe is still without it" {
  set_time_limit(2m)
  jar = after_days(Jar(each(1, 2, 3)), 30)
  for kind in Species.all {
    outlooks = List.filled_by(patch_count, patch => survey.outlook(jar, kind, patch))
    unreached = outlooks.count(outlook => outlook == :unreached)
    living = outlooks.count(outlook => outlook is :growing | :steady)
    expect unreached * 20 < living
  }
}

test "a snack in the corner keeps all of its sulfur, and one in the water is refused" {
  var jar = Jar(1)
  before = jar.sediment.sum(Mud.sulfur)
  expect not jar.bury(:egg, patch_at(20, 2))
  expect jar == Jar(1)
  expect jar.bury(:egg, patch_at(0, 89))
  expect after_days(jar, 1).sediment.sum(Mud.sulfur) == before + 420_000
}

test "a snack is crumbled evenly over a round spot" {
  var jar = Jar(1)
  expect jar.bury(:nail, patch_at(20, 50))
  for patch in 0..patch_count {
    distance_squared = (Patch(patch).column() - 20).pow(2) + (Patch(patch).row() - 50).pow(2)
    expect jar.sediment[patch].nail == if distance_squared <= 5 { 30_000 } else { 0 }
  }
}

// These are the promises that the page makes about each snack.

// The leader of each patch along a row, three weeks after a snack was buried in the middle of it.
fn row_after_burying(snack: Snack, row: Int) -> List<Species?> {
  var jar = after_days(Jar(1), 14)
  expect jar.bury(snack, patch_at(27, row))
  later = after_days(jar, 20)
  List.filled_by(columns, column => leader(later, patch_at(column, row)))
}

test "an egg raises green in purple mud, and black in green" {
  set_time_limit(2m)
  in_purple = row_after_burying(:egg, 42)
  expect in_purple[27] == :green and in_purple[2] == :purple
  in_green = row_after_burying(:egg, 66)
  expect in_green[27] == :black and in_green[2] == :green
}

test "a nail opens a purple eye in green mud" {
  set_time_limit(2m)
  leaders = row_after_burying(:nail, 64)
  expect leaders[27] == :purple and leaders[2] == :green
}

test "a tablet grows rust ringed with cream" {
  set_time_limit(2m)
  leaders = row_after_burying(:tablet, 48)
  rust = leaders.find(:rust) else panic("there's no rust")
  expect leaders[..rust].has(:cream) and leaders[27..].has(:cream)
}

test "a jar's bubbles carry crumbs about, and a jar with none keeps them in place" {
  still = without_paper(Jar(1))
  var stirred = copy still
  for column in 0..columns by 2 {
    stirred = with_bubble(stirred, Bubble { column, depth: 300, seed: u32(column) })
  }

  expect crumbs(after_days(still, 10)) == crumbs(still)
  later = after_days(stirred, 10)
  expect crumbs(later) != crumbs(still) and later.bubbles.is_empty()
}

fn crumbs(jar: Jar) -> List<Bool> { jar.sediment.map(mud => mud.has_crumb) }

test "paper sends up bubbles" {
  set_time_limit(2m)
  var jar = after_days(Jar(1), 14)
  plain = after_days(jar, 3)
  expect jar.bury(:paper, patch_at(27, 80))
  expect after_days(jar, 3).bubbles.size > plain.bubbles.size + 8
}

// The tweezers.

pub fn filled_with_no_paper() -> Jar { recipe.filled(1, :a_little, :no_paper) }

pub fn topmost_mud(jar: Jar, column: Int) -> Int {
  var row = 0
  while jar.terrain[patch_at(column, row)].is_water { row += 1 }
  row
}

pub fn nail_pieces(jar: Jar) -> Int { jar.sediment.sum(mud => mud.nail) / 30_000 }

test "the tweezers undo a fresh snack wherever it's buried, even at an edge or by the water" {
  set_time_limit(2m)
  (snack, bare) = (each(Snack.paper, Snack.nail, Snack.tablet), filled_with_no_paper())
  for column in [0, 1, 2, 27, 51, 52, 53] {
    for row in [topmost_mud(bare, column), 40, 87, 88, 89] {
      var jar = copy bare
      expect jar.bury(snack, patch_at(column, row))
      expect jar.take_out(patch_at(column, row)) == [snack] and jar == bare
      expect jar.take_out(patch_at(column, row)) == [] and jar == bare
    }
  }
}

test "the tweezers at one edge don't reach round to the other" {
  (near, far) = each((0, 53), (53, 0))
  var jar = filled_with_no_paper()
  expect jar.bury(:nail, patch_at(far, 40))
  expect jar.take_out(patch_at(near, 40)) == [] and nail_pieces(jar) == 21
}

test "the tweezers leave egg, whether it was buried or came with the jar" {
  var jar = Jar(1)
  before = jar.sediment.sum(Mud.sulfur)
  for snack in [Snack.tablet, :nail, :egg] { expect jar.bury(snack, patch_at(27, 85)) }
  expect jar.take_out(patch_at(27, 85)) == [:paper, :nail, :tablet]
  expect jar.take_out(patch_at(27, 85)) == []
  expect jar.sediment[patch_at(27, 85)].egg == 21_000
  expect jar.sediment.sum(Mud.sulfur) == before + 420_000
}

test "a piece that a bubble has carried out of reach stays" {
  var jar = filled_with_no_paper()
  expect jar.bury(:nail, patch_at(27, 60))
  for column in 26..=28 {
    jar = with_bubble(jar, Bubble { column, depth: 58 * 4, seed: u32(column) })
  }

  jar = after_days(jar, 1)
  expect jar.take_out(patch_at(27, 60)) == [:nail] and jar.take_out(patch_at(27, 60)) == []
  expect jar.sediment.any(mud => mud.nail > 0)
}

test "purple returns where a tablet is taken out, though its oxygen stays at first" {
  set_time_limit(2m)
  patch = patch_at(27, 48)
  var left = after_days(Jar(each(1, 2, 3)), 14)
  expect leader(left, patch) == :purple and left.bury(:tablet, patch)
  left = after_days(left, 3)
  var mended = copy left
  expect mended.take_out(patch) == [:paper, :tablet]
  expect mended.sediment[patch].oxygen == left.sediment[patch].oxygen and mended.life == left.life
  expect leader(after_days(mended, 14), patch) == :purple
  expect leader(after_days(left, 14), patch) is some(:rust | :teal)
}
