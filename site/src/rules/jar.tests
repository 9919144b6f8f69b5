import ./grid { columns, patch_at, rows }

pub fn after_days(take jar: Jar, days: Int) -> Jar {
  for _ in 0..days * hours_per_day { jar.pass_hour() }
  jar
}

// The largest colony in a patch. Black lives behind the others, so it only counts where it's alone.
fn leader(jar: Jar, patch: Patch) -> Species? {
  kind = try Species.all[..5].max_by(kind => jar.colony(kind, patch))
  if jar.colony(kind, patch) > 60 { return kind }
  if jar.colony(:black, patch) > 60 { :black } else { none }
}

// The species that lead most of a row, from the top, with no repeats.
fn bands(jar: Jar) -> List<Species> {
  var found = List<Species>()
  for row in 0..rows {
    leaders = List.filled_by(columns, column => leader(jar, patch_at(column, row)))
    for kind in Species.all {
      width = leaders.count(found_here => found_here == kind)
      if width > columns / 3 and not found.has(kind) { found.push(kind) }
    }
  }

  found
}

test "left in daylight, a jar sorts itself into six bands" {
  set_time_limit(2m)
  seed: u32 = each(1, 2, 3)
  expect bands(Jar(seed)) == []
  expect bands(after_days(Jar(seed), 14)) == [:teal, :rust, :cream, :purple, :green, :black]
}

test "in the dark, only the microbes that need no light grow" {
  set_time_limit(2m)
  var jar = Jar(1)
  jar.set_foil(List.filled(patch_count, true))
  expect bands(after_days(jar, 14)) == [:rust, :cream, :black]
}

test "a snack in the corner keeps all of its sulfur, and one in the water is refused" {
  var jar = Jar(1)
  before = jar.sediment.sum(Mud.sulfur)
  expect not jar.bury(:egg, patch_at(20, 2))
  expect jar == Jar(1)
  expect jar.bury(:egg, patch_at(0, 89))
  expect after_days(jar, 1).sediment.sum(Mud.sulfur) == before + 420_000
}
