import ./grid { patch_at }

fn names(shelf: Shelf) -> Text {
  shelf.specimens.map(specimen => Text(specimen.name)).join(", ")
}

// A shelf of this many twins, with the first on the bench.
pub fn twins(count: Int) -> Shelf {
  var shelf = Shelf(1)
  for _ in 1..count { expect shelf.copy_jar() }
  shelf
}

test "a jar takes the lowest number that no name has, and stands last" {
  var shelf = twins(3)
  shelf.rename("Jar 4")
  expect shelf.copy_jar() and shelf.fill_jar(2, usual_recipe)
  expect names(shelf) == "Jar 4, Jar 2, Jar 3, Jar 1, Jar 5"
  shelf.rename("Jar 2")
  expect shelf.copy_jar() and names(shelf) == "Jar 4, Jar 2, Jar 3, Jar 1, Jar 2, Jar 5"
}

test "a full shelf takes no more" {
  var shelf = twins(6)
  expect not shelf.copy_jar() and not shelf.fill_jar(2, usual_recipe) and shelf == twins(6)
}

test "only the bench jar can be tipped out, and not if it's the only one" {
  var shelf = twins(3)
  expect not shelf.tip_out(2) and shelf.bring_to_bench(2) and shelf.tip_out(2)
  expect names(shelf) == "Jar 1, Jar 3" and shelf.on_bench().name == "Jar 1"
  expect not shelf.bring_to_bench(2) and shelf.tip_out(1)
  expect not shelf.tip_out(3) and names(shelf) == "Jar 3"
}

type Care = hour | photo | lamp(Tier, Lamp) | snack(Snack, Patch) | tweezers(Patch)
type Routine = List<Care> where it.size <= 12

fn tend(edit shelf: Shelf, routine: [Care]) {
  for care in routine {
    match care {
      :hour => shelf.pass_hour()
      :photo => shelf.take_photo()
      :lamp(tier, lamp) => shelf.set_lamp(tier, lamp)
      :snack(snack, patch) => _ = shelf.bury(snack, patch)
      :tweezers(patch) => _ = shelf.take_out(patch)
    }
  }
}

test "twins that are tended alike grow alike" (before: Routine, after: Routine) {
  set_time_limit(2m)
  var shelf = Shelf(1)
  expect shelf.bury(:paper, patch_at(27, 80))
  tend(edit shelf, before)
  expect shelf.copy_jar()
  tend(edit shelf, after)
  expect shelf.bring_to_bench(2)
  tend(edit shelf, after)
  expect shelf.specimens[1] == Specimen { ..shelf.specimens[0], id: 2, name: "Jar 2" }
}
