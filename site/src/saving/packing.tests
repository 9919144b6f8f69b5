import ../picture/album { max_photos }
import ../rules/grid { patch_at }
import ../rules/jar { at_hour }
import ../rules/recipe { Recipe }
import ../rules/shelving { twins }

fn files_of(shelf: Shelf) -> Filed {
  Map.of(shelf.specimens, specimen => ("{specimen.id}", specimen))
}

// A jar on day 30 with a full time-lapse, none of whose photos any other seed's has.
pub fn with_full_album(id: Int) -> Specimen {
  var made = Specimen(id, specimen.name_from("Jar {id}"), u32(id), recipe.usual_recipe)
  for hour in 1..max_photos {
    made.album.add(Photo { ..made.album.newest(), hour: hour * 6 })
  }

  Specimen { ..made, jar: at_hour(made.jar, max_photos * 6) }
}

pub fn shelf_of(take specimens: List<Specimen>, bench_id: Int = 1, next_id: Int = 7) -> Shelf {
  Shelf.holding(specimens, bench_id, next_id) else panic("those don't make a shelf")
}

type Step = grow | bury | twin | fill(Recipe) | next_jar | tip_out | save
type Steps = List<Step> where it.size <= 14

test "whenever the files were written, they and the manifest give back the shelf" (steps: Steps) {
  set_time_limit(3m)
  var shelf = Shelf(1), filed: Filed = Map()
  for step in steps {
    match step {
      :grow => shelf.pass_hour()
      :bury => _ = shelf.bury(:egg, patch_at(20, 50))
      :twin => _ = shelf.copy_jar()
      :fill(chosen) => _ = shelf.fill_jar(1, chosen)
      :next_jar =>
        _ = shelf.bring_to_bench(shelf.specimens[(shelf.bench + 1) % shelf.specimens.size].id)
      :tip_out => _ = shelf.tip_out(shelf.on_bench().id)
      :save => filed = files_of(shelf)
    }

    shelf.take_photo()
  }

  expect unpack(pack(shelf, filed, 1), filed) == Unpacked { shelf, set_aside: [], newly_unread: 0 }
}

test "six full time-lapses need a small manifest, even if five are twins with no files" {
  set_time_limit(2m)
  var shelf = shelf_of(List.filled_by(each(1, 6), at => with_full_album(at + 1)))
  filed = files_of(shelf)
  for _ in 0..20 {
    shelf.pass_hour()
    shelf.take_photo()
  }

  while shelf.copy_jar() {}
  expect shelf.tip_out(1) and shelf.copy_jar()
  for id in shelf.specimens.map(other => other.id) {
    _ = shelf.bring_to_bench(id)
    expect shelf.bury(:egg, patch_at(20, 50))
  }

  manifest = pack(shelf, filed, 1)
  expect seal(manifest).size < 1_500_000 and unpack(manifest, filed).shelf == shelf
}

test "a jar whose file can't be read is set aside alone, and comes back if it can be" {
  var shelf = twins(3)
  filed = files_of(shelf)
  expect shelf.bury(:egg, patch_at(20, 50)) and shelf.bring_to_bench(2)
  var readable = copy filed
  _ = readable.swap_remove("2")

  opened = unpack(pack(shelf, filed, 1), readable)
  rest = opened.shelf else panic("no jar opened")
  expect opened.set_aside == ["2"] and opened.newly_unread == 1
  expect rest.specimens == [shelf.specimens[0], shelf.specimens[2]] and rest.bench == 0

  later = Manifest { ..pack(rest, readable, 2), set_aside: opened.set_aside }
  expect unpack(later, readable) == Unpacked { ..opened, newly_unread: 0 }
  expect unpack(later, filed).shelf?.specimens == shelf.specimens
    and unpack(later, filed).set_aside == []
}

test "a jar that was set aside waits while the shelf is full" {
  var filed = files_of(twins(6))
  manifest = Manifest { ..pack(twins(6), filed, 1), set_aside: ["spare"] }
  filed["spare"] = with_full_album(0)
  expect unpack(manifest, filed)
    == Unpacked { shelf: twins(6), set_aside: ["spare"], newly_unread: 0 }
}

test "a file with any byte changed, or cut short, isn't read" (place: u32) {
  set_time_limit(2m)
  var contents = seal(Shelf(1).on_bench())
  expect unseal<Specimen>(contents) == Shelf(1).on_bench()
  at = Int(place) % contents.size
  expect unseal<Specimen>(contents[..at]) is none
  contents[at] ^= 1
  expect unseal<Specimen>(contents) is none
}
