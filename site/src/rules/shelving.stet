// A shelf of jars. Other files can read it, but can only change it through these methods.
import ../picture/photo
import ./design { Project }
import ./grid { Patch }
import ./jar { Jar }
import ./letters { Letter }
import ./light { Foil, Lamp, Tier }
import ./recipe { Recipe, usual_recipe }
import ./snack { Snack }
import ./specimen { Name, Specimen }

pub const max_jars = 6

// `bench` is the position of the specimen that's on the bench.
pub type Shelf {
  pub readonly specimens: List<Specimen>,
  pub readonly bench: Int,
  pub readonly next_id: Int,
}
  claim 1 <= @specimens.size <= 6 and 0 <= @bench < @specimens.size
  // They stand in the order that they were made.
  claim are_in_order(@specimens, @next_id)
  // A jar off the bench never changes, and only tipping out removes one.
  claim every method except [tip_out] {
    @specimens.size >= (old self).specimens.size and every at, before in (old self).specimens {
      if at == (old self).bench {
        is_same_jar(before, @specimens[at])
      } else {
        @specimens[at] == before
      }
    }
  }
  // Whatever its recipe, only burying changes a jar's sulfur.
  claim every method except [tip_out, bury] {
    every at, before in (old self).specimens { @specimens[at].jar.sulfur() == before.jar.sulfur() }
  }

spec fn is_same_jar(before: Specimen, after: Specimen) -> Bool {
  after.id == before.id and after.recipe == before.recipe and after.jar.seed == before.jar.seed
}

spec fn are_in_order(specimens: [Specimen], next_id: Int) -> Bool {
  every later in 0..specimens.size {
    specimens[later].id < next_id
      and every earlier in 0..later { specimens[earlier].id < specimens[later].id }
  }
}

// What a first visit gets.
pub fn Shelf.new(seed: u32, first_id: Int = 1) -> Shelf {
  Shelf {
    specimens: [Specimen(first_id, "Jar 1", seed, usual_recipe)],
    bench: 0,
    next_id: first_id + 1,
  }
}

// Puts saved jars back, if they make a shelf. The first takes the bench if none has `bench_id`.
pub fn Shelf.holding(take specimens: List<Specimen>, bench_id: Int?, next_id: Int) -> Shelf? {
  claim (result is not none)
    == (1 <= old specimens.size <= 6 and are_in_order(old specimens, next_id))
  claim if result is some(shelf) { shelf.specimens == old specimens }

  if not (1 <= specimens.size <= max_jars) { return none }
  for at, later in specimens {
    if later.id >= next_id or specimens[..at].any(earlier => earlier.id >= later.id) { return none }
  }

  Shelf { bench: specimens.find_where(other => other.id == bench_id) else 0, specimens, next_id }
}

pub fn Shelf.on_bench(self) -> read Specimen { @specimens[@bench] }

pub fn Shelf.is_full(self) -> Bool { @specimens.size == max_jars }

// Arranging the shelf. Each of these returns false, and changes nothing, if it's refused.

pub fn Shelf.bring_to_bench(edit self, id: Int) -> Bool {
  claim result == (id != old @on_bench().id and old @specimens.any(other => other.id == id))
  claim @specimens == old @specimens
  claim if result { @on_bench().id == id } else { identical(self, old self) }

  if id == @on_bench().id { return false }
  @bench = @specimens.find_where(other => other.id == id) else return false
  true
}

pub fn Shelf.fill_jar(edit self, seed: u32, recipe: Recipe) -> Bool {
  claim result == (old @specimens.size < 6)
  claim if not result { identical(self, old self) }
  claim if result {
    @specimens == old @specimens + [Specimen(old @next_id, old @free_name(), seed, recipe)]
      and @bench == old @specimens.size
  }

  if @is_full() { return false }
  @specimens.push(Specimen(@next_id, @free_name(), seed, recipe))
  @next_id += 1
  @bench = @specimens.size - 1
  true
}

pub fn Shelf.copy_jar(edit self) -> Bool {
  claim result == (old @specimens.size < 6) and @bench == old @bench
  claim if not result { identical(self, old self) }
  claim if result {
    @specimens
      == old @specimens + [Specimen { ..old @on_bench(), id: old @next_id, name: old @free_name() }]
  }

  if @is_full() { return false }
  @specimens.push(Specimen { ..@on_bench(), id: @next_id, name: @free_name() })
  @next_id += 1
  true
}

// It takes the id of the jar that was asked about, so that a yes can't apply to another.
pub fn Shelf.tip_out(edit self, id: Int) -> Bool {
  claim result == (id == old @on_bench().id and old @specimens.size > 1)
  claim if not result { identical(self, old self) }
  claim if result {
    @specimens == (old @specimens).without(old @bench) and @bench == 0
  }

  if id != @on_bench().id or @specimens.size == 1 { return false }
  _ = @specimens.remove(@bench)
  @bench = 0
  true
}

// "Jar N", with the lowest number that no jar's name has.
fn Shelf.free_name(self) -> Name {
  claim every other in @specimens { other.name != result }

  var number = 1
  while @specimens.any(other => other.name == "Jar {number}") { number += 1 }
  Name("Jar {number}")
}

// Tending the jar that's on the bench.

pub fn Shelf.rename(edit self, take name: Name) { @specimens[@bench].name = name }
pub fn Shelf.choose_project(edit self, project: Project) { @specimens[@bench].project = project }
pub fn Shelf.choose_letter(edit self, letter: Letter) { @specimens[@bench].letter = letter }

pub fn Shelf.set_lamp(edit self, tier: Tier, lamp: Lamp) {
  @specimens[@bench].jar.set_lamp(tier, lamp)
}

pub fn Shelf.set_foil(edit self, take foil: Foil) { @specimens[@bench].jar.set_foil(foil) }
pub fn Shelf.pass_hour(edit self) { @specimens[@bench].jar.pass_hour() }
pub fn Shelf.take_photo(edit self) { @specimens[@bench].album.add(photo.of(@on_bench().jar)) }

pub fn Shelf.bury(edit self, snack: Snack, patch: Patch) -> Bool {
  claim @bench == old @bench
  claim @on_bench().jar.sulfur()
    == old @on_bench().jar.sulfur() + (if result and snack == :egg { 420_000 } else { 0 })

  @specimens[@bench].jar.bury(snack, patch)
}

pub fn Shelf.take_out(edit self, patch: Patch) -> List<Snack> {
  claim if result.is_empty() { identical(self, old self) }

  @specimens[@bench].jar.take_out(patch)
}
