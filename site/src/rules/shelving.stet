// A shelf of jars. Other files can read it, but can only change it through these methods.
import ../picture/photo
import ./design { Project }
import ./grid { Patch }
import ./jar { Jar }
import ./letters { Letter }
import ./light { Foil, Lamp, Tier }
import ./recipe { Recipe, usual_recipe }
import ./snack { Snack }
import ./specimen { Name, Specimen }

pub const max_jars = 6

// `bench` is the position of the jar that's on the bench.
pub type Shelf {
  pub readonly jars: List<Specimen>,
  pub readonly bench: Int,
  pub readonly next_id: Int,
}
  claim 1 <= @jars.size <= 6 and 0 <= @bench < @jars.size
  // They stand in the order that they were made.
  claim are_in_order(@jars, @next_id)
  // A jar off the bench never changes, and only tipping out removes one.
  claim every method except [tip_out] {
    @jars.size >= (old self).jars.size and every at, before in (old self).jars {
      if at == (old self).bench { is_same_jar(before, @jars[at]) } else { @jars[at] == before }
    }
  }
  // Whatever its recipe, only burying changes a jar's sulfur.
  claim every method except [tip_out, bury] {
    every at, before in (old self).jars { @jars[at].jar.sulfur() == before.jar.sulfur() }
  }

spec fn is_same_jar(before: Specimen, after: Specimen) -> Bool {
  after.id == before.id and after.recipe == before.recipe and after.jar.seed == before.jar.seed
}

spec fn are_in_order(jars: [Specimen], next_id: Int) -> Bool {
  every later in 0..jars.size {
    jars[later].id < next_id and every earlier in 0..later { jars[earlier].id < jars[later].id }
  }
}

// What a first visit gets.
pub fn Shelf.new(seed: u32, first_id: Int = 1) -> Shelf {
  Shelf { jars: [Specimen(first_id, "Jar 1", seed, usual_recipe)], bench: 0, next_id: first_id + 1 }
}

// Puts saved jars back, if they make a shelf. The first takes the bench if none has `bench_id`.
pub fn Shelf.holding(take jars: List<Specimen>, bench_id: Int?, next_id: Int) -> Shelf? {
  claim (result is not none) == (1 <= old jars.size <= 6 and are_in_order(old jars, next_id))
  claim if result is some(shelf) { shelf.jars == old jars }

  if not (1 <= jars.size <= max_jars) { return none }
  for at, later in jars {
    if later.id >= next_id or jars[..at].any(earlier => earlier.id >= later.id) { return none }
  }

  Shelf { bench: jars.find_where(other => other.id == bench_id) else 0, jars, next_id }
}

pub fn Shelf.on_bench(self) -> read Specimen { @jars[@bench] }

pub fn Shelf.is_full(self) -> Bool { @jars.size == max_jars }

// Arranging the shelf. Each of these returns false, and changes nothing, if it's refused.

pub fn Shelf.bring_to_bench(edit self, id: Int) -> Bool {
  claim result == (id != old @on_bench().id and old @jars.any(other => other.id == id))
  claim @jars == old @jars
  claim if result { @on_bench().id == id } else { identical(self, old self) }

  if id == @on_bench().id { return false }
  @bench = @jars.find_where(other => other.id == id) else return false
  true
}

pub fn Shelf.fill_jar(edit self, seed: u32, recipe: Recipe) -> Bool {
  claim result == (old @jars.size < 6)
  claim if not result { identical(self, old self) }
  claim if result {
    @jars == old @jars + [Specimen(old @next_id, old @free_name(), seed, recipe)]
      and @bench == old @jars.size
  }

  if @is_full() { return false }
  @jars.push(Specimen(@next_id, @free_name(), seed, recipe))
  @next_id += 1
  @bench = @jars.size - 1
  true
}

pub fn Shelf.copy_jar(edit self) -> Bool {
  claim result == (old @jars.size < 6) and @bench == old @bench
  claim if not result { identical(self, old self) }
  claim if result {
    @jars == old @jars + [Specimen { ..old @on_bench(), id: old @next_id, name: old @free_name() }]
  }

  if @is_full() { return false }
  @jars.push(Specimen { ..@on_bench(), id: @next_id, name: @free_name() })
  @next_id += 1
  true
}

// It takes the id of the jar that was asked about, so that a yes can't apply to another.
pub fn Shelf.tip_out(edit self, id: Int) -> Bool {
  claim result == (id == old @on_bench().id and old @jars.size > 1)
  claim if not result { identical(self, old self) }
  claim if result { @jars == (old @jars).without(old @bench) and @bench == 0 }

  if id != @on_bench().id or @jars.size == 1 { return false }
  _ = @jars.remove(@bench)
  @bench = 0
  true
}

// "Jar N", with the lowest number that no jar's name has.
fn Shelf.free_name(self) -> Name {
  claim every other in @jars { other.name != result }

  var number = 1
  while @jars.any(other => other.name == "Jar {number}") { number += 1 }
  Name("Jar {number}")
}

// Tending the jar that's on the bench.

pub fn Shelf.rename(edit self, take name: Name) { @jars[@bench].name = name }
pub fn Shelf.choose_project(edit self, project: Project) { @jars[@bench].project = project }
pub fn Shelf.choose_letter(edit self, letter: Letter) { @jars[@bench].letter = letter }
pub fn Shelf.set_lamp(edit self, tier: Tier, lamp: Lamp) { @jars[@bench].jar.set_lamp(tier, lamp) }
pub fn Shelf.set_foil(edit self, take foil: Foil) { @jars[@bench].jar.set_foil(foil) }
pub fn Shelf.pass_hour(edit self) { @jars[@bench].jar.pass_hour() }
pub fn Shelf.take_photo(edit self) { @jars[@bench].album.add(photo.of(@on_bench().jar)) }

pub fn Shelf.bury(edit self, snack: Snack, patch: Patch) -> Bool {
  claim @bench == old @bench
  claim @on_bench().jar.sulfur()
    == old @on_bench().jar.sulfur() + (if result and snack == :egg { 420_000 } else { 0 })

  @jars[@bench].jar.bury(snack, patch)
}

pub fn Shelf.take_out(edit self, patch: Patch) -> List<Snack> {
  claim if result.is_empty() { identical(self, old self) }

  @jars[@bench].jar.take_out(patch)
}
