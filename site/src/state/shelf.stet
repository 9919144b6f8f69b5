// The shelf of jars, and the passing of time for the one that's on the bench.
import ../rules/design { Project }
import ../rules/grid { Patch }
import ../rules/letters { Letter }
import ../rules/light { Foil, Lamp, Tier }
import ../rules/recipe { Recipe }
import ../rules/shelving { Shelf }
import ../rules/snack { Snack }
import ../rules/specimen { Name }
import ../saving/saving
import ./hands
import ./lapse
import ./tracked { Tracked }

pub table Speed | label: Str | hours_a_second: F64 {
  slow          | "Slow"     | 6.0
  steady        | "Steady"   | 24.0
  fast          | "Fast"     | 96.0
}

pub table MudSource | label: Str {
  fresh             | "Fresh"
  same              | "Same as this jar"
}

// A slow device lets the jar fall behind, so that the page stays responsive.
const max_hours_a_frame = 6.0

const hours_between_photos = 6

// The shelf is saved whenever its revision rises, and no change to it can leave that out.
var kept = Tracked(Shelf(fresh_seed()))
pub live whole = @kept.value
pub live revision = @kept.revision

pub var speed = Speed.steady
pub var is_paused = false

// Puts up another shelf in place of this one.
pub fn put_up(shelf: Shelf, starts_paused: Bool) {
  @kept.change(it => it = shelf)
  start_on_another_jar(starts_paused)
}

// Nothing that was going on with the last jar may carry over to the one that's now on the bench.
fn start_on_another_jar(starts_paused: Bool) {
  lapse.close()
  hands.let_go()
  @is_paused = starts_paused
}

pub fn fresh_seed() -> u32 { u32(Random.below(1_000_000_000)) }

pub fn fill_jar(recipe: Recipe, mud: MudSource) {
  seed = match mud {
    :fresh => fresh_seed()
    :same => @whole.on_bench().jar.seed
  }

  if @kept.try_change(it => it.fill_jar(seed, recipe)) { start_on_another_jar(false) }
}

pub fn bring_to_bench(id: Int) {
  if @kept.try_change(it => it.bring_to_bench(id)) { start_on_another_jar(true) }
}

// Returns false if the shelf is full.
pub fn copy_jar() -> Bool { @kept.try_change(it => it.copy_jar()) }

pub fn tip_out(id: Int) {
  if @kept.try_change(it => it.tip_out(id)) { start_on_another_jar(true) }
}

pub fn rename(name: Name) { @kept.change(it => it.rename(name)) }
pub fn choose_project(project: Project) { @kept.change(it => it.choose_project(project)) }
pub fn choose_letter(letter: Letter) { @kept.change(it => it.choose_letter(letter)) }
pub fn set_lamp(tier: Tier, lamp: Lamp) { @kept.change(it => it.set_lamp(tier, lamp)) }
pub fn set_foil(foil: Foil) { @kept.change(it => it.set_foil(foil)) }

pub fn bury(snack: Snack, patch: Patch) -> Bool { @kept.try_change(it => it.bury(snack, patch)) }

pub fn take_out(patch: Patch) -> List<Snack> {
  var taken = List<Snack>()
  _ = @kept.try_change(it => {
    taken = it.take_out(patch)
    not taken.is_empty()
  })

  taken
}

pub fn take_photo() { @kept.change(it => it.take_photo()) }

pub fn set_speed(chosen: Speed) {
  @speed = chosen
  @is_paused = false
}

pub fn toggle_pause() { @is_paused = not @is_paused }

task pass_time {
  run while saving.is_ready and not @is_paused and not lapse.is_open

  var last_frame = await Window.next_frame(), hours_due = 0.0
  loop {
    now = await Window.next_frame()
    hours_due =
      min(hours_due + (now - last_frame) * @speed.hours_a_second / 1000.0, max_hours_a_frame)
    last_frame = now
    while hours_due >= 1.0 {
      @kept.change(it => it.pass_hour())

      // Reading `@whole` here would keep this hour's jar, so the next hour would have to copy it.
      if @kept.value.on_bench().jar.hour % hours_between_photos == 0 { take_photo() }
      hours_due -= 1.0
    }
  }
}
