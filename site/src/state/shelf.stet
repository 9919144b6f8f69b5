// The jar that's being tended, and the passing of its time.
import ../picture/album { Album }
import ../picture/photo as photos
import ../rules/grid { Patch }
import ../rules/jar { Jar }
import ../rules/light { Foil, Lamp, Tier }
import ../rules/snack { Snack }
import ./lapse
import ./saving

pub table Speed | label: Str | hours_a_second: F64 {
  slow          | "Slow"     | 6.0
  steady        | "Steady"   | 24.0
  fast          | "Fast"     | 96.0
}

// A slow device lets the jar fall behind, so that the page stays responsive.
const max_hours_a_frame = 6.0

const hours_between_photos = 6

pub var current = random_jar()
pub var album = Album(photos.of(@current))
pub var speed = Speed.steady
pub var is_paused = false

pub live photo = photos.of(@current)

// This changes whenever the jar does, and is far cheaper to compare.
pub live revision = (@current.hour, @edits)
var edits = 0

// Puts another jar on the shelf in place of this one.
pub fn put_up(jar: Jar, its_album: Album, starts_paused: Bool) {
  (@current, @album, @is_paused) = (jar, its_album, starts_paused)
  @edits += 1
}

fn random_jar() -> Jar { Jar(u32(Random.below(1_000_000_000))) }

pub fn fill_new_jar() {
  jar = random_jar()
  put_up(jar, Album(photos.of(jar)), false)
}

pub fn set_lamp(tier: Tier, lamp: Lamp) {
  @current.set_lamp(tier, lamp)
  @edits += 1
}

pub fn set_foil(foil: Foil) {
  @current.set_foil(foil)
  @edits += 1
}

pub fn bury(snack: Snack, patch: Patch) -> Bool {
  @edits += 1
  @current.bury(snack, patch)
}

pub fn take_photo() { @album.add(photos.of(@current)) }

pub fn set_speed(chosen: Speed) {
  @speed = chosen
  @is_paused = false
}

pub fn toggle_pause() { @is_paused = not @is_paused }

task pass_time {
  run while saving.is_ready and not @is_paused and not lapse.is_open

  var last_frame = await Window.next_frame(), hours_due = 0.0
  loop {
    now = await Window.next_frame()
    hours_due =
      min(hours_due + (now - last_frame) * @speed.hours_a_second / 1000.0, max_hours_a_frame)
    last_frame = now
    while hours_due >= 1.0 {
      @current.pass_hour()
      if @current.hour % hours_between_photos == 0 { take_photo() }
      hours_due -= 1.0
    }
  }
}
