// Keeps the jar in the browser between visits. No time passes for it while the page is closed.
import bytes { Bytes }
import widgets/toasts
import ../picture/album { Album }
import ../rules/jar { Jar }
import ../rules/letters { Letter }
import ./project { Project }
import ./shelf

pub const storage_key = "jar"

// A jar with its album is about two megabytes, so it isn't saved at every change.
const save_delay = 4s

pub data Saved { jar: Jar, album: Album, is_paused: Bool, project: Project, letter: Letter }
pub Saved is Bytes

// The page waits for this, so that nobody starts on a jar that's about to be replaced.
pub var is_ready = false

var is_allowed = false
var has_changes = false
var has_warned = false

task restore {
  match await Storage.get_file(storage_key) {
    :found(file) => await restore_from(file)
    :missing => @is_allowed = true
    // There may be a jar there all the same, and this one mustn't take its place.
    :failed(_) => warn()
  }

  @is_ready = true
}

fn restore_from(file: File) {
  contents = await Files.read_bytes(file) else return warn()
  if bytes.try_decode<Saved>(contents) is some(saved) {
    shelf.put_up(saved.jar, saved.album, saved.is_paused)
    project.choose(saved.project)
    project.choose_letter(saved.letter)
    @is_allowed = true
  } else {
    toasts.show("Your saved jar couldn't be read, so here is a new one.", kind: :warning)
    @is_allowed = await Storage.set_file("{storage_key}.unread", file)
  }
}

task notice_changes {
  run while @is_ready
  restart on shelf.revision, shelf.is_paused, project.chosen, project.letter

  @has_changes = true
}

task save_changes {
  run while @is_allowed

  loop {
    await until @has_changes
    await race(
      () => await sleep(save_delay),
      () => await Window.wait_for(["visibilitychange", "pagehide"]),
    )
    @has_changes = false
    await save()
  }
}

fn save() {
  saved = Saved {
    jar: shelf.current,
    album: shelf.album,
    is_paused: shelf.is_paused,
    project: project.chosen,
    letter: project.letter,
  }

  file = Files.from_bytes(storage_key, "application/octet-stream", bytes.encode(saved))
  if not await Storage.set_file(storage_key, file) { warn() }
}

fn warn() {
  if @has_warned { return }
  @has_warned = true
  toasts.show("This browser isn't saving your jar, so it won't be here next time.", kind: :error)
}
