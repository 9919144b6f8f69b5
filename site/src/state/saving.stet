// Keeps the jar in the browser between visits. No time passes for it while the page is closed.
import bytes { Bytes }
import codec
import widgets/toasts
import ../picture/album { Album }
import ../rules/design { Project }
import ../rules/jar { Jar }
import ../rules/letters { Letter }
import ../rules/recipe { usual_recipe }
import ../rules/shelving { Shelf }
import ../rules/specimen { Specimen }
import ./hands
import ./lapse
import ./project
import ./shelf
import ./turn

pub const storage_key = "jar"

// A browser drops a file that's still being written when its page goes, but it stores text at once.
// So a page that's going leaves any unsaved jar as text, which is called its parting copy.
pub const parting_key = "jar.parting"

// A jar with its album is about two megabytes, so it isn't saved at every change.
const save_delay = 4s

// Of two saves, the one with the larger `stamp` has the later change.
pub data Saved {
  jar: Jar,
  album: Album,
  is_paused: Bool,
  project: Project,
  letter: Letter,
  stamp: Int = 0,
}

pub Saved is Bytes

pub type Whereabouts = on_its_way | here | in_another_tab

pub var whereabouts = Whereabouts.on_its_way

// The page waits for this, so that nobody works on a jar that's about to be replaced.
pub live is_ready = @whereabouts == :here

pub live is_failing = @is_ready and (not @is_allowed or @has_save_failed)

// This is false if storage may hold a jar that couldn't be read, which mustn't be saved over.
var is_allowed = false
var has_changes = false
var has_save_failed = false

// The stamps of the latest change, and of the latest that's known to be stored in either way.
var stamp = 0
var stored_stamp = 0

// Takes the jar from storage at the start of each of this tab's turns, and puts it back at the end.
task take_turns {
  loop {
    await until @whereabouts == :on_its_way
    await turn.begin()
    await restore()
    @whereabouts = :here

    await race(() => await turn.wait_until_wanted(), () => await Window.wait_for(["pagehide"]))
    @whereabouts = :in_another_tab
    lapse.close()
    hands.let_go()
    if @is_allowed and not leave_parting_copy() { await save() }
    turn.end()
  }
}

pub fn ask_for_jar() {
  if @whereabouts == :in_another_tab { @whereabouts = :on_its_way }
}

// The Back button can bring back a page as it was left.
task ask_on_return {
  loop {
    await Window.wait_for(["pageshow"])
    ask_for_jar()
  }
}

fn restore() {
  @is_allowed = false
  match await Storage.get_file(storage_key) {
    :found(file) => await restore_from(file)
    :missing => {
      _ = put_up_newest(none)
      @is_allowed = true
    }
    // There may be a jar there all the same, and this one mustn't take its place.
    :failed(_) => {}
  }
}

fn restore_from(file: File) {
  contents = await Files.read_bytes(file) else return
  filed = bytes.try_decode<Saved>(contents)
  if not put_up_newest(filed) {
    toasts.show("Your saved jar couldn't be read, so here is a new one.", kind: :warning)
  }

  @is_allowed = filed is not none or await Storage.set_file("{storage_key}.unread", file)
}

// Returns false if there's neither a jar from the file nor a parting copy.
fn put_up_newest(filed: Saved?) -> Bool {
  saved = newer_parting_copy(filed?.stamp) else filed else return false

  // This tab may have a later jar from its last turn, which the browser wouldn't store.
  if saved.stamp < @stamp { return true }
  Saved { jar, album, letter, .. } = saved
  only = Specimen {
    id: 1,
    name: "Jar 1",
    recipe: usual_recipe,
    jar,
    album,
    project: saved.project,
    letter,
  }

  shelf.put_up(Shelf.holding([only], 1, 2) else panic("one jar makes a shelf"), saved.is_paused)
  @stamp = saved.stamp
  true
}

// The parting copy, if there's one that can be read and the file doesn't have all that it has.
fn newer_parting_copy(filed_stamp: Int?) -> Saved? {
  text = try Storage.get(:local, parting_key)
  parting = try bytes.try_decode<Saved>(try codec.from_base64(text))
  if filed_stamp is some(filed) and filed >= parting.stamp { return none }
  parting
}

// A jar that mayn't be saved gets no stamp, so that it never counts as later than the stored one.
task notice_changes {
  run while @is_ready and @is_allowed
  restart on shelf.revision, shelf.is_paused

  // The time puts two tabs' changes in order. A stamp rises even if the clock is set back.
  @stamp = max(Clock.now().ms(), @stamp + 1)
  @has_changes = true
}

task save_changes {
  run while @is_ready and @is_allowed

  loop {
    await until @has_changes
    await race(() => await sleep(save_delay), () => await page_may_go())
    @has_changes = false
    await save()
  }
}

// This has a task of its own, since the page may go while the file is being written.
task part_when_hidden {
  run while @is_ready and @is_allowed

  loop {
    await page_may_go()
    _ = leave_parting_copy()
  }
}

// Returns false if there are still changes that aren't stored.
fn leave_parting_copy() -> Bool {
  if @stored_stamp == @stamp { return true }
  is_left = turn.is_ours() and Storage.set(:local, parting_key, codec.base64(snapshot()))
  if is_left { @stored_stamp = @stamp }
  is_left
}

// A hidden page may be closed with no further warning.
fn page_may_go() { await Window.wait_for(["visibilitychange"]) }

fn snapshot() -> List<u8> {
  bytes.encode(Saved {
    jar: shelf.current,
    album: shelf.album,
    is_paused: shelf.is_paused,
    project: project.chosen,
    letter: project.letter,
    stamp: @stamp,
  })
}

fn save() {
  if not turn.is_ours() { return }
  filed_stamp = copy @stamp
  file = Files.from_bytes(storage_key, "application/octet-stream", snapshot())
  @has_save_failed = not await Storage.set_file(storage_key, file)
  if @has_save_failed { return }
  @stored_stamp = max(@stored_stamp, filed_stamp)
  if turn.is_ours() and newer_parting_copy(filed_stamp) is none {
    _ = Storage.set(:local, parting_key, none)
  }
}
