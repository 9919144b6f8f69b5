// There's one saved shelf, so a browser's tabs take turns with it. The latest to ask gets it.
//
// A turn is marked in two places. The mark among the files is the one that keeps the shelf safe.
// The one in localStorage can be removed even as a page goes, so it tells the next tab when to stop
// waiting. That storage may be full, though, and a tab that has stalled sees it as it used to be.
import storage
import ./older_pages
import ./turns { Turn, owner_if }

// A tab that has crashed or stalled never answers.
const patience = 1s

// This tab's turn, or its last one.
pub var current = turns.oldest

// Until it's marked among the files, an earlier turn may clear away those that this one reads.
pub var is_marked_on_file = false
var is_marked_locally = false

// The latest turn that's been seen among the files.
var last_on_file = turns.oldest

var outside_changes = 0
live other_tabs = storage.watch(turns.prefix, on.outside_change: @outside_changes += 1)

pub fn stored_files() -> List<(Text, File)>? {
  files = try await Storage.files(turns.prefix)
  @last_on_file = turns.latest(files.map(((key, _)) => key))
  files
}

// Begins this tab's turn, and waits for any other tab to end its own.
pub fn begin() {
  asked_at = Clock.now().ms()
  _ = await stored_files()
  last = max(max(@current, @last_on_file), turns.latest(Storage.keys(:local)))
  @current = Turn.after(last, asked_at, Clock.now().ms(), Random.below(1_000_000_000))
  await mark()
}

// The marks ask any other tab to stop.
pub fn mark() {
  older_pages.ask_for_shelf()
  @is_marked_locally = Storage.set(:local, @current.mark_key(), "")
  @is_marked_on_file =
    await Storage.set_file(@current.mark_key(), Files.from_bytes("mark", "text/plain", []))
  if not @is_marked_on_file and not @is_marked_locally { return }
  await race(() => await sleep(patience), () => await wait_until_free())
  for key in earlier_marks() { _ = Storage.set(:local, key, none) }
}

// If localStorage is full, there's no telling whether another tab has the shelf.
fn wait_until_free() {
  while not @is_marked_locally or not earlier_marks().is_empty() {
    await Window.wait_for(["storage"])
  }
}

fn earlier_marks() -> List<Text> {
  Storage.keys(:local).filter(
    key => key == older_pages.mark_key or (owner_if(:mark, key) is some(owner) and owner < @current)
  )
}

// Whether another tab has stopped waiting for this one, or the site's data has been cleared. The
// answer may be out of date, so it can't be what keeps another tab's shelf safe.
pub fn is_cut_short() -> Bool {
  @is_marked_locally and Storage.get(:local, @current.mark_key()) is none
}

// Waits until another tab asks for the shelf, or has taken it without an answer. A frozen tab
// misses that, so it looks again when it's shown.
pub fn wait_until_wanted() {
  loop {
    heard = copy @outside_changes
    if is_cut_short() or turns.latest(Storage.keys(:local)) > @current { return }
    _ = await stored_files()
    await race(
      () => await until @outside_changes != heard or @last_on_file > @current,
      () => await Window.wait_for(["visibilitychange"]),
    )
    if @last_on_file > @current { return }
  }
}

pub fn end() { _ = Storage.set(:local, @current.mark_key(), none) }
