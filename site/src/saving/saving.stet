// Keeps the shelf in the browser between visits. No time passes for it while the page is closed.
//
// Start here. The rest of the page uses only this file, and each file uses only those below it:
//
//   saving       decides when the shelf is read and when it's saved
//   cellar       reads it from the browser's storage, writes it there, and clears away old files
//   handover     asks other tabs for the shelf, and hears when one of them asks
//   older_pages  knows what earlier versions of the page stored
//   packing      turns a shelf into a manifest and a file for each jar, and back again
//   turns        puts the tabs' turns in order, and spells each turn's keys
//
// The last two are plain rules, with no vars and no storage.
import widgets/toasts
import ../rules/shelving { Shelf }
import ../state/hands
import ../state/lapse
import ../state/shelf
import ./cellar
import ./handover
import ./packing { Found, Manifest }
import ./turns { Version }

// A jar with its album is about two megabytes, so it isn't saved at every change.
const save_delay = 4s

pub type Whereabouts = on_its_way | here | in_another_tab

pub var whereabouts = Whereabouts.on_its_way

// The page waits for this, so that nobody works on a shelf that's about to be replaced.
pub live is_ready = @whereabouts == :here

pub live is_failing = @is_ready and (not @is_allowed or @has_save_failed)

// Storage may hold a shelf that couldn't be read, which mustn't be saved over. Or it may have no
// room even to mark this tab's turn.
type Access = unreadable | no_room | granted

var access = Access.unreadable
live is_allowed = @access == :granted

var has_changes = false
var has_save_failed = false

// The version of the latest change, or none until storage has been read.
var version: Version? = none

// The latest version that's known to be stored in either way.
var stored_version: Version? = none

// The files of the jars that couldn't be read, which are kept in case they can be.
var set_aside: List<Text> = []

// Takes the shelf from storage at the start of each of this tab's turns, and puts it back at the
// end.
task take_turns {
  loop {
    await until @whereabouts == :on_its_way
    await handover.begin()
    await open_storage()
    @whereabouts = :here

    await race(
      () => await handover.wait_until_wanted(),
      () => await Window.wait_for(["pagehide"]),
      () => await wait_for_room(),
    )
    @whereabouts = :in_another_tab
    lapse.close()
    hands.let_go()
    if @is_allowed and not leave_parting_copy() { await save() }
    handover.end()
  }
}

// Begins to save if a full disk comes to have room. It never returns.
fn wait_for_room() {
  loop {
    await until @access == :no_room
    await sleep(save_delay)
    await handover.mark()
    if handover.is_marked_on_file { await open_storage() }
  }
}

pub fn ask_for_shelf() {
  if @whereabouts == :in_another_tab { @whereabouts = :on_its_way }
}

// The Back button can bring back a page as it was left.
task ask_on_return {
  loop {
    await Window.wait_for(["pageshow"])
    ask_for_shelf()
  }
}

// Nothing else changes `access`. It's granted last, so that no other save can begin meanwhile.
fn open_storage() {
  @access = :unreadable
  found = await cellar.find() else return
  restore(found)
  if handover.is_marked_on_file {
    await catch_up_files(found)
    @access = :granted
  } else {
    @access = :no_room
  }
}

// Puts up the stored shelf if it's later. If not, this tab's may have changes that weren't stored.
fn restore(found: Found) {
  if @version is some(own) and found.version <= own { return }
  if found.newly_unread > 0 {
    toasts.show(news_of_unread(found), kind: :warning, duration: 0s)
  }

  (@version, @set_aside) = (found.version, found.set_aside)
  if found.shelf is some(saved) {
    shelf.put_up(saved, found.is_paused)
  } else if found.newly_unread > 0 {
    shelf.put_up(Shelf(shelf.fresh_seed(), first_id: found.next_id), false)
  }
}

fn news_of_unread(found: Found) -> Text {
  match (found.newly_unread, found.shelf is none) {
    (1, true) => "Your saved jar couldn't be read, so here is a new one."
    (_, true) => "Your saved jars couldn't be read, so here is a new one."
    (1, false) => "A jar couldn't be read, so it has been set aside."
    (count, false) => "{count} jars couldn't be read, so they have been set aside."
  }
}

// If this waited for a change, the parting copy could grow from one short visit to the next.
fn catch_up_files(found: Found) {
  if found.shelf is not none and snapshot().entries.any(entry => entry.update is not none) {
    await save()
  }
}

// A shelf that mayn't be saved gets no stamp, so that it never counts as later than the stored one.
task notice_changes {
  run while @is_ready and @is_allowed
  restart on shelf.revision, shelf.is_paused

  @version = Version { turn: handover.current, stamp: stamp() + 1 }
  @has_changes = true
}

fn stamp() -> Int { @version?.stamp else 0 }

task save_changes {
  run while @is_ready and @is_allowed

  var next_id = copy shelf.whole.next_id
  loop {
    await until @has_changes

    // A new jar gets its file at once, since until then a twin relies on another's.
    await race(
      () => await sleep(save_delay),
      () => await page_may_go(),
      () => await until shelf.whole.next_id != next_id,
    )
    (@has_changes, next_id) = (false, shelf.whole.next_id)
    await save()
  }
}

// This has a task of its own, since the page may go while the file is being written.
task part_when_hidden {
  run while @is_ready and @is_allowed

  loop {
    await page_may_go()
    _ = leave_parting_copy()
  }
}

// Returns false if there are still changes that aren't stored.
fn leave_parting_copy() -> Bool {
  if @stored_version == @version { return true }
  is_left = cellar.leave_parting_copy(snapshot())
  if is_left { @stored_version = @version }
  is_left
}

// A hidden page may be closed with no further warning.
fn page_may_go() { await Window.wait_for(["visibilitychange"]) }

fn snapshot() -> Manifest {
  Manifest {
    ..cellar.pack(shelf.whole, stamp()),
    is_paused: shelf.is_paused,
    set_aside: @set_aside,
  }
}

fn save() {
  filed_version = copy @version
  is_stored = await cellar.store(snapshot())
  @has_save_failed = not is_stored and not handover.is_cut_short()
  if is_stored and filed_version == @version { @stored_version = filed_version }
}
