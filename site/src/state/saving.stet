// Keeps the shelf in the browser between visits. No time passes for it while the page is closed.
import widgets/toasts
import ../rules/packing { Manifest }
import ../rules/shelving { Shelf }
import ./cellar { Found }
import ./hands
import ./lapse
import ./shelf
import ./turn

// A jar with its album is about two megabytes, so it isn't saved at every change.
const save_delay = 4s

pub type Whereabouts = on_its_way | here | in_another_tab

pub var whereabouts = Whereabouts.on_its_way

// The page waits for this, so that nobody works on a shelf that's about to be replaced.
pub live is_ready = @whereabouts == :here

pub live is_failing = @is_ready and (not @is_allowed or @has_save_failed)

// This is false if storage may hold a shelf that couldn't be read, which mustn't be saved over.
var is_allowed = false
var has_changes = false
var has_save_failed = false

// The stamps of the latest change, and of the latest that's known to be stored in either way.
var stamp = 0
var stored_stamp = 0

// The files of the jars that couldn't be read, which are kept in case they can be.
var set_aside: List<Text> = []

// Takes the shelf from storage at the start of each of this tab's turns, and puts it back at the
// end.
task take_turns {
  loop {
    await until @whereabouts == :on_its_way
    await turn.begin()
    await restore()
    @whereabouts = :here

    await race(() => await turn.wait_until_wanted(), () => await Window.wait_for(["pagehide"]))
    @whereabouts = :in_another_tab
    lapse.close()
    hands.let_go()
    if @is_allowed and not leave_parting_copy() { await save() }
    turn.end()
  }
}

pub fn ask_for_jar() {
  if @whereabouts == :in_another_tab { @whereabouts = :on_its_way }
}

// The Back button can bring back a page as it was left.
task ask_on_return {
  loop {
    await Window.wait_for(["pageshow"])
    ask_for_jar()
  }
}

fn restore() {
  @is_allowed = false
  found = await cellar.find() else return
  @is_allowed = true

  // This tab may have a later shelf from its last turn, which the browser wouldn't store.
  if found.stamp < @stamp { return }
  if found.newly_unread > 0 {
    toasts.show(news_of_unread(found), kind: :warning, duration: 0s)
  }

  (@stamp, @set_aside) = (found.stamp, found.set_aside)
  if found.shelf is some(saved) {
    shelf.put_up(saved, found.is_paused)

    // The files catch up now, or the parting copy could grow from one short visit to the next.
    if snapshot().entries.any(entry => entry.update is not none) { await save() }
  } else if found.newly_unread > 0 {
    shelf.put_up(Shelf(shelf.fresh_seed(), first_id: found.next_id), false)
  }
}

fn news_of_unread(found: Found) -> Text {
  match (found.newly_unread, found.shelf is none) {
    (1, true) => "Your saved jar couldn't be read, so here is a new one."
    (_, true) => "Your saved jars couldn't be read, so here is a new one."
    (1, false) => "A jar couldn't be read, so it has been set aside."
    (count, false) => "{count} jars couldn't be read, so they have been set aside."
  }
}

// A shelf that mayn't be saved gets no stamp, so that it never counts as later than the stored one.
task notice_changes {
  run while @is_ready and @is_allowed
  restart on shelf.revision, shelf.is_paused

  // A tab that slept through losing its turn mustn't outrank the one that has the shelf.
  if not turn.is_ours() { return }

  // The time puts two tabs' changes in order. A stamp rises even if the clock is set back.
  @stamp = max(Clock.now().ms(), @stamp + 1)
  @has_changes = true
}

task save_changes {
  run while @is_ready and @is_allowed

  var next_id = copy shelf.whole.next_id
  loop {
    await until @has_changes

    // A new jar gets its file at once, since until then a twin relies on another's.
    await race(
      () => await sleep(save_delay),
      () => await page_may_go(),
      () => await until shelf.whole.next_id != next_id,
    )
    (@has_changes, next_id) = (false, shelf.whole.next_id)
    await save()
  }
}

// This has a task of its own, since the page may go while the file is being written.
task part_when_hidden {
  run while @is_ready and @is_allowed

  loop {
    await page_may_go()
    _ = leave_parting_copy()
  }
}

// Returns false if there are still changes that aren't stored.
fn leave_parting_copy() -> Bool {
  if @stored_stamp == @stamp { return true }
  is_left = cellar.leave_parting_copy(snapshot())
  if is_left { @stored_stamp = @stamp }
  is_left
}

// A hidden page may be closed with no further warning.
fn page_may_go() { await Window.wait_for(["visibilitychange"]) }

fn snapshot() -> Manifest {
  Manifest { ..cellar.pack(shelf.whole, @stamp), is_paused: shelf.is_paused, set_aside: @set_aside }
}

fn save() {
  filed_stamp = copy @stamp
  is_stored = await cellar.store(snapshot())
  @has_save_failed = not is_stored and turn.is_ours()
  if is_stored { @stored_stamp = max(@stored_stamp, filed_stamp) }
}
