// Where the shelf is stored in the browser.
//
// A jar's file is never rewritten. A save writes new files for the jars that have changed, then the
// manifest, and only then removes the old files. So however it's cut short, the shelf is whole.
//
// A browser drops a file that's still being written when its page goes, but it stores text at once.
// So a page that's going leaves any unsaved changes as text, which is called its parting copy.
import bytes { Anywhere, Bytes }
import codec
import ../rules/shelving { Shelf }
import ../rules/specimen { Specimen }
import ./handover
import ./older_pages
import ./packing { Entry, Filed, Found, Manifest, seal, unseal }
import ./turns { Turn, Version, owner_if }

// The files that are known to be stored, and that a manifest may therefore rely on.
var filed: Filed = Map()

// A manifest, with the turn that stored it. It's none if it's lost.
data Record { turn: Turn = turns.oldest, manifest: Manifest? = none }

fn Record.version(self) -> Version { Version { turn: @turn, stamp: @manifest?.stamp else -1 } }

// It's none if the browser won't say what it has, which then mustn't be saved over.
pub fn find() -> Found? {
  @filed.clear()

  // This is read first, so that it can't be newer than the list of the files that it relies on.
  parting = last_parting_copy()
  files = try await handover.stored_files()
  on_file = await last_manifest(files)
  newest = if parting.version() > on_file.version() { parting } else { on_file }
  if newest.manifest is some(manifest) { return await open(newest.turn, manifest, files) }

  keys = files.map(((key, _)) => key).filter(key => owner_if(:jar, key) is not none)
  if keys.is_empty() { return await older_pages.find_lone_jar() }

  // The manifest is lost, so each jar comes back from its newest file. The time is later than any
  // stamp or id that they may have.
  now = Clock.now().ms()
  stand_in = Manifest { stamp: now, next_id: now, set_aside: keys.reversed() }
  found = await open(newest.turn, stand_in, files)
  Found { ..found, newly_unread: found.set_aside.size }
}

fn open(owner: Turn, manifest: Manifest, files: List<(Text, File)>) -> Found {
  for (key, file) in files {
    if manifest.files().has(key) and await read_sealed<Specimen>(file) is some(specimen) {
      @filed[key] = specimen
    }
  }

  packing.Unpacked { shelf, set_aside, newly_unread } = packing.unpack(manifest, @filed)
  @filed.retain((key, _) => not older_pages.may_remove(key))
  Manifest { is_paused, stamp, next_id, .. } = manifest
  Found {
    shelf,
    is_paused,
    version: Version { turn: owner, stamp },
    next_id,
    set_aside,
    newly_unread,
  }
}

fn read_sealed<T: Bytes<Anywhere> + Owned>(file: File) -> T? {
  unseal<T>(try await Files.read_bytes(file))
}

fn last_manifest(files: List<(Text, File)>) -> Record {
  for (key, file) in reverse files {
    if owner_if(:manifest, key) is some(owner) {
      return Record { turn: owner, manifest: await read_sealed<Manifest>(file) }
    }
  }

  Record {}
}

// A copy that can't be read is passed over.
fn last_parting_copy() -> Record {
  for key in reverse Storage.keys(:local) {
    if owner_if(:parting_copy, key) is some(owner) and read_parting_copy(key) is some(manifest) {
      return Record { turn: owner, manifest }
    }
  }

  Record {}
}

fn read_parting_copy(key: Str) -> Manifest? {
  unseal<Manifest>(try codec.from_base64(try Storage.get(:local, key)))
}

fn remove_earlier_parting_copies() {
  for key in Storage.keys(:local) {
    if owner_if(:parting_copy, key) is some(owner) and owner < handover.current {
      _ = Storage.set(:local, key, none)
    }
  }
}

pub fn pack(shelf: Shelf, stamp: Int) -> Manifest { packing.pack(shelf, @filed, stamp) }

pub fn leave_parting_copy(manifest: Manifest) -> Bool {
  is_left = not handover.is_cut_short()
    and Storage.set(:local, handover.current.parting_key(), codec.base64(seal(manifest)))
  if is_left { remove_earlier_parting_copies() }
  is_left
}

// Stores a manifest, with a new file in place of each update. Returns false if it couldn't.
pub fn store(take manifest: Manifest) -> Bool {
  fresh = move_updates_to_files(edit manifest)
  if not await write_all(fresh, manifest) {
    await remove_files(fresh.keys())
    return false
  }

  note_as_filed(fresh, manifest)
  await clear_away_all_but(manifest)
  true
}

// Returns the new files, which have yet to be written.
fn move_updates_to_files(edit manifest: Manifest) -> Filed {
  var fresh: Filed = Map()
  for edit entry in manifest.entries {
    if entry.update is none { continue }
    specimen = packing.unpack_specimen(entry, @filed, manifest.loose_photos)
      else panic("a jar that has just been packed can be unpacked")
    key = handover.current.jar_key(specimen.id, manifest.stamp, Random.below(1_000_000_000))
    fresh[key] = specimen
    entry = Entry { file: key, update: none }
  }

  manifest.loose_photos.clear()
  fresh
}

fn write_all(fresh: Filed, manifest: Manifest) -> Bool {
  for key, specimen in fresh {
    if not await write(key, seal(specimen)) { return false }
  }

  await write(handover.current.manifest_key(), seal(manifest))
}

fn write(key: Text, contents: List<u8>) -> Bool {
  not handover.is_cut_short()
    and await Storage.set_file(key, Files.from_bytes(key, "application/octet-stream", contents))
}

fn note_as_filed(fresh: Filed, manifest: Manifest) {
  needed = manifest.files()
  @filed.retain((key, _) => needed.has(key))
  for key, specimen in fresh { @filed[key] = specimen }
}

// Removes whatever this manifest has replaced, now that it's stored.
fn clear_away_all_but(manifest: Manifest) {
  // A later parting copy may still rely on the old files.
  parting_key = handover.current.parting_key()
  if read_parting_copy(parting_key) is some(parting) and parting.stamp > manifest.stamp { return }

  needed = manifest.files() + [handover.current.manifest_key()]
  remove_earlier_parting_copies()
  _ = Storage.set(:local, parting_key, none)
  await older_pages.remove_lone_jar()
  files = await handover.stored_files() else return
  await remove_files(handover.current.leftovers(files.map(((key, _)) => key), needed))
}

fn remove_files(keys: List<Text>) {
  for key in keys { _ = await Storage.set_file(key, none) }
}
