// Where the shelf is stored in the browser.
//
// A jar's file is never rewritten. A save writes new files for the jars that have changed, then the
// manifest, and only then removes the old files. So however it's cut short, the shelf is whole.
import bytes { Anywhere, Bytes }
import codec
import ../rules/packing { Entry, Filed, Manifest, seal, unseal }
import ../rules/shelving { Shelf }
import ../rules/specimen { Specimen }
import ./lone_jar
import ./turn

pub const manifest_key = "shelf"
const jar_prefix = "shelf.jar."

// A browser drops a file that's still being written when its page goes, but it stores text at once.
// So a page that's going leaves any unsaved changes as text, which is called its parting copy.
pub const parting_key = "shelf.parting"

// The files that are known to be stored, and that a manifest may therefore rely on.
var filed: Filed = Map()

// What was stored. `shelf` is none if there's no jar, or none that could be read.
pub data Found {
  shelf: Shelf? = none,
  is_paused: Bool = false,
  stamp: Int = 0,
  next_id: Int = 1,
  set_aside: List<Text> = [],
  newly_unread: Int = 0,
}

// It's none if the browser won't say what it has, which then mustn't be saved over.
pub fn find() -> Found? {
  @filed.clear()
  on_file = match await Storage.get_file(manifest_key) {
    :found(file) => await read_sealed<Manifest>(file)
    :missing => none
    :failed(_) => return none
  }

  files = try await Storage.files(jar_prefix)
  if (newer_parting_copy(on_file?.stamp) else on_file) is some(manifest) {
    return await open(manifest, files)
  }

  if files.is_empty() { return await lone_jar.find() }

  // The manifest is lost, so each jar comes back from its newest file. The time is later than any
  // stamp or id that they may have.
  now = Clock.now().ms()
  keys = files.map(((key, _)) => key).reversed()
  found = await open(Manifest { stamp: now, next_id: now, set_aside: keys }, files)
  Found { ..found, newly_unread: found.set_aside.size }
}

fn open(manifest: Manifest, files: List<(Text, File)>) -> Found {
  for (key, file) in files {
    if manifest.files().has(key) and await read_sealed<Specimen>(file) is some(specimen) {
      @filed[key] = specimen
    }
  }

  packing.Unpacked { shelf, set_aside, newly_unread } = packing.unpack(manifest, @filed)
  Manifest { is_paused, stamp, next_id, .. } = manifest
  Found { shelf, is_paused, stamp, next_id, set_aside, newly_unread }
}

fn read_sealed<T: Bytes<Anywhere> + Owned>(file: File) -> T? {
  unseal<T>(try await Files.read_bytes(file))
}

// The parting copy, if there's one that can be read and the files don't have all that it has.
fn newer_parting_copy(filed_stamp: Int?) -> Manifest? {
  parting = try unseal<Manifest>(try codec.from_base64(try Storage.get(:local, parting_key)))
  if filed_stamp is some(stamp) and stamp >= parting.stamp { return none }
  parting
}

pub fn pack(shelf: Shelf, stamp: Int) -> Manifest { packing.pack(shelf, @filed, stamp) }

pub fn leave_parting_copy(manifest: Manifest) -> Bool {
  turn.is_ours() and Storage.set(:local, parting_key, codec.base64(seal(manifest)))
}

// Stores a manifest, with a new file in place of each update. Returns false if it couldn't.
pub fn store(take manifest: Manifest) -> Bool {
  var fresh: Filed = Map()
  for edit entry in manifest.entries {
    if entry.update is none { continue }
    specimen = packing.unpack_jar(entry, @filed, manifest.loose_photos)
      else panic("a jar that has just been packed can be unpacked")

    // A jar's keys sort by age, and no two tries share one.
    key = "{jar_prefix}{specimen.id}.{manifest.stamp.zero_pad(16)}.{Random.below(1_000_000_000)}"
    fresh[key] = specimen
    entry = Entry { file: key, update: none }
  }

  manifest.loose_photos.clear()
  if not await write_all(fresh, manifest) {
    for key in fresh.keys() { _ = await Storage.set_file(key, none) }
    return false
  }

  needed = manifest.files()
  @filed.retain((key, _) => needed.has(key))
  for key, specimen in fresh { @filed[key] = specimen }

  // A later parting copy may still rely on the old files.
  if turn.is_ours() and newer_parting_copy(manifest.stamp) is none { await keep_only(needed) }
  true
}

fn write_all(fresh: Filed, manifest: Manifest) -> Bool {
  for key, specimen in fresh {
    if not await write(key, seal(specimen)) { return false }
  }

  await write(manifest_key, seal(manifest))
}

fn write(key: Text, contents: List<u8>) -> Bool {
  turn.is_ours()
    and await Storage.set_file(key, Files.from_bytes(key, "application/octet-stream", contents))
}

fn keep_only(needed: List<Text>) {
  _ = Storage.set(:local, parting_key, none)
  await lone_jar.clear_away()
  files = await Storage.files(jar_prefix) else return
  for (key, _) in files {
    if turn.is_ours() and not needed.has(key) { _ = await Storage.set_file(key, none) }
  }
}
