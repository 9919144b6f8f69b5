// What earlier versions of the page stored, and how to deal with a tab that still runs one.
//
// The first kept a lone jar. The next kept a shelf just as today's page does, but under keys that
// name no turn, so the cellar reads it like any other. Either then moves to new keys.
import bytes { Bytes }
import codec
import ../picture/album { Album }
import ../rules/design { Project }
import ../rules/jar { Jar }
import ../rules/letters { Letter }
import ../rules/recipe { usual_recipe }
import ../rules/shelving { Shelf }
import ../rules/specimen { Specimen }
import ./packing { Found }
import ./turns { Version }

// Such a tab keeps a mark while it has the shelf, and gives way to a request that repeats it.
pub const mark_key = "jar.turn"
pub const request_key = "jar.request"

pub fn ask_for_shelf() {
  if Storage.get(:local, mark_key) is some(mark) { _ = Storage.set(:local, request_key, mark) }
}

// Whether such a tab knows of this file, and so may remove it. No manifest should rely on one.
pub fn may_remove(key: Str) -> Bool { turns.owner_of(key) == turns.oldest }

// The lone jar's file, and its parting copy.
pub const file_key = "jar"
pub const parting_key = "jar.parting"

// Of two saves, the one with the larger `stamp` has the later change.
pub data Saved {
  jar: Jar,
  album: Album,
  is_paused: Bool,
  project: Project,
  letter: Letter,
  stamp: Int = 0,
}

pub Saved is Bytes

// It's none if there may be a jar that could be neither read nor set aside.
pub fn find_lone_jar() -> Found? {
  file = match await Storage.get_file(file_key) {
    :found(found) => found
    :missing => return newest(none) else Found {}
    :failed(_) => return none
  }

  filed = bytes.try_decode<Saved>(try await Files.read_bytes(file))
  if filed is none and not await Storage.set_file("{file_key}.unread", file) { return none }
  newest(filed) else Found { newly_unread: 1 }
}

fn newest(filed: Saved?) -> Found? {
  Saved { jar, album, is_paused, project, letter, stamp } =
    try (newer_parting_copy(filed?.stamp) else filed)
  only = Specimen { id: 1, name: "Jar 1", recipe: usual_recipe, jar, album, project, letter }
  Found {
    shelf: Shelf.holding([only], 1, 2),
    is_paused,
    version: Version { turn: turns.oldest, stamp },
  }
}

// The parting copy, if there's one that can be read and the file doesn't have all that it has.
fn newer_parting_copy(filed_stamp: Int?) -> Saved? {
  text = try Storage.get(:local, parting_key)
  parting = try bytes.try_decode<Saved>(try codec.from_base64(text))
  if filed_stamp is some(filed) and filed >= parting.stamp { return none }
  parting
}

// For when the shelf has been stored with this jar on it.
pub fn remove_lone_jar() {
  _ = Storage.set(:local, parting_key, none)
  _ = await Storage.set_file(file_key, none)
}
