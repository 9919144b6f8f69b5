// How a shelf is stored: a file for each jar, and a manifest that lists them.
//
// A manifest also holds whatever the files don't have yet. It leaves out the photos that they do
// have, so that it stays small enough to be stored at once as the page goes.
import bytes { Anywhere, Bytes }
import crc
import ../picture/album { Album }
import ../picture/photo { Photo }
import ../rules/shelving { Shelf, max_jars }
import ../rules/specimen { Specimen }
import ./turns { Version }

// What each file holds, by its key.
pub type Filed = Map<Text, Specimen>

// Of one turn's manifests, the one with the largest `stamp` has the latest change. `set_aside` has
// the keys of the files that couldn't be read.
pub data Manifest {
  stamp: Int,
  entries: List<Entry> = [],
  loose_photos: List<Photo> = [],
  bench_id: Int? = none,
  next_id: Int = 1,
  is_paused: Bool = true,
  set_aside: List<Text> = [],
}

pub Manifest is Bytes

// A jar is just as its file has it, unless there's an update.
pub data Entry { file: Text?, update: Update? }

// The whole of a jar, but with only the first photo in its album.
pub data Update { specimen: Specimen, later_photos: List<PhotoPlace> }

// A position in the album of the entry's file, or in the manifest's loose photos.
pub type PhotoPlace = filed(Int) | loose(Int)

pub fn Manifest.files(self) -> List<Text> { @entries.filter_map(entry => entry.file) + @set_aside }

pub fn pack(shelf: Shelf, filed: Filed, stamp: Int) -> Manifest {
  var entries = List<Entry>(), loose_photos = List<Photo>()
  for specimen in shelf.specimens {
    entries.push(pack_specimen(specimen, filed, edit loose_photos))
  }

  Manifest { stamp, entries, loose_photos, bench_id: shelf.on_bench().id, next_id: shelf.next_id }
}

fn pack_specimen(specimen: Specimen, filed: Filed, edit loose_photos: List<Photo>) -> Entry {
  file = closest_file(specimen, filed)
  base = in_file(file, filed)
  if base == specimen { return Entry { file, update: none } }

  var later_photos = List<PhotoPlace>()
  for frame in specimen.album.frames[1..] {
    if base is some(earlier) and position_of(frame.photo, earlier.album) is some(at) {
      later_photos.push(:filed(at))
    } else if loose_photos.find(frame.photo) is some(at) {
      later_photos.push(:loose(at))
    } else {
      later_photos.push(:loose(loose_photos.size))
      loose_photos.push(frame.photo)
    }
  }

  first_only = Specimen { ..specimen, album: Album(specimen.album.frames[0].photo) }
  Entry { file, update: Update { specimen: first_only, later_photos } }
}

// A jar relies on its own file alone. A twin that has none yet borrows the one with most of its
// photos.
fn closest_file(specimen: Specimen, filed: Filed) -> Text? {
  for file, other in filed {
    if other.id == specimen.id { return file }
  }

  var closest: Text? = none, most = 0
  for file, other in filed {
    shared =
      specimen.album.frames[1..].count(frame => position_of(frame.photo, other.album) is not none)
    if shared > most { (closest, most) = (file, shared) }
  }

  closest
}

fn in_file(file: Text?, filed: Filed) -> read Specimen? { filed.get(try file) }

fn position_of(photo: Photo, album: Album) -> Int? {
  album.frames.find_where(frame => frame.photo == photo)
}

// What a visit finds in storage. `shelf` is none if there's no jar, or none that could be read.
pub data Found {
  shelf: Shelf? = none,
  is_paused: Bool = false,
  version: Version = Version { turn: turns.oldest, stamp: 0 },
  next_id: Int = 1,
  set_aside: List<Text> = [],
  newly_unread: Int = 0,
}

// `shelf` is none if no jar could be read. `newly_unread` counts the jars that have just been lost.
pub data Unpacked { shelf: Shelf?, set_aside: List<Text>, newly_unread: Int }

// `filed` has those of the manifest's files that could be read.
pub fn unpack(manifest: Manifest, filed: Filed) -> Unpacked {
  var specimens =
    manifest.entries.filter_map(entry => unpack_specimen(entry, filed, manifest.loose_photos))
  newly_unread = manifest.entries.size - specimens.size
  var set_aside = List<Text>()
  for file in manifest.files() {
    if not filed.has(file) and not set_aside.has(file) { set_aside.push(file) }
  }

  // A browser may fail to read a file just once, so such a jar comes back when there's room for it.
  for file in manifest.set_aside {
    found = filed.get(file) else continue
    if specimens.any(other => other.id == found.id) { continue }
    if specimens.size < max_jars { specimens.push(found) } else { set_aside.push(file) }
  }

  specimens.sort_by(specimen => specimen.id)
  next_id = max(manifest.next_id, (specimens.last()?.id else 0) + 1)
  Unpacked { shelf: Shelf.holding(specimens, manifest.bench_id, next_id), set_aside, newly_unread }
}

pub fn unpack_specimen(entry: Entry, filed: Filed, loose_photos: [Photo]) -> Specimen? {
  base = in_file(entry.file, filed)
  if entry.file is not none and base is none { return none }
  update = entry.update else return base
  var specimen = copy update.specimen
  for place in update.later_photos {
    match place {
      :filed(at) => specimen.album.add((try (try base).album.frames.get(at)).photo)
      :loose(at) => specimen.album.add(try loose_photos.get(at))
    }
  }

  specimen
}

// Most of a jar is plain numbers, which would read as others if they were damaged. So what's stored
// ends with a checksum.
pub fn seal<T: Bytes<Anywhere>>(value: T) -> List<u8> {
  var contents = bytes.encode(value)
  contents.put_be32(crc.crc32(0, contents))
  contents
}

pub fn unseal<T: Bytes<Anywhere>>(contents: [u8]) -> T? {
  end = contents.size - 4
  if (try contents.be32(end)) != crc.crc32(0, contents[..end]) { return none }
  bytes.try_decode<T>(contents[..end])
}
