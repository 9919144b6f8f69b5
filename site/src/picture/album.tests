import ../rules/grid { patch_count }
import ../rules/light { Lighting }

fn gray_photo(hour: Int, level: Int) -> Photo {
  Photo { hour, lamps: Lighting {}.lamps, colors: List.filled(patch_count * 3, u8(level)) }
}

fn hours(album: Album) -> List<Int> { album.frames.map(frame => Int(frame.photo.hour)) }

test "a photo that's earlier than the newest is left out, and one of the same hour replaces it" {
  var album = Album(gray_photo(0, 0))
  for i, hour in [0, 6, 6, 3, 12] { album.add(gray_photo(hour, i + 1)) }
  expect hours(album) == [0, 6, 12]
  expect album.frames.map(frame => Int(frame.photo.colors[0])) == [1, 3, 5]
  expect album.frames.map(frame => frame.change / (patch_count * 3)) == [0, 2, 2]
}

test "a full album keeps its ends and its busy spell, and thins out the quiet ones" {
  var album = Album(gray_photo(0, 0))
  for hour in 1..=400 { album.add(gray_photo(hour, (hour - 150).clamp(0, 50))) }
  kept = hours(album)
  expect kept.size == 120 and kept[0] == 0 and kept[119] == 400
  for hour in 150..=200 { expect kept.has(hour) }
}

test "the highlights run from the first photo to the newest" {
  var album = Album(gray_photo(0, 0))
  expect album.highlights(5).map(photo => photo.hour) == [0]
  for hour in 1..=20 { album.add(gray_photo(hour, 0)) }
  expect album.highlights(5).map(photo => photo.hour) == [0, 5, 10, 15, 20]
}

test "a saved album is read back as it was, but not if it's empty or out of order" {
  var album = Album(gray_photo(0, 0))
  album.add(gray_photo(6, 1))
  expect bytes.try_decode<Album>(bytes.encode(album)) == album
  album.frames.swap(0, 1)
  expect bytes.try_decode<Album>(bytes.encode(album)) is none
  album.frames.clear()
  expect bytes.try_decode<Album>(bytes.encode(album)) is none
}
