// The photos that make up a jar's time-lapse.
import bytes { Bytes }
import ./photo { Photo }

pub const max_photos = 120

// `change` is how much the photo differs from the one before it.
pub data Frame { photo: Photo, change: Size }

pub type Album { pub readonly frames: List<Frame> }
  claim 1 <= @frames.size <= max_photos
  // The time-lapse never runs backward.
  claim every i in 1..@frames.size { @frames[i - 1].photo.hour < @frames[i].photo.hour }

pub Album is Bytes

pub fn Album.new(take first: Photo) -> Album {
  Album { frames: [Frame { photo: first, change: 0 }] }
}

pub fn Album.newest(self) -> read Photo { @frames[@frames.size - 1].photo }

// Up to `count` photos, evenly spaced from the first to the newest.
pub fn Album.highlights(self, count: Int) -> List<Photo> {
  require count >= 2

  if @frames.size <= count { return @frames.map(frame => frame.photo) }
  List.filled_by(count, i => @frames[i * (@frames.size - 1) / (count - 1)].photo)
}

// Adds a photo, unless it's earlier than the newest. It replaces one of the same hour, since a jar
// can be changed while it's paused. A full album drops the photo round which the least happened, so
// that the time-lapse hurries through quiet weeks and lingers on busy days.
pub fn Album.add(edit self, take photo: Photo) {
  claim if photo.hour >= old @newest().hour {
    @newest() == photo
  } else {
    identical(self, old self)
  }

  claim if photo.hour != old @frames[0].photo.hour { @frames[0].photo == old @frames[0].photo }
  claim @frames[0].photo.hour == old @frames[0].photo.hour

  // It grows by one photo for each new hour until it's full, and until then it loses none.
  claim @frames.size == min(old @frames.size + Int(photo.hour > old @newest().hour), max_photos)
  claim if old @frames.size < max_photos {
    every i in 0..old @frames.size {
      @frames[i].photo == old @frames[i].photo or old @frames[i].photo.hour == photo.hour
    }
  }

  if photo.hour < @newest().hour { return }
  if photo.hour == @newest().hour {
    _ = @frames.pop()
  } else if @frames.size == max_photos {
    @drop(dullest(@frames))
  }

  change = if @frames.last() is some(last) { difference(last.photo, photo) } else { 0 }
  @frames.push(Frame { photo, change })
}

fn Album.drop(edit self, at: Int) {
  require 0 < at < @frames.size - 1

  _ = @frames.remove(at)
  @frames[at].change = difference(@frames[at - 1].photo, @frames[at].photo)
}

// The position of the frame that would be missed least, which is never the first or the last.
fn dullest(frames: [Frame]) -> Int {
  require frames.size > 2
  claim 0 < result < frames.size - 1

  var found = 1
  for i in 2..frames.size - 1 {
    if frames[i].change + frames[i + 1].change < frames[found].change + frames[found + 1].change {
      found = i
    }
  }

  found
}

fn difference(a: Photo, b: Photo) -> Size {
  var total = 0
  for i, level in a.colors { total += (Int(level) - b.colors[i]).abs() }
  total
}
