// Watching the time-lapse. The jar waits while it's open.
import ./bench
import ./shelf

const frame_time = 70ms

// The position in the album of the photo that's showing, or none if the jar itself is.
pub var position: Int? = none
pub var is_playing = false

pub live is_open = @position is not none
pub live last_position = bench.album.frames.size - 1

// What the canvas shows.
pub live shown = if @position is some(at) and bench.album.frames.get(at) is some(frame) {
  frame.photo
} else {
  bench.photo
}

pub fn open() {
  shelf.take_photo()
  @position = 0
  @is_playing = true
}

pub fn close() {
  @position = none
  @is_playing = false
}

pub fn seek(at: Int) {
  @position = at.clamp(0, @last_position)
  @is_playing = false
}

pub fn toggle_playing() {
  if @position == @last_position and not @is_playing { @position = 0 }
  @is_playing = not @is_playing
}

task play {
  run while @is_playing

  while @position is some(at) and at < @last_position {
    await sleep(frame_time)
    @position = at + 1
  }

  @is_playing = false
}
