// Keeps a canvas painted with the bench jar, or with the time-lapse's photo of it.
import browser
import ../picture/painter { Painter }
import ../rules/light { Foil }
import ../state/bench
import ../state/hands
import ../state/lapse

// It suits only one mud, since each has its own grain. So its view has to start over for another.
pub helper jar_painting() {
  var artist: Painter? = none
  var laid_foil: Foil? = none
  var wipes = 0

  live foil = bench.jar.lighting.foil
  live foil_opacity = if lapse.is_open { 0.0 } else if hands.is_peeking { 0.1 } else { 1.0 }

  pub fn start_on(canvas: HTMLCanvasElement) { @artist = Painter.for_jar(canvas, bench.jar) }

  task repaint {
    restart on @artist is none, @wipes, bench.id, lapse.shown, @foil, @foil_opacity

    if @artist is not some(artist) { return }
    if @laid_foil != @foil {
      artist.lay_foil(@foil)
      @laid_foil = @foil
    }

    artist.paint(lapse.shown, if lapse.is_open { [] } else { bench.jar.bubbles }, @foil_opacity)
  }

  // A browser that resets its graphics wipes the picture, and the foil too.
  task notice_wipes {
    restart on @artist is none

    while @artist is some(artist) {
      await artist.wait_until_wiped()
      @laid_foil = none
      @wipes += 1
    }
  }
}
