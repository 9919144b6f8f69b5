// The jar itself.
import browser
import ../picture/glass
import ../picture/painter { Painter }
import ../state/shelf
import ./lamps { LampStand }

pub view Stage() {
  <div class="stage">
    <LampStand/>
    <JarCanvas key={shelf.current.seed}/>
  </div>
}

view JarCanvas() {
  var artist: Painter? = none
  var sharpness = if window.device_pixel_ratio > 1.0 { 2 } else { 1 }

  task repaint {
    restart on @artist is none, shelf.photo

    if @artist is some(artist) { artist.paint(shelf.photo, shelf.current.bubbles) }
  }

  <canvas
    width={glass.width * @sharpness}
    height={glass.height * @sharpness}
    role="img"
    aria-label="The jar"
    on.mount={@artist = Painter.for_jar(element, shelf.current)}
  ></canvas>
}
