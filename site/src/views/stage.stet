// The jar itself.
import browser
import ../picture/glass
import ../picture/painter { Painter }
import ../picture/photo
import ../state/shelf

pub view Stage() {
  <div class="stage">
    <canvas
      key={shelf.current.seed}
      width={glass.width * 2}
      height={glass.height * 2}
      role="img"
      aria-label="The jar"
      on.mount={await keep_painted(element)}
    ></canvas>
  </div>
}

fn keep_painted(canvas: HTMLCanvasElement) {
  artist = Painter.for_jar(canvas, shelf.current) else return
  loop {
    hour = shelf.current.hour
    artist.paint(photo.of(shelf.current), shelf.current.bubbles)
    await until shelf.current.hour != hour
  }
}
