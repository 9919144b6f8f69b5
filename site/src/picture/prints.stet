// Pictures of a jar to keep, with no foil in the way.
import browser
import ../rules/jar { Jar }
import ./glass
import ./painter { Painter }
import ./photo { Photo }

const margin = 32
const caption_height = 56

// A PNG of these photos side by side, each with its day below it. It's none if the browser can't
// make one.
pub fn print(jar: Jar, photos: [Photo], name: Str) -> File? {
  easel = new_canvas(glass.width, glass.height)
  artist = try Painter.for_jar(easel, jar)
  paper = new_canvas(
    photos.size * (glass.width + margin) + margin,
    margin + glass.height + caption_height,
  )
  pen = try paper.get_context("2d")
  pen.fill_style = "#1b1a17"
  pen.fill_rect(0, 0, paper.width, paper.height)
  pen.fill_style = "#e9e2d3"
  pen.font = "24px Georgia, serif"
  pen.text_align = :center
  for i, shown in photos {
    left = margin + i * (glass.width + margin)
    artist.paint(shown, [], 0.0)
    pen.draw_image(easel, left, margin)
    pen.fill_text("Day {shown.day()}", left + glass.width / 2, margin + glass.height + 32)
  }

  File([try await paper.blob("image/png")], name, type: "image/png")
}

fn new_canvas(width: Int, height: Int) -> HTMLCanvasElement {
  canvas = document.create_element("canvas")
  canvas.width = width
  canvas.height = height
  canvas
}
