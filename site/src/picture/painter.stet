// Paints a jar on a canvas.
import browser
import math { tau }
import ../rules/bubbles { Bubble, steps_per_row }
import ../rules/jar { Jar }
import ../rules/light { Foil, Lamp, tier_rows }
import ./glass
import ./grain { Grain, patch_pixels }
import ./photo { Photo }

// A picture of the jar's face whose pixels are set one by one.
type Sheet { canvas: OffscreenCanvas, image: ImageData }

fn Sheet.new() -> Sheet {
  Sheet {
    canvas: OffscreenCanvas(grain.width, grain.height),
    image: ImageData(grain.width, grain.height),
  }
}

// Makes changes to the pixels show.
fn Sheet.flush(self) {
  pen = @canvas.get_context("2d") else panic("an offscreen canvas has a 2D context")
  pen.put_image_data(@image, 0, 0)
}

// A painter only suits the jar that it was made for, since each jar has its own grain.
pub type Painter { pen: CanvasRenderingContext2D, grain: Grain, mud: Sheet, foil: Sheet }

pub fn Painter.for_jar(canvas: HTMLCanvasElement, jar: Jar) -> Painter? {
  pen = try canvas.get_context("2d")
  Painter { pen, grain: Grain(jar.seed, jar.terrain), mud: Sheet(), foil: Sheet() }
}

// Sets the foil that `paint` shows. It seldom changes, so it's kept from one painting to the next.
pub fn Painter.lay_foil(self, foil: Foil) {
  @foil.image.data.update((edit pixels) => @grain.develop_foil(foil, edit pixels))
  @foil.flush()
}

// A browser that resets its graphics gives back each canvas blank, and in its own time. The foil
// then has to be laid again, and the picture painted.
pub fn Painter.wait_until_wiped(self) {
  await race(
    () => _ = await @pen.canvas.next_contextrestored(),
    () => _ = await @mud.canvas.next_contextrestored(),
    () => _ = await @foil.canvas.next_contextrestored(),
  )
}

pub fn Painter.paint(self, photo: Photo, bubbles: [Bubble], foil_opacity: F64) {
  @mud.image.data.update((edit pixels) => @grain.develop(photo.colors, edit pixels))
  @mud.flush()

  scale = F64(@pen.canvas.width) / F64(glass.width)
  @pen.set_transform(scale, 0, 0, scale, 0, 0)
  @pen.clear_rect(0, 0, glass.width, glass.height)
  glass.draw_back(@pen)

  @pen.save()
  glass.clip_to_face(@pen)
  @pen.translate(glass.face_left, glass.face_top)
  @pen.draw_image(@mud.canvas, 0, 0)
  for tier, lamp in photo.lamps { draw_lamplight(@pen, tier, lamp) }
  for bubble in bubbles { draw_bubble(@pen, bubble) }
  @pen.global_alpha = foil_opacity
  @pen.draw_image(@foil.canvas, 0, 0)
  @pen.restore()

  glass.draw_front(@pen)
}

table glow(lamp: Lamp) -> Str {
  :daylight => "255 243 214"
  :amber    => "255 176 46"
  :red      => "255 60 40"
  :blue     => "70 140 255"
  :off      => "0 0 0"
}

// Only the edge by the lamp takes its color, so that the microbes' own colors can still be seen.
fn draw_lamplight(pen: CanvasRenderingContext2D, tier: Int, lamp: Lamp) {
  gradient = pen.create_linear_gradient(0, 0, 44, 0)
  gradient.add_color_stop(0, "rgb({glow(lamp)} / 0.3)")
  gradient.add_color_stop(1, "rgb({glow(lamp)} / 0)")
  pen.fill_style = gradient
  pen.fill_rect(0, tier * tier_rows * patch_pixels, 44, tier_rows * patch_pixels)
}

fn draw_bubble(pen: CanvasRenderingContext2D, bubble: Bubble) {
  x = (F64(bubble.column) + 0.5) * F64(patch_pixels)
  y = F64(bubble.depth * patch_pixels / steps_per_row)
  radius = 3.5 + F64(bubble.seed % 9) / 2.0
  pen.begin_path()
  pen.ellipse(x, y, radius * 1.1, radius, 0, 0, tau)
  pen.fill_style = "rgb(235 250 245 / 0.22)"
  pen.fill()
  pen.line_width = 1.2
  pen.stroke_style = "rgb(255 255 255 / 0.65)"
  pen.stroke()

  pen.begin_path()
  pen.arc(x - radius * 0.35, y - radius * 0.35, radius * 0.25, 0, tau)
  pen.fill_style = "rgb(255 255 255 / 0.9)"
  pen.fill()
}
