// The glass jar, and where it stands in the picture.
import browser
import ./grain

pub const width = 472
pub const height = 800

// Where the jar's face, which shows the patches, has its top left corner.
pub const face_left = 20
pub const face_top = 66

const face_right = face_left + grain.width
const face_bottom = face_top + grain.height
const corner = 34

// Later drawing only shows inside the jar.
pub fn clip_to_face(pen: CanvasRenderingContext2D) {
  pen.begin_path()
  pen.round_rect(face_left, face_top, grain.width, grain.height, [0, 0, corner, corner])
  pen.clip()
}

// The wall, with its shoulders and neck.
fn trace_wall(pen: CanvasRenderingContext2D) {
  (left, right, bottom) = (face_left - 5, face_right + 5, face_bottom + 8)
  pen.begin_path()
  pen.move_to(left + 26, 20)
  pen.bezier_curve_to(left + 26, 38, left, 32, left, face_top - 4)
  pen.arc_to(left, bottom, right, bottom, corner + 6)
  pen.arc_to(right, bottom, right, face_top, corner + 6)
  pen.line_to(right, face_top - 4)
  pen.bezier_curve_to(right, 32, right - 26, 38, right - 26, 20)
}

pub fn draw_back(pen: CanvasRenderingContext2D) {
  trace_wall(pen)
  pen.fill_style = "rgb(190 225 220 / 0.13)"
  pen.fill()
}

pub fn draw_front(pen: CanvasRenderingContext2D) {
  trace_wall(pen)
  pen.fill_style = sheen(pen)
  pen.fill()
  pen.line_width = 2
  pen.stroke_style = "rgb(215 240 235 / 0.5)"
  pen.stroke()

  pen.fill_style = "rgb(235 255 250 / 0.55)"
  pen.fill_rect(face_left, face_top - 1, grain.width, 2)

  pen.begin_path()
  pen.round_rect(face_left + 13, 6, grain.width - 26, 14, 7)
  pen.fill_style = "rgb(200 232 226 / 0.22)"
  pen.fill()
  pen.stroke()
}

// Shadows at the sides and a streak of reflection make the flat face look round.
fn sheen(pen: CanvasRenderingContext2D) -> CanvasGradient {
  gradient = pen.create_linear_gradient(face_left, 0, face_right, 0)
  gradient.add_color_stop(0.0, "rgb(0 0 0 / 0.38)")
  gradient.add_color_stop(0.05, "rgb(0 0 0 / 0.06)")
  gradient.add_color_stop(0.075, "rgb(255 255 255 / 0.2)")
  gradient.add_color_stop(0.11, "rgb(255 255 255 / 0.06)")
  gradient.add_color_stop(0.3, "rgb(128 128 128 / 0)")
  gradient.add_color_stop(0.75, "rgb(0 0 0 / 0.04)")
  gradient.add_color_stop(0.93, "rgb(0 0 0 / 0.26)")
  gradient.add_color_stop(0.955, "rgb(120 120 120 / 0.2)")
  gradient.add_color_stop(1.0, "rgb(0 0 0 / 0.5)")
  gradient
}
