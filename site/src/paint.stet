// Small helpers for the canvas.
import browser
import math { tau }

const serif = "Rockwell, Georgia, 'DejaVu Serif', serif"

pub fn oval(pen: CanvasRenderingContext2D, x: F64, y: F64, radius: F64, squash: F64 = 1.0) {
  pen.begin_path()
  pen.ellipse(x, y, radius, radius * squash, 0, 0, tau)
}

pub fn box(pen: CanvasRenderingContext2D, x: F64, y: F64, width: F64, height: F64, corner: F64) {
  pen.begin_path()
  pen.round_rect(x, y, width, height, corner)
}

pub fn path(pen: CanvasRenderingContext2D, points: [(F64, F64)]) {
  pen.begin_path()
  for (x, y) in points { pen.line_to(x, y) }
}

pub fn fill(pen: CanvasRenderingContext2D, color: Str) {
  pen.fill_style = color
  pen.fill()
}

// Fills the current path with colors that blend evenly from `top` down to `bottom`.
pub fn shade(pen: CanvasRenderingContext2D, top: F64, bottom: F64, colors: [Str]) {
  blend = pen.create_linear_gradient(0, top, 0, bottom)
  for i, color in colors { blend.add_color_stop(F64(i) / F64(colors.size - 1), color) }
  pen.fill_style = blend
  pen.fill()
}

pub fn outline(pen: CanvasRenderingContext2D, color: Str, width: F64) {
  pen.stroke_style = color
  pen.line_width = width
  pen.line_cap = :round
  pen.line_join = :round
  pen.stroke()
}

pub fn dashed_outline(pen: CanvasRenderingContext2D, color: Str, width: F64) {
  pen.save()
  pen.set_line_dash([4.0, 6.0])
  outline(pen, color, width)
  pen.restore()
}

// Writes `text` with its middle at `x` and `y`.
pub fn letter(pen: CanvasRenderingContext2D, text: Str, x: F64, y: F64, size: F64, color: Str) {
  pen.font = "bold {size}px {serif}"
  pen.text_align = :center
  pen.fill_style = color
  pen.fill_text(text, x, y + 0.35 * size)
}
