// A canvas that's ready to be painted in CSS pixels, and the few strokes that every painter uses.
import browser
import math { tau }
import ../rules/vector { Vector }

pub type Pen = CanvasRenderingContext2D

pub data Surface { pen: Pen, width: F64, height: F64 }

// This gives the canvas as many pixels as the screen has for it, and wipes it.
pub fn blank(canvas: HTMLCanvasElement) -> Surface? {
  pen = try canvas.get_context("2d")
  (width, height, pixel_ratio) = size_of(canvas)
  if width == 0.0 or height == 0.0 { return none }

  across = (width * pixel_ratio).round().to_int_clamped(1, 8192)
  down = (height * pixel_ratio).round().to_int_clamped(1, 8192)
  if canvas.width != across { canvas.width = across }
  if canvas.height != down { canvas.height = down }
  pen.set_transform(F64(across) / width, 0, 0, F64(down) / height, 0, 0)
  pen.clear_rect(0, 0, width, height)
  pen.line_cap = :round
  pen.line_join = :round
  Surface { pen, width, height }
}

// Paints the canvas afresh in every frame. `paint` is also given the seconds since the page opened.
pub fn animate(canvas: HTMLCanvasElement, paint: fn(Surface, F64)) {
  loop {
    now = await Window.next_frame()
    if blank(canvas) is some(wiped) { paint(wiped, now / 1000.0) }
  }
}

pub fn size_of(canvas: HTMLCanvasElement) -> (F64, F64, F64) {
  (F64(canvas.client_width), F64(canvas.client_height), window.device_pixel_ratio)
}

pub fn trace_line(pen: Pen, points: [Vector]) {
  pen.begin_path()
  for point in points { pen.line_to(point.x, point.y) }
}

pub fn trace_shape(pen: Pen, points: [Vector]) {
  trace_line(pen, points)
  pen.close_path()
}

pub fn trace_circle(pen: Pen, center: Vector, radius: F64) {
  pen.begin_path()
  pen.arc(center.x, center.y, max(radius, 0.0), 0, tau)
}

pub fn fill(pen: Pen, color: Str) {
  pen.fill_style = color
  pen.fill()
}

pub fn stroke(pen: Pen, color: Str, width: F64) {
  pen.stroke_style = color
  pen.line_width = width
  pen.stroke()
}

pub fn disc(pen: Pen, center: Vector, radius: F64, color: Str) {
  trace_circle(pen, center, radius)
  fill(pen, color)
}

pub fn ring(pen: Pen, center: Vector, radius: F64, color: Str, width: F64) {
  trace_circle(pen, center, radius)
  stroke(pen, color, width)
}

pub fn line(pen: Pen, points: [Vector], color: Str, width: F64) {
  trace_line(pen, points)
  stroke(pen, color, width)
}

// A number from 0 to 1 that looks random, but is the same each time that it's painted.
pub fn scatter(index: Int, salt: Int) -> F64 {
  ((F64(index) * 12.9898 + F64(salt) * 78.233).sin() * 43758.5453).floor_mod(1.0)
}

pub fn set_font(pen: Pen, size: Int, weight: Int = 600) {
  pen.font = "{weight} {size}px system-ui, sans-serif"
  pen.text_baseline = :middle
}

pub fn label(pen: Pen, text: Str, place: Vector, color: Str, align: CanvasTextAlign = :center) {
  pen.fill_style = color
  pen.text_align = align
  pen.fill_text(text, place.x, place.y)
}
