// A few strokes that both canvases are drawn with.
import browser
import math { tau }
import ./pours { Cup }

pub type Pen = CanvasRenderingContext2D

pub data Point { x: F64, y: F64 }
pub Point is vector

pub fn Point.new(x: F64, y: F64) -> Point { Point { x, y } }

pub const slate = "#22333b"
pub const chalk = "#f4efe2"
pub const faint_chalk = "#9fb2b4"
pub const yellow_chalk = "#ffd95e"
pub const delay_color = "#ffa9c0"
pub const water_blue = "#5cc8ec"

pub table cup_color(cup: Cup) -> Str {
  :hot  => "#ff7a55"
  :cold => "#b9dcff"
}

pub fn mix(from: F64, to: F64, share: F64) -> F64 { from + (to - from) * share }

// How far a value has got from `from` to `to`, between 0 and 1.
pub fn progress(value: F64, from: F64, to: F64) -> F64 {
  ((value - from) / (to - from)).clamp(0.0, 1.0)
}

// A pen for which the canvas is `width` across, with a pixel for each of the screen's.
pub fn fitted(canvas: HTMLCanvasElement, width: F64) -> Pen? {
  across = device_pixels(canvas.client_width)
  down = device_pixels(canvas.client_height)
  if canvas.width != across { canvas.width = across }
  if canvas.height != down { canvas.height = down }

  pen = try canvas.get_context("2d")
  scale = F64(across) / width
  pen.set_transform(scale, 0, 0, scale, 0, 0)
  pen.line_cap = :round
  pen.line_join = :round
  pen
}

fn device_pixels(length: Int) -> Int {
  (F64(length) * window.device_pixel_ratio).round().to_int_clamped(1, 8192)
}

pub fn box(pen: Pen, corner: Point, width: F64, height: F64, color: Str, radius: F64 = 0.0) {
  pen.fill_style = color
  pen.begin_path()
  pen.round_rect(corner.x, corner.y, width, height, radius)
  pen.fill()
}

pub fn disc(pen: Pen, center: Point, radius: F64, color: Str) {
  pen.fill_style = color
  pen.begin_path()
  pen.arc(center.x, center.y, radius, 0, tau)
  pen.fill()
}

pub fn follow(pen: Pen, points: [Point]) {
  pen.begin_path()
  for point in points { pen.line_to(point.x, point.y) }
}

pub fn shape(pen: Pen, corners: [Point], color: Str) {
  follow(pen, corners)
  pen.fill_style = color
  pen.fill()
}

// Strokes the path that the pen has just followed.
pub fn outline(pen: Pen, color: Str, width: F64, dashes: [F64] = []) {
  pen.stroke_style = color
  pen.line_width = width
  pen.set_line_dash(dashes)
  pen.stroke()
}

pub fn line(pen: Pen, points: [Point], color: Str, width: F64, dashes: [F64] = []) {
  follow(pen, points)
  outline(pen, color, width, dashes)
}

// A drop of water, or a flame, whose round end is centered on `at`.
pub fn teardrop(pen: Pen, at: Point, radius: F64, color: Str, height: F64 = 2.0) {
  pen.fill_style = color
  pen.begin_path()
  pen.move_to(at.x, at.y - radius * height)
  pen.arc(at.x, at.y, radius, -0.5, tau / 2.0 + 0.5)
  pen.fill()
}

fn font(size: F64) -> Text {
  "600 {size}px 'Avenir Next', 'Segoe UI', Helvetica, Arial, sans-serif"
}

pub fn width_of(pen: Pen, text: Str, size: F64) -> F64 {
  pen.font = font(size)
  pen.measure_text(text).width
}

pub fn write(
  pen: Pen,
  text: Str,
  at: Point,
  size: F64,
  color: Str,
  align: CanvasTextAlign = :center,
) {
  pen.font = font(size)
  pen.text_align = align
  pen.text_baseline = :middle
  pen.fill_style = color
  pen.fill_text(text, at.x, at.y)
}

// A number from 0 to 1 that looks random, but is the same in every frame.
pub fn scatter(nth: Int, salt: Int) -> F64 {
  wave = (F64(nth) * 12.9898 + F64(salt) * 78.233).sin() * 43758.5453
  wave - wave.floor()
}
