// The plain shapes that every picture is made of.
import browser
import math { tau }
import ../camera { Camera, Point }

pub type Pen = CanvasRenderingContext2D

// Wipes the canvas, and returns a pen that draws on it in tiles.
pub fn fresh_pen(canvas: HTMLCanvasElement, camera: Camera, pixel_ratio: F64) -> Pen? {
  width = (camera.width * pixel_ratio).round().to_int_clamped(1, 8192)
  height = (camera.height * pixel_ratio).round().to_int_clamped(1, 8192)
  if canvas.width != width { canvas.width = width }
  if canvas.height != height { canvas.height = height }

  pen = try canvas.get_context("2d")
  pen.reset_transform()
  pen.clear_rect(0, 0, width, height)
  pen.scale(pixel_ratio, pixel_ratio)
  pen.translate(camera.origin.x, camera.origin.y)
  pen.scale(camera.tile, camera.tile)
  pen.line_cap = :round
  pen.line_join = :round
  pen
}

// Draws with the origin moved to `at`, and then puts the pen back as it was.
pub fn placed(pen: Pen, at: Point, angle: F64, draw: fn()) {
  pen.save()
  pen.translate(at.x, at.y)
  pen.rotate(angle)
  draw()
  pen.restore()
}

pub fn faded(pen: Pen, opacity: F64, draw: fn()) {
  pen.save()
  pen.global_alpha = pen.global_alpha * opacity.clamp(0.0, 1.0)
  draw()
  pen.restore()
}

pub fn fill(pen: Pen, color: Str) {
  pen.fill_style = color
  pen.fill()
}

pub fn stroke(pen: Pen, width: F64, color: Str) {
  pen.line_width = width
  pen.stroke_style = color
  pen.stroke()
}

pub fn oval(pen: Pen, x: F64, y: F64, across: F64, down: F64, color: Str) {
  pen.begin_path()
  pen.ellipse(x, y, across, down, 0, 0, tau)
  fill(pen, color)
}

pub fn disc(pen: Pen, x: F64, y: F64, radius: F64, color: Str) {
  oval(pen, x, y, radius, radius, color)
}

pub fn ring(pen: Pen, x: F64, y: F64, radius: F64, width: F64, color: Str) {
  pen.begin_path()
  pen.arc(x, y, radius, 0, tau)
  stroke(pen, width, color)
}

// A rectangle with round corners, given by its center.
pub fn slab(pen: Pen, x: F64, y: F64, width: F64, height: F64, radius: F64, color: Str) {
  pen.begin_path()
  pen.round_rect(x - width / 2.0, y - height / 2.0, width, height, radius)
  fill(pen, color)
}

pub fn trace_path(pen: Pen, points: [(F64, F64)]) {
  pen.begin_path()
  for (x, y) in points { pen.line_to(x, y) }
}

pub fn line(pen: Pen, points: [(F64, F64)], width: F64, color: Str) {
  trace_path(pen, points)
  stroke(pen, width, color)
}

pub fn polygon(pen: Pen, points: [(F64, F64)], color: Str) {
  trace_path(pen, points)
  fill(pen, color)
}

// Some browsers draw a font of under a pixel badly, so this scales down a large one.
pub fn label(pen: Pen, text: Str, at: Point, size: F64, color: Str) {
  placed(pen, at, 0.0, () => {
    pen.scale(size / 40.0, size / 40.0)
    pen.font = "bold 40px system-ui, sans-serif"
    pen.text_align = :center
    pen.fill_style = color
    pen.fill_text(text, 0, 14)
  })
}

// A number from 0 to 1 that looks random, but is the same each time that a tile is drawn.
pub fn noise(x: F64, y: F64, salt: Int) -> F64 {
  ((x * 127.1 + y * 311.7 + F64(salt) * 74.7).sin() * 43758.5453).floor_mod(1.0)
}
