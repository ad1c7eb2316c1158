// What all the painting shares. It's done in the rules' own units, with the bowl's center at (0,
// 0).
import browser
import math { tau }
import ../rules/vector { Vector }

pub type Pen = CanvasRenderingContext2D

// The canvas shows this far from the center in each direction.
pub const half_view = 90.0

pub fn wipe(pen: Pen) {
  size = F64(pen.canvas.width)
  scale = size / (2.0 * half_view)
  pen.reset_transform()
  pen.clear_rect(0, 0, size, size)
  pen.set_transform(scale, 0.0, 0.0, scale, size / 2.0, size / 2.0)
  pen.line_cap = :round
  pen.line_join = :round
}

pub fn circle(pen: Pen, center: Vector, radius: F64) {
  pen.begin_path()
  pen.arc(center.x, center.y, radius, 0, tau)
}

pub fn trace_line(pen: Pen, points: [Vector]) {
  for i, point in points {
    if i == 0 { pen.move_to(point.x, point.y) } else { pen.line_to(point.x, point.y) }
  }
}

pub fn stroke(pen: Pen, color: Str, width: F64) {
  pen.stroke_style = color
  pen.line_width = width
  pen.stroke()
}

pub fn fill(pen: Pen, color: Str) {
  pen.fill_style = color
  pen.fill()
}

// Goes smoothly from 0 to 1 as `value` goes from `start` to `end`.
pub fn ease(value: F64, start: F64, end: F64) -> F64 {
  share = ((value - start) / (end - start)).clamp(0.0, 1.0)
  share * share * (3.0 - 2.0 * share)
}

// A number from 0 to 1 that looks random, and is always the same for the same seed.
pub fn scatter(seed: F64) -> F64 { ((seed * 12.9898).sin() * 43758.5453).floor_mod(1.0) }
