// The cracks while they're being made, and the guides that help to steer them.
import browser
import math { tau }
import ../rules/game { End }
import ../rules/tip { Tip }
import ../rules/vector { Vector, polar }
import ./colors { Palette, ember, hex }
import ./drawing { Pen, circle, fill, scatter, stroke, trace_line }

pub fn paint_cracks(pen: Pen, lines: [List<Vector>], palette: Palette) {
  pen.begin_path()
  for line in lines { trace_line(pen, line) }
  stroke(pen, "rgb(255 255 255 / 0.55)", 1.15)
  stroke(pen, palette.tight.mixed(hex(0x140c08), 0.6).css(), 0.55)
}

// A ring marks where a crack stalled, since the gap that it left may be too small to notice.
pub fn paint_loose_ends(pen: Pen, ends: [End]) {
  for end in ends {
    if end.ending != :stalled { continue }
    circle(pen, end.place, 1.5)
    stroke(pen, "rgb(255 255 255 / 0.8)", 0.8)
    stroke(pen, "#c2321f", 0.4)
  }
}

// Shows where a crack would start, and which way it would go. `pulse` goes from 0 to 1.
pub fn paint_start(pen: Pen, start: Tip, pulse: F64) {
  point = start.place + polar(9.0 + 1.2 * pulse, start.heading)
  pen.begin_path()
  trace_line(pen, [start.place, point])
  trace_line(pen, [
    point + polar(2.6, start.heading + 2.55),
    point,
    point + polar(2.6, start.heading - 2.55),
  ])
  stroke(pen, "rgb(30 16 6 / 0.75)", 1.35)
  stroke(pen, ember.css(), 0.7)
  circle(pen, start.place, 1.35)
  fill(pen, ember.css())
  stroke(pen, "rgb(30 16 6 / 0.75)", 0.35)
}

// The tip burns brighter, and throws more sparks, the tighter the glaze is.
pub fn paint_tip(pen: Pen, tip: Tip, tightness: F64, seconds: F64) {
  Vector { x, y } = tip.place
  radius = 3.0 + 7.0 * tightness
  glow = pen.create_radial_gradient(x, y, 0, x, y, radius)
  glow.add_color_stop(0, ember.css(opacity: 0.95))
  glow.add_color_stop(0.35, ember.css(opacity: 0.4))
  glow.add_color_stop(1, ember.css(opacity: 0.0))
  pen.fill_style = glow
  circle(pen, tip.place, radius)
  pen.fill()

  pen.begin_path()
  for i in 0..(2.0 + 9.0 * tightness).to_int_clamped(0, 11) {
    age = seconds * 3.5 + scatter(F64(i))
    angle = tau * scatter(age.floor() + 0.37 * F64(i))
    distance = 1.2 + 0.7 * radius * age.floor_mod(1.0)
    trace_line(pen, [tip.place + polar(distance, angle), tip.place + polar(distance + 0.7, angle)])
  }

  stroke(pen, "#fff4d6", 0.22)
  circle(pen, tip.place, 0.9)
  fill(pen, "#fffdf4")
  stroke(pen, "#b4560f", 0.25)
}

pub fn paint_tether(pen: Pen, from: Vector, to: Vector) {
  pen.set_line_dash([0.01, 1.7])
  pen.begin_path()
  trace_line(pen, [to, from])
  stroke(pen, "rgb(255 244 214 / 0.85)", 0.55)
  pen.set_line_dash([])
}

// A ring that spreads and fades, as `age` goes from 0 to 1.
pub fn paint_ripple(pen: Pen, center: Vector, radius: F64, age: F64) {
  if not (0.0 < age < 1.0) { return }
  circle(pen, center, radius + 9.0 * age.sqrt())
  stroke(pen, ember.css(opacity: 1.0 - age), 0.9 * (1.0 - age))
}

// The keys have no pointer to show where they're aiming.
pub fn paint_cursor(pen: Pen, aim: Vector) {
  circle(pen, aim, 2.2)
  stroke(pen, "rgb(30 16 6 / 0.6)", 0.9)
  stroke(pen, "#fffdf4", 0.45)
}
