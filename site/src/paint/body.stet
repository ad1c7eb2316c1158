// The bowl itself: its glaze, its rim, and the light on it.
import browser
import math { pi, tau }
import ../rules/lattice { bowl_radius }
import ../rules/vector { Vector, polar, xy }
import ./colors { Palette }
import ./drawing { Pen, circle, fill, scatter, stroke }

// The rim covers the last half cell of the glaze, and with it the ragged ends of the cracks.
const inner_radius = F64(bowl_radius) - 0.7
const outer_radius = 83.5

pub fn clip_to_glaze(pen: Pen) {
  circle(pen, Vector {}, inner_radius + 0.5)
  pen.clip()
}

// The potter's fingers left rings in the clay, and the glaze has flecks of iron in it.
pub fn paint_texture(pen: Pen) {
  for radius in [24.0, 41.0, 54.0, 64.0, 71.0, 76.0] {
    circle(pen, Vector {}, radius)
    stroke(pen, "rgb(0 0 0 / 0.03)", 1.6)
    circle(pen, xy(0.4, 0.4), radius + 0.9)
    stroke(pen, "rgb(255 255 255 / 0.035)", 0.8)
  }

  pen.begin_path()
  for i in 0..260 {
    seed = F64(i)
    place = polar(inner_radius * scatter(seed + 0.1).sqrt(), tau * scatter(seed + 0.4))
    pen.move_to(place.x, place.y)
    pen.arc(place.x, place.y, 0.08 + 0.24 * scatter(seed + 0.7).powi(3), 0, tau)
  }

  fill(pen, "rgb(40 22 10 / 0.3)")
}

// The light comes from the top left. So that wall is in shade, and the window shines on the other.
pub fn paint_light(pen: Pen) {
  shade = pen.create_radial_gradient(9, 11, 46, 2.5, 3, 86)
  shade.add_color_stop(0, "rgb(8 6 14 / 0)")
  shade.add_color_stop(0.7, "rgb(8 6 14 / 0.12)")
  shade.add_color_stop(1, "rgb(8 6 14 / 0.5)")
  pen.fill_style = shade
  circle(pen, Vector {}, outer_radius)
  pen.fill()

  shine = pen.create_conic_gradient(pi / 4.0 - 0.6, 0, 0)
  shine.add_color_stop(0, "rgb(255 255 255 / 0)")
  shine.add_color_stop(0.6 / tau, "rgb(255 255 255 / 0.07)")
  shine.add_color_stop(1.2 / tau, "rgb(255 255 255 / 0)")
  pen.stroke_style = shine
  circle(pen, Vector {}, 73.5)
  for layer in 0..7 {
    pen.line_width = 0.8 + 0.14 * F64(layer * layer)
    pen.stroke()
  }
}

pub fn paint_rim(pen: Pen, palette: Palette) {
  clay = pen.create_linear_gradient(-60, -60, 60, 60)
  clay.add_color_stop(0, "#d9b88c")
  clay.add_color_stop(0.5, "#96693f")
  clay.add_color_stop(1, "#6a452a")
  pen.stroke_style = clay
  pen.line_width = outer_radius - inner_radius
  circle(pen, Vector {}, (inner_radius + outer_radius) / 2.0)
  pen.stroke()

  circle(pen, Vector {}, inner_radius + 0.3)
  stroke(pen, palette.tight.css(opacity: 0.65), 0.7)
  circle(pen, Vector {}, outer_radius - 0.3)
  stroke(pen, "rgb(30 16 8 / 0.5)", 0.7)
  circle(pen, Vector {}, outer_radius - 2.0)
  stroke(pen, "rgb(255 240 215 / 0.22)", 1.0)
}
