// The bowl itself: its glaze, its rim, and the light on it.
import browser
import math { pi, tau }
import ../rules/lattice { bowl_radius }
import ../rules/vector { Vector, polar }
import ./camera { Camera, depth_at }
import ./colors { Palette, hex }
import ./drawing { Pen, circle, fill, scatter, stroke }

// The rim stands clear of every square on the bowl, so a crack that seems to touch it really does.
const inner_radius = F64(bowl_radius) + 0.7
const outer_radius = inner_radius + 4.0

pub fn clip_to_glaze(pen: Pen, camera: Camera) {
  level_circle(pen, camera, inner_radius + 0.5, 0.0)
  pen.clip()
}

fn level_circle(pen: Pen, camera: Camera, radius: F64, depth: F64) {
  pen.begin_path()
  pen.ellipse(0, camera.drop(depth), radius, radius * camera.tilt.cos(), 0, 0, tau)
}

// The potter's fingers left rings in the clay, and the glaze has flecks of iron in it.
pub fn paint_texture(pen: Pen, camera: Camera) {
  for radius in [24.0, 41.0, 54.0, 64.0, 71.0, 76.0] {
    level_circle(pen, camera, radius, depth_at(radius))
    stroke(pen, "rgb(0 0 0 / 0.03)", 1.6)
    level_circle(pen, camera, radius + 1.1, depth_at(radius))
    stroke(pen, "rgb(255 255 255 / 0.035)", 0.8)
  }

  pen.begin_path()
  for i in 0..260 {
    seed = F64(i)
    place =
      camera.project(polar(inner_radius * scatter(seed + 0.1).sqrt(), tau * scatter(seed + 0.4)))
    pen.move_to(place.x, place.y)
    pen.arc(place.x, place.y, 0.08 + 0.24 * scatter(seed + 0.7).powi(3), 0, tau)
  }

  fill(pen, "rgb(40 22 10 / 0.3)")
}

// The light comes from the top left. So that wall is in shade, and the window shines on the other.
pub fn paint_light(pen: Pen, camera: Camera) {
  pen.save()
  camera.lay_level(pen, 0.0)
  shade = pen.create_radial_gradient(9, 11, 46, 2.5, 3, 86)
  shade.add_color_stop(0, "rgb(8 6 14 / 0)")
  shade.add_color_stop(0.7, "rgb(8 6 14 / 0.12)")
  shade.add_color_stop(1, "rgb(8 6 14 / 0.5)")
  pen.fill_style = shade
  circle(pen, Vector {}, outer_radius)
  pen.fill()
  paint_shine(pen, pi / 4.0 - 2.0 * camera.tilt)
  pen.restore()
}

fn paint_shine(pen: Pen, angle: F64) {
  shine = pen.create_conic_gradient(angle - 0.6, 0, 0)
  shine.add_color_stop(0, "rgb(255 255 255 / 0)")
  shine.add_color_stop(0.6 / tau, "rgb(255 255 255 / 0.07)")
  shine.add_color_stop(1.2 / tau, "rgb(255 255 255 / 0)")
  pen.stroke_style = shine
  pen.begin_path()
  pen.arc(0, 0, 73.5, angle - 0.6, angle + 0.6)
  for layer in 0..7 {
    pen.line_width = 0.8 + 0.14 * F64(layer * layer)
    pen.stroke()
  }
}

pub fn paint_rim(pen: Pen, camera: Camera, palette: Palette) {
  pen.save()
  camera.lay_level(pen, 0.0)
  clay = pen.create_linear_gradient(-60, -60, 60, 60)
  clay.add_color_stop(0, "#d9b88c")
  clay.add_color_stop(0.5, "#96693f")
  clay.add_color_stop(1, "#6a452a")
  pen.stroke_style = clay
  pen.line_width = outer_radius - inner_radius
  circle(pen, Vector {}, (inner_radius + outer_radius) / 2.0)
  pen.stroke()

  circle(pen, Vector {}, inner_radius + 0.3)
  stroke(pen, palette.tight.css(opacity: 0.65), 0.7)
  circle(pen, Vector {}, outer_radius - 0.3)
  stroke(pen, "rgb(30 16 8 / 0.5)", 0.7)
  circle(pen, Vector {}, outer_radius - 2.0)
  stroke(pen, "rgb(255 240 215 / 0.22)", 1.0)
  pen.restore()
}

const belly_depth = 78.0
const foot_depth = 85.0
const foot_radius = 37.0

// The shadow, the foot and the outer wall, which show only once the bowl is tipped.
pub fn paint_outside(pen: Pen, camera: Camera, palette: Palette) {
  paint_shadow(pen, camera)
  for step in 0..=8 {
    level_circle(pen, camera, foot_radius, foot_depth - F64(step))
    fill(pen, hex(0x8a603a).mixed(hex(0x2a1a0e), F64(step) / 8.0).css())
  }

  rim_y = camera.drop(0.0)
  height = (outer_radius * camera.tilt.cos()).hypot(belly_depth * camera.tilt.sin())
  wall = pen.create_radial_gradient(-34, rim_y + 52.0, 2, -12, rim_y + 30.0, 100)
  wall.add_color_stop(0, palette.even.mixed(palette.slack, 0.3).css())
  wall.add_color_stop(0.3, palette.even.mixed(palette.tight, 0.4).css())
  wall.add_color_stop(0.65, palette.tight.css())
  wall.add_color_stop(1, palette.tight.mixed(hex(0), 0.6).css())
  pen.fill_style = wall
  pen.begin_path()
  pen.ellipse(0, rim_y, outer_radius - 0.5, height - 0.5, 0, 0, pi)
  pen.fill()

  // The lip has some thickness.
  level_circle(pen, camera, outer_radius - 0.2, 2.4)
  fill(pen, "#4a2f1a")
}

fn paint_shadow(pen: Pen, camera: Camera) {
  pen.save()
  pen.translate(6, camera.drop(foot_depth) + 12.0)
  pen.scale(1, 0.34)
  shadow = pen.create_radial_gradient(0, 0, 25, 0, 0, 76)
  shadow.add_color_stop(0, "rgb(0 0 0 / 0.75)")
  shadow.add_color_stop(1, "rgb(0 0 0 / 0)")
  pen.fill_style = shadow
  circle(pen, Vector {}, 76.0)
  pen.fill()
  pen.restore()
}
