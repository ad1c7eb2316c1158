// A finished bowl on display, with its cracks stained gold.
import browser
import math { pi }
import ../bowls { Bowl }
import ../rules/vector { Vector, polar, xy }
import ./body
import ./camera { Camera }
import ./colors { Palette, palette_of }
import ./drawing { Pen, circle, fill, scatter, stroke, trace_line }
import ./flowers { paint_flower }

pub data Showing {
  camera: Camera,

  // The gold runs along the cracks in the order that they were made, as this goes from 0 to 1.
  gilded: F64 = 1.0,
  seconds: F64 = 0.0,

  // A small picture needs bolder lines.
  boldness: F64 = 1.0,
}

pub fn paint_showpiece(pen: Pen, bowl: Bowl, lines: [List<Vector>], showing: Showing) {
  palette = palette_of(bowl.finish())
  camera = showing.camera
  if camera.tilt > 0.0 { body.paint_outside(pen, camera, palette) }

  pen.save()
  body.clip_to_glaze(pen, camera)
  paint_settled_glaze(pen, camera, palette)
  body.paint_texture(pen, camera)
  for flower in bowl.design().flowers {
    paint_flower(
      pen,
      camera,
      flower,
      bowl.species(),
      palette,
      if lines.is_empty() { 0.0 } else { 1.0 },
    )
  }

  body.paint_light(pen, camera)
  paint_seams(pen, lines.map(line => line.map(place => camera.project(place))), showing)
  pen.restore()
  body.paint_rim(pen, camera, palette)
}

// Glaze pools in the bottom of a bowl, where its color is deepest.
fn paint_settled_glaze(pen: Pen, camera: Camera, palette: Palette) {
  well = camera.project(Vector {})
  glaze = pen.create_radial_gradient(well.x, well.y, 5, 0, camera.drop(0.0), 90)
  glaze.add_color_stop(0, palette.tight.mixed(palette.even, 0.2).css())
  glaze.add_color_stop(0.6, palette.tight.mixed(palette.even, 0.55).css())
  glaze.add_color_stop(1, palette.even.css())
  pen.fill_style = glaze
  pen.fill_rect(-90, -90, 180, 180)
}

fn paint_seams(pen: Pen, lines: [List<Vector>], showing: Showing) {
  pen.begin_path()
  for line in lines { trace_line(pen, line) }
  stroke(pen, "#1c1208", 0.55)

  seams = first_share(lines, showing.gilded)
  pen.begin_path()
  for seam in seams { trace_seam(pen, seam, showing.boldness) }
  stroke(pen, "rgb(255 200 90 / 0.13)", 2.0)
  stroke(pen, "#4d2f08", 0.45)
  pen.fill_style = gold_leaf(pen)
  pen.fill()
  for i, seam in seams {
    paint_glint(pen, seam, showing.seconds * 0.4 + scatter(F64(i) + 0.5))
  }
}

// The lines as far as this share of their whole length.
fn first_share(lines: [List<Vector>], share: F64) -> List<List<Vector>> {
  var points_left = (F64(lines.sum(line => line.size)) * share).to_int_clamped(0, 1_000_000)
  var seams = List<List<Vector>>()
  for line in lines {
    count = min(line.size, points_left)
    if count >= 2 { seams.push(line[..count]) }
    points_left -= count
  }

  seams
}

// A seam swells and narrows, as lacquer does. Its outline goes up one side and back down the other.
fn trace_seam(pen: Pen, seam: [Vector], boldness: F64) {
  var left = List<Vector>(), right = List<Vector>()
  for i, point in seam {
    heading = (seam[min(i + 2, seam.size - 1)] - seam[max(i - 2, 0)]).angle()
    along = F64(i)
    width = boldness * (0.56 + 0.14 * (along * 0.19).sin() + 0.1 * (along * 0.53 + 1.0).sin())
    left.push(point + polar(width, heading - pi / 2.0))
    right.push(point + polar(width, heading + pi / 2.0))
  }

  trace_line(pen, left + right.reversed())
  pen.close_path()
}

// The bands stay still while the bowl turns, so the light seems to slide along the gold.
fn gold_leaf(pen: Pen) -> CanvasGradient {
  leaf = pen.create_linear_gradient(-70, -70, 70, 70)
  for band in 0..=12 {
    leaf.add_color_stop(F64(band) / 12.0, ["#cf9a2e", "#fff0b8", "#efbf4f"][band % 3])
  }

  leaf
}

// In each whole unit of `time`, a star flares once, somewhere along the seam.
fn paint_glint(pen: Pen, seam: [Vector], time: F64) {
  size = 3.4 * (pi * time.floor_mod(1.0)).sin().powi(8)
  center = seam[(F64(seam.size) * scatter(time.floor() + 0.3)).to_int_clamped(0, seam.size - 1)]
  pen.begin_path()
  trace_line(
    pen,
    List.filled_by(
      8,
      i => center + polar(if i % 2 == 0 { size } else { size / 7.0 }, F64(i) * pi / 4.0),
    ),
  )
  fill(pen, "#fffbe8")
}
