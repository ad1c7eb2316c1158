// Shows the tension, as the depth of the glaze's color and as fine strokes along its grain.
import browser
import ../rules/design { Flower }
import ../rules/lattice { bowl_radius, middle, node_count, node_near, side }
import ../rules/tension { Tension, toughness }
import ../rules/vector { Vector, polar, xy }
import ./colors { Color, Palette }
import ./drawing { Pen, circle, ease, stroke }

// The tension as it's shown, which follows the real one a moment behind. So the color drains away
// in a crack's wake, and gathers as a new bowl cools.
pub type Wash { levels: List<F64> }

pub fn Wash.new() -> Wash { Wash { levels: List.filled(node_count, 0.0) } }

pub fn Wash.follow(edit self, tension: Tension, share: F64) {
  for node in 0..node_count {
    @levels[node] += (tension.average(node) - @levels[node]) * share
  }
}

pub fn color_for(level: F64, palette: Palette) -> Color {
  even = 150.0
  if level > even {
    return palette.even.mixed(palette.tight, (level - even) / (255.0 - even))
  }

  // There's a step where the tension becomes enough for a crack, so that its shore can be seen.
  shore = 0.22 * ease(level, F64(toughness) - 7.0, F64(toughness) + 7.0)
  palette.slack.mixed(palette.even, shore + 0.78 * (level / even).powi(2))
}

pub fn paint_wash(pen: Pen, wash: Wash, palette: Palette) {
  colors = List.filled_by(256, level => color_for(F64(level), palette))
  var pixels = List.filled(4 * node_count, u8(255))
  for node, level in wash.levels {
    color = colors[level.to_int_clamped(0, 255)]
    pixels[4 * node] = u8(color.red.to_int_clamped(0, 255))
    pixels[4 * node + 1] = u8(color.green.to_int_clamped(0, 255))
    pixels[4 * node + 2] = u8(color.blue.to_int_clamped(0, 255))
  }

  // The picture has a pixel for each node, and the browser smooths it as it's enlarged.
  picture = OffscreenCanvas(side, side)
  picture_pen = picture.get_context("2d") else return
  picture_pen.put_image_data(ImageData(Uint8ClampedArray(pixels), side), 0, 0)
  corner = -F64(middle) - 0.5
  pen.draw_image(picture, corner, corner, side, side)
}

// Tension falls away so steeply at a flower that the picture's pixels would show, so this softens
// them.
pub fn paint_halo(pen: Pen, flower: Flower, palette: Palette) {
  Vector { x, y } = flower.place
  halo = pen.create_radial_gradient(x, y, flower.radius, x, y, flower.radius + 3.2)
  for (at, opacity) in [(0.35, 1.0), (0.65, 0.35), (1.0, 0.0)] {
    halo.add_color_stop(at, palette.slack.mixed(palette.even, 0.08).css(opacity: opacity))
  }

  pen.fill_style = halo
  circle(pen, flower.place, flower.radius + 3.2)
  pen.fill()
}

const grain_spacing = 3.6

// A stroke is drawn wherever a crack could still run, but would be turned, or would stall if it ran
// across the grain.
pub fn paint_grain(pen: Pen, tension: Tension, palette: Palette) {
  pen.begin_path()
  for row in -26..=26 {
    for column in -23..=23 {
      place = xy(F64(column) + F64(row.floor_mod(2)) / 2.0, F64(row) * 0.866) * grain_spacing
      if place.length() > F64(bowl_radius) { continue }
      node = node_near(place)
      grain = tension.grain(node)
      (least, most) = tension.extremes(node)
      if most < toughness or (grain.strength < 0.07 and least >= toughness) { continue }
      half = polar(min(0.2 + 2.2 * max(grain.strength, 0.07), 1.2), grain.angle)
      pen.move_to(place.x - half.x, place.y - half.y)
      pen.line_to(place.x + half.x, place.y + half.y)
    }
  }

  stroke(pen, palette.tight.css(opacity: 0.3), 0.24)
}
