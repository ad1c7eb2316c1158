// A flower is only sketched in white until it has an island of its own, and then it takes its
// color.
import browser
import math { tau }
import ../bowls { Species }
import ../rules/design { Flower }
import ../rules/vector { Vector, polar }
import ./camera { Camera }
import ./colors { Palette, hex }
import ./drawing { Pen, circle, fill, scatter, stroke }

// A ring of petals. Lengths are shares of the flower's radius. A petal with a wide `tip` is blunt.
data Whorl { petals: Int, length: F64, width: F64, tip: F64 }

fn whorls_of(species: Species) -> List<Whorl> {
  match species {
    :blossom => [Whorl { petals: 5, length: 0.95, width: 0.62, tip: 0.5 }]
    :bellflower => [
      Whorl { petals: 5, length: 1.0, width: 0.72, tip: 0.04 },
      Whorl { petals: 5, length: 0.52, width: 0.26, tip: 0.02 },
    ]
    :daisy => [
      Whorl { petals: 14, length: 0.98, width: 0.17, tip: 0.17 },
      Whorl { petals: 14, length: 0.68, width: 0.13, tip: 0.12 },
    ]
    :peony => [
      Whorl { petals: 7, length: 0.97, width: 0.48, tip: 0.42 },
      Whorl { petals: 7, length: 0.72, width: 0.36, tip: 0.3 },
      Whorl { petals: 5, length: 0.46, width: 0.3, tip: 0.24 },
    ]
  }
}

const slip = hex(0xf6f3ea)

// `bloom` goes from 0 for a sketch to 1 for full color.
pub fn paint_flower(
  pen: Pen,
  camera: Camera,
  flower: Flower,
  species: Species,
  palette: Palette,
  bloom: F64,
) {
  pen.save()
  camera.lay_on_glaze(pen, flower.place)
  pen.scale(flower.radius, flower.radius)
  pen.rotate(tau * scatter(flower.place.x + 3.0 * flower.place.y) + 0.5 * bloom)
  paint_ground(pen, palette, bloom)

  wash = pen.create_radial_gradient(0, 0, 0.1, 0, 0, 0.85)
  wash.add_color_stop(0, slip.mixed(palette.even, 0.55).mixed(palette.petal_base, bloom).css())
  wash.add_color_stop(1, slip.mixed(palette.even, 0.12).mixed(palette.petal, bloom).css())
  outline = palette.tight.mixed(palette.petal_base, 0.55 * bloom).css(opacity: 0.8)
  opening = 0.84 + 0.16 * bloom
  pen.scale(opening, opening)
  pen.fill_style = wash
  for whorl in whorls_of(species) { paint_whorl(pen, whorl, outline) }
  paint_heart(pen, palette, bloom)
  pen.restore()
}

// The round of paint under the petals shows just how close a crack may come.
fn paint_ground(pen: Pen, palette: Palette, bloom: F64) {
  circle(pen, Vector {}, 1.05)
  fill(pen, palette.tight.mixed(palette.even, 0.3).css())
  stroke(pen, slip.mixed(hex(0xe6bf6a), bloom).css(), 0.035)

  pen.fill_style = hex(0x9cc27a).mixed(palette.even, 0.25).css(opacity: bloom)
  pen.save()
  pen.rotate(tau / 10.0)
  paint_whorl(
    pen,
    Whorl { petals: 5, length: 1.1 * bloom, width: 0.4, tip: 0.02 },
    palette.tight.css(opacity: 0.7 * bloom),
  )
  pen.restore()
}

fn paint_whorl(pen: Pen, whorl: Whorl, outline: Str) {
  Whorl { petals, length, width, tip } = whorl
  for _ in 0..petals {
    pen.begin_path()
    pen.move_to(0, 0)
    pen.bezier_curve_to(0.45 * length, -width, length - 0.1 + 0.2 * tip, -tip, length, 0)
    pen.bezier_curve_to(length - 0.1 + 0.2 * tip, tip, 0.45 * length, width, 0, 0)
    pen.fill()
    stroke(pen, outline, 0.022)
    pen.rotate(tau / F64(petals))
  }

  // The next whorl's petals lie between this one's.
  pen.rotate(tau / F64(2 * petals))
}

fn paint_heart(pen: Pen, palette: Palette, bloom: F64) {
  pollen = slip.mixed(hex(0xffd257), bloom).css()
  for i in 0..10 {
    anther = polar((0.2 + 0.07 * F64(i % 2)) * (1.0 + 0.25 * bloom), tau * F64(i) / 10.0)
    pen.begin_path()
    pen.move_to(0, 0)
    pen.line_to(anther.x, anther.y)
    stroke(pen, palette.tight.css(opacity: 0.5), 0.016)
    circle(pen, anther, 0.036)
    fill(pen, pollen)
  }

  circle(pen, Vector {}, 0.12)
  fill(pen, pollen)
  stroke(pen, palette.tight.css(opacity: 0.6), 0.02)
}
