// Where the bowl is seen from. It's played from straight above, and tipped up for display.
import browser
import ../rules/lattice { bowl_radius }
import ../rules/vector { Vector, xy }
import ./drawing { Pen }

// The inside is drawn shallower than the outside, so that the near wall never hides a flower.
const inside_depth = 22.0

pub data Camera { tilt: F64 = 0.0, spin: F64 = 0.0 }

pub const overhead = Camera {}
pub const display_tilt = 0.82

// How far down the picture the bowl's axis is, at this depth below the rim.
pub fn Camera.drop(self, depth: F64) -> F64 { (depth - 23.0) * @tilt.sin() }

// Where a place on the glaze is in the picture.
pub fn Camera.project(self, place: Vector) -> Vector {
  (sin, cos) = (@spin.sin(), @spin.cos())
  turned = xy(place.x * cos - place.y * sin, place.x * sin + place.y * cos)
  xy(turned.x, turned.y * @tilt.cos() + @drop(depth_at(place.length())))
}

pub fn depth_at(radius: F64) -> F64 { inside_depth * (1.0 - (radius / F64(bowl_radius)).powi(2)) }

// Moves the pen so that what it draws round (0, 0) lies on the glaze at this place.
pub fn Camera.lay_on_glaze(self, pen: Pen, place: Vector) {
  center = @project(place)
  across = @project(place + xy(1.0, 0.0)) - center
  down = @project(place + xy(0.0, 1.0)) - center
  pen.transform(across.x, across.y, down.x, down.y, center.x, center.y)
}

// Moves the pen so that what it draws is level, at this depth below the rim.
pub fn Camera.lay_level(self, pen: Pen, depth: F64) {
  pen.transform(1, 0, 0, @tilt.cos(), 0, @drop(depth))
}
