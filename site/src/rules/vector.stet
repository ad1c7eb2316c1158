import math { pi, tau }

// A place or a direction on the bowl, as seen from above. The bowl's center is (0, 0), and y points
// down. Angles are in radians, and run clockwise from the right.
pub data Vector { x: F64 = 0.0, y: F64 = 0.0 }
pub Vector is vector

pub fn xy(x: F64, y: F64) -> Vector { Vector { x, y } }
pub fn polar(length: F64, angle: F64) -> Vector { xy(angle.cos(), angle.sin()) * length }

pub fn Vector.length(self) -> F64 { (@x * @x + @y * @y).sqrt() }
pub fn Vector.angle(self) -> F64 { @y.atan2(@x) }
pub fn Vector.is_finite(self) -> Bool { @x.is_finite() and @y.is_finite() }
pub fn Vector.distance_to(self, other: Vector) -> F64 { (other - self).length() }

// The shorter turn from one angle to another, which is positive if it's clockwise.
pub fn turn_between(from: F64, to: F64) -> F64 { (to - from + pi).floor_mod(tau) - pi }

expect xy(1.0, 1.0).distance_to(xy(4.0, 5.0)) == 5.0
expect turn_between(0.1, tau - 0.1).is_near(-0.2, 0.0001)
