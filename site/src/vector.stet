import ./bearing { Bearing }
import ./outline { Point }

// A position or a step on the map, with y pointing south. Angles are degrees clockwise from north.
pub data Vector { x: F64 = 0.0, y: F64 = 0.0 }
pub Vector is vector

pub fn at(point: Point) -> Vector { Vector { x: F64(point.x), y: F64(point.y) } }

// A step of one unit at this angle.
pub fn toward(angle: F64) -> Vector {
  Vector { x: angle.to_radians().sin(), y: -angle.to_radians().cos() }
}

pub fn along(bearing: Bearing) -> Vector { toward(F64(bearing.degrees)) }

pub fn Vector.length(self) -> F64 { @x.hypot(@y) }
pub fn Vector.distance_to(self, other: Vector) -> F64 { (other - self).length() }
pub fn Vector.angle(self) -> F64 { @x.atan2(-@y).to_degrees() }
pub fn Vector.bearing(self) -> Bearing { Bearing(@angle().round().to_int_clamped(-180, 180)) }
pub fn Vector.dot(self, other: Vector) -> F64 { @x * other.x + @y * other.y }
pub fn Vector.cross(self, other: Vector) -> F64 { @x * other.y - @y * other.x }

pub fn Vector.rotated(self, angle: F64) -> Vector {
  (sine, cosine) = (angle.to_radians().sin(), angle.to_radians().cos())
  Vector { x: @x * cosine - @y * sine, y: @x * sine + @y * cosine }
}

pub fn Vector.rounded(self) -> Point {
  Point {
    x: @x.round().to_int_clamped(-10_000, 10_000),
    y: @y.round().to_int_clamped(-10_000, 10_000),
  }
}

expect Vector { x: 0.0, y: -5.0 }.bearing() == Bearing(0)
expect Vector { x: 5.0, y: 0.0 }.bearing() == Bearing(90)
expect Vector { x: -5.0, y: 5.0 }.bearing() == Bearing(225)
expect toward(30.0).rotated(45.0).bearing() == Bearing(75)
