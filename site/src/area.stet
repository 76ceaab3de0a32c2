import ./vector { Vector }

// A box on the map, which reaches this far each way from its center.
pub data Area { center: Vector, reach: Vector }

pub fn between(top_left: Vector, bottom_right: Vector) -> Area {
  Area { center: (top_left + bottom_right) / 2.0, reach: (bottom_right - top_left) / 2.0 }
}

pub fn Area.top_left(self) -> Vector { @center - @reach }
pub fn Area.bottom_right(self) -> Vector { @center + @reach }
pub fn Area.size(self) -> Vector { @reach * 2.0 }

pub fn Area.overlaps(self, other: Area) -> Bool {
  (apart, needed) = (other.center - @center, @reach + other.reach)
  apart.x.abs() < needed.x and apart.y.abs() < needed.y
}
