// A point or a direction in the picture, with y pointing down.
pub data Vector { x: F64 = 0.0, y: F64 = 0.0 }
pub Vector is vector

pub fn xy(x: F64, y: F64) -> Vector { Vector { x, y } }

// The direction that's `angle` radians clockwise from the right, with a length of 1.
pub fn heading(angle: F64) -> Vector { xy(angle.cos(), angle.sin()) }

pub fn Vector.length(self) -> F64 { (@x * @x + @y * @y).sqrt() }
pub fn Vector.angle(self) -> F64 { @y.atan2(@x) }
pub fn Vector.abs(self) -> Vector { xy(@x.abs(), @y.abs()) }

pub fn Vector.unit(self) -> Vector {
  if @length() == 0.0 { xy(1.0, 0.0) } else { self / @length() }
}

// A quarter turn clockwise, which for an eel that faces right is toward its belly.
pub fn Vector.across(self) -> Vector { xy(-@y, @x) }

pub fn Vector.toward(self, other: Vector, share: F64) -> Vector { self + (other - self) * share }

// A rectangle, from its top left corner to its bottom right.
pub data Area { least: Vector, most: Vector }

pub fn Area.size(self) -> Vector { @most - @least }

// The rectangle that has these two as opposite corners.
pub fn Area.between(a: Vector, b: Vector) -> Area {
  Area { least: xy(min(a.x, b.x), min(a.y, b.y)), most: xy(max(a.x, b.x), max(a.y, b.y)) }
}

pub fn mix(from: F64, to: F64, share: F64) -> F64 { from + (to - from) * share }

// Rises smoothly from 0, where `value` is at `from`, to 1, where it's at `to`.
pub fn ease(value: F64, from: F64, to: F64) -> F64 {
  share = ((value - from) / (to - from)).clamp(0.0, 1.0)
  share * share * (3.0 - 2.0 * share)
}
