// A position or a velocity on the table. x runs away from the players, and y from their left to
// their right.
import json { Json }

pub data Vector { x: F64 = 0.0, y: F64 = 0.0 }
pub Vector is vector
pub Vector is Json

pub fn Vector.from_degrees(degrees: F64) -> Vector {
  Vector { x: degrees.to_radians().cos(), y: degrees.to_radians().sin() }
}

pub fn Vector.degrees(self) -> F64 { @y.atan2(@x).to_degrees() }
pub fn Vector.along(self, direction: Vector) -> F64 { @x * direction.x + @y * direction.y }
pub fn Vector.length(self) -> F64 { (@x * @x + @y * @y).sqrt() }

// A direction of length one. Points that coincide have none between them, so any will do.
pub fn Vector.toward(self, other: Vector) -> Vector {
  gap = other - self
  if gap.length() == 0.0 { Vector { x: 1.0 } } else { gap / gap.length() }
}
