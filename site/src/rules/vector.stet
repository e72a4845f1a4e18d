// Points and directions in the plane, with y pointing up.

pub data Vector { x: F64 = 0.0, y: F64 = 0.0 }
pub Vector is vector

pub fn Vector.dot(self, other: Vector) -> F64 { @x * other.x + @y * other.y }

// This is positive if `other` points to the left of this vector.
pub fn Vector.cross(self, other: Vector) -> F64 { @x * other.y - @y * other.x }

pub fn Vector.length(self) -> F64 { (@x * @x + @y * @y).sqrt() }
pub fn Vector.distance_to(self, other: Vector) -> F64 { (other - self).length() }

// The distance between two points, as claims measure it.
pub spec fn gap(one: Vector, other: Vector) -> F64 {
  (across, up) = (other.x - one.x, other.y - one.y)
  (across * across + up * up).sqrt()
}

// The angle of the turn to the left that leads to `other`, from -pi to pi.
pub fn Vector.angle_to(self, other: Vector) -> F64 { @cross(other).atan2(@dot(other)) }

// The same vector after a quarter turn to the left.
pub fn Vector.left(self) -> Vector { Vector { x: -@y, y: @x } }

pub fn Vector.turned(self, radians: F64) -> Vector {
  self * radians.cos() + @left() * radians.sin()
}

// The same turn, where `hand` holds the angle's cosine and sine.
pub fn Vector.turned_by(self, hand: Vector) -> Vector {
  Vector { x: @x * hand.x - @y * hand.y, y: @y * hand.x + @x * hand.y }
}

// A vector whose length is 1, as nearly as rounding allows.
pub type Direction = Vector
  where it.x.abs() <= 1.001 and it.y.abs() <= 1.001 and (it.dot(it) - 1.0).abs() <= 1e-14

// Gives none for a vector that's too short to point anywhere, or far too long to be on a table.
pub fn Vector.direction(self) -> Direction? {
  // It points the same way as the vector.
  claim if result is some(unit) {
    unit.cross(self).abs() <= 1e-14 * @length() and unit.dot(self) > 0.0
  }

  if not (@x.abs() <= 1e6 and @y.abs() <= 1e6) { return none }
  length = @length()
  if length < 1e-6 { return none }
  Vector { x: @x / length, y: @y / length }
}

// The law of reflection, for a ball that meets a wall which runs along `tangent`.
pub fn reflect(heading: Direction, tangent: Direction) -> Direction {
  claim is_mirrored(heading, result, tangent)

  across = tangent.cross(heading)
  x = heading.x + 2.0 * across * tangent.y
  y = heading.y - 2.0 * across * tangent.x

  // Without this, the rounding of many bounces would add up and change the ball's speed.
  length = (x * x + y * y).sqrt()

  // The length is so near to 1 that dividing by it can't spoil the angles.
  prove (x * x + y * y - 1.0).abs() <= 2e-13
  prove x.abs() <= 1.001 and y.abs() <= 1.001
  prove (length - 1.0).abs() <= 2e-13
  prove (x / length - x).abs() <= 3e-13 and (y / length - y).abs() <= 3e-13
  prove (tangent.x * y - tangent.y * x + across).abs() <= 1e-13
  prove (
    tangent.x * (y / length) - tangent.y * (x / length) - (tangent.x * y - tangent.y * x)
  ).abs() <= 1e-12
  Vector { x: x / length, y: y / length }
}

// The two headings make the same angle with the wall, on opposite sides of it. That is, the
// angles' cosines agree and their sines are opposite.
pub fn is_mirrored(arriving: Vector, leaving: Vector, tangent: Vector) -> Bool {
  (tangent.dot(leaving) - tangent.dot(arriving)).abs() <= 1e-11
    and (tangent.cross(leaving) + tangent.cross(arriving)).abs() <= 1e-11
}
