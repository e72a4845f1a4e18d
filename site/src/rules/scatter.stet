import ./vector { Vector }

// The powers of this number spread points over a square as the golden ratio's do over a line.
const plastic_ratio = 1.324717957244746

// A sequence of points in the unit square, any first part of which covers it evenly.
pub fn scattered(index: Int) -> Vector {
  steps = F64(index + 1) / plastic_ratio
  Vector { x: (0.5 + steps).floor_mod(1.0), y: (0.5 + steps / plastic_ratio).floor_mod(1.0) }
}

test "every quarter of the square gets its share" {
  points = List.filled_by(100, scattered)
  (is_left, is_low) = (each(true, false), each(true, false))
  expect 23 <= points.count(point => (point.x < 0.5) == is_left and (point.y < 0.5) == is_low) <= 27
}
