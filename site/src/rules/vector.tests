fn direction(x: F64, y: F64) -> Direction {
  Vector { x, y }.direction() else panic("the vector has no direction")
}

test "a ball that falls on a floor rises at the same slope" {
  leaving = reflect(direction(3.0, -4.0), direction(1.0, 0.0))
  expect leaving.distance_to(Vector { x: 0.6, y: 0.8 }) < 1e-15
}

test "a wall at 45 degrees turns a ball through a right angle" {
  leaving = reflect(direction(1.0, 0.0), direction(1.0, 1.0))
  expect leaving.distance_to(Vector { y: 1.0 }) < 1e-15
}

expect Vector {}.direction() is none
expect Vector { x: F64.nan() }.direction() is none
expect Vector { x: 2.0 }.turned(90.0.to_radians()).distance_to(Vector { y: 2.0 }) < 1e-15
