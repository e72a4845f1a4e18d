import ./shapes { Shape }

const from_the_right = Shot { position: 0.0, degrees: 30.0 }

fn degrees_toward(x: F64, y: F64) -> F64 {
  aimed_at(Shape.circle.wall(), from_the_right, Vector { x, y }).degrees.round_to(6)
}

test "a shot points at its target" {
  expect degrees_toward(0.0, 1.0) == 45.0
  expect degrees_toward(0.5, -0.5) == 135.0
}

test "a shot that's aimed out of the table grazes the wall on that side" {
  expect degrees_toward(1.5, 0.2) == 1.0
  expect degrees_toward(1.5, -0.2) == 179.0
}

test "sliding a shot keeps its angle" {
  slid = slid_toward(Shape.circle.wall(), from_the_right, Vector { y: 0.4 })
  expect slid == Shot { position: 0.25, degrees: 30.0 }
}
