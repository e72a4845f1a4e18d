import ./hard_walls { Tug, mangled }
import ./shapes { Shape }

// This shot draws a triangle in the circle, and each side's length is the root of 3.
fn triangle() -> Flight {
  Flight(Shape.circle.wall(), Shot { position: 0.0, degrees: 60.0 })
}

type Cuts = Int where 1 <= it <= 200

test "the ball goes the same way however its time is cut up" (cuts: Cuts) {
  var flight = triangle()
  for _ in 0..cuts { flight.advance(4.5 * 3.0.sqrt() / F64(cuts)) }
  expect flight.count == 4 and flight.ball().distance_to(Vector { x: -0.5 }) < 1e-9
}

test "the tail goes back round the corner, and no further than the start" {
  var flight = triangle()
  flight.advance(1.5 * 3.0.sqrt())
  tail = flight.tail(3.0.sqrt())
  expect tail.size == 3 and tail[2].distance_to(Vector { x: 0.25, y: 3.0.sqrt() / 4.0 }) < 1e-9
  expect flight.tail(100.0)[2].distance_to(Vector { x: 1.0 }) < 1e-9
}

test "a long flight keeps counting, and keeps just its latest bounces" {
  var flight = triangle()
  for _ in 0..2500 { flight.step() }
  expect flight.count == 2500 and flight.trail.size == 2001
  expect flight.ball().distance_to(Vector { x: -0.5, y: 3.0.sqrt() / 2.0 }) < 1e-6
}

test "on any wall, the ball goes just as far as it's told to, and stays inside with its tail" (
  shape: Shape,
  tugs: [Tug; 4],
  shot: Shot,
  strides: [u8; 8],
) {
  set_time_limit(120s)
  wall = mangled(shape, tugs)
  spots = wall.curve.sample(90)
  var flight = Flight(wall, shot), told = 0.0
  for stride in strides {
    flight.advance(F64(stride) / 200.0)
    told += F64(stride) / 200.0
    expect length_along(flight.tail(100.0)).is_near(told, 1e-9)
    for point in flight.tail(1.5) {
      expect spots.all(spot => spot.velocity.cross(point - spot.point) > -1e-12)
    }
  }
}

fn length_along(points: [Vector]) -> F64 {
  var length = 0.0
  for index in 1..points.size { length += points[index - 1].distance_to(points[index]) }
  length
}

test "a bounce has angles, and the start has none" {
  var flight = triangle()
  expect flight.latest_angles() is none
  flight.step()
  (arriving, leaving) = flight.latest_angles() else panic("the ball has bounced")
  expect arriving.is_near(60.0, 1e-9) and leaving.is_near(60.0, 1e-9)
}
