import random
import ./bending { Percent, eased }
import ./hard_walls { Tug, mangled }
import ./pulling { pull }
import ./shapes { Shape }

// This shot draws a triangle in the circle, and each side's length is the root of 3.
fn triangle() -> Flight {
  Flight(Shape.circle.wall(), Shot { position: 0.0, degrees: 60.0 })
}

type Cuts = Int where 1 <= it <= 200

test "the ball goes the same way however its time is cut up" (cuts: Cuts) {
  var flight = triangle()
  for _ in 0..cuts { flight.advance(4.5 * 3.0.sqrt() / F64(cuts)) }
  expect flight.count == 4 and flight.ball().distance_to(Vector { x: -0.5 }) < 1e-9
}

test "the tail goes back round the corner, and no further than the start" {
  var flight = triangle()
  flight.advance(1.5 * 3.0.sqrt())
  tail = flight.tail(3.0.sqrt())
  expect tail.size == 3 and tail[2].distance_to(Vector { x: 0.25, y: 3.0.sqrt() / 4.0 }) < 1e-9
  expect flight.tail(100.0)[2].distance_to(Vector { x: 1.0 }) < 1e-9
}

test "a long flight keeps counting, and keeps just its latest bounces" {
  var flight = triangle()
  for _ in 0..2500 { flight.step() }
  expect flight.count == 2500 and flight.trail.size == 2001
  expect flight.ball().distance_to(Vector { x: -0.5, y: 3.0.sqrt() / 2.0 }) < 1e-6
}

test "on any wall, the ball goes just as far as it's told to, and stays inside with its tail" (
  shape: Shape,
  tugs: [Tug; 4],
  shot: Shot,
  strides: [u8; 8],
) {
  set_time_limit(120s)
  wall = mangled(shape, tugs)
  spots = wall.curve.sample(90)
  var flight = Flight(wall, shot), told = 0.0
  for stride in strides {
    flight.advance(F64(stride) / 200.0)
    told += F64(stride) / 200.0
    expect length_along(flight.tail(100.0)).is_near(told, 1e-9)
    for point in flight.tail(1.5) {
      expect spots.all(spot => spot.velocity.cross(point - spot.point) > -1e-12)
    }
  }
}

fn length_along(points: [Vector]) -> F64 {
  var length = 0.0
  for index in 1..points.size { length += points[index - 1].distance_to(points[index]) }
  length
}

test "a bounce has angles, and the start has none" {
  var flight = triangle()
  expect flight.latest_angles() is none
  flight.step()
  (arriving, leaving) = flight.latest_angles() else panic("the ball has bounced")
  expect arriving.is_near(60.0, 1e-9) and leaving.is_near(60.0, 1e-9)
}

// The circle, with its leftmost handle at this distance from the middle.
fn circle_reaching(distance: F64) -> Wall {
  pull(Shape.circle.wall(), 4, Vector { x: -distance }).wall
}

test "a ball that the wall doesn't touch keeps its place, its heading and its count" {
  var flight = triangle()
  flight.advance(1.25 * 3.0.sqrt())
  wall = circle_reaching(each(0.95, 1.1))
  flight.move_onto(wall)
  expect flight.count == 1 and flight.is_adrift
  expect flight.ball().distance_to(Vector { x: -0.5, y: 3.0.sqrt() / 4.0 }) < 1e-9
  expect flight.latest_angles() is none
  flight.step()
  expect flight.count == 2 and flight.ball().x.is_near(-0.5, 1e-9)
  expect flight.ball() == wall.curve.at(flight.latest().phase).point
  (arriving, leaving) = flight.latest_angles() else panic("the ball has bounced")
  expect arriving.is_near(leaving, 1e-6) and not arriving.is_near(60.0, 0.1)
}

test "a ball that the wall would pass over is carried in, and then bounces" {
  var flight = Flight(Shape.circle.wall(), Shot { position: 0.0, degrees: 90.0 })
  flight.advance(1.98)
  flight.move_onto(circle_reaching(0.95))

  // It's still a hundredth of the crossing short of the wall.
  expect flight.count == 0 and flight.ball().distance_to(Vector { x: -0.9305 }) < 1e-9
  flight.advance(0.1195)
  expect flight.count == 1 and flight.ball().distance_to(Vector { x: -0.85 }) < 1e-9
}

test "the tail keeps its corners, which go with the wall" {
  var flight = Flight(Shape.circle.wall(), Shot { position: 0.0, degrees: 90.0 })
  flight.advance(4.5)
  for distance in [1.05, 1.1] { flight.move_onto(circle_reaching(distance)) }
  expect flight.tail(100.0).map(point => point.x.round_to(6)) == [0.5, 1.0, -1.1, 1.0]
}

test "a ball that's adrift keeps just its latest bounces, however often the wall moves" {
  var flight = triangle()
  for distance in [1.01, 1.02, 1.03] {
    for _ in 0..1500 { flight.step() }
    flight.move_onto(circle_reaching(distance))
  }

  expect flight.count == 4500 and flight.tail(1e6).size == 2002
}

// The furthest that any point of the wall has gone. Sampling may miss a thousandth of that.
fn move_between(before: Wall, after: Wall) -> F64 {
  spots = after.curve.sample(360)
  var furthest = 0.0
  for index, spot in before.curve.sample(360) {
    furthest = max(furthest, spot.point.distance_to(spots[index].point))
  }

  furthest * 1.001
}

fn expect_to_run_on(edit flight: Flight, wall: Wall, stride: F64) {
  before = copy flight
  flight.move_onto(wall)
  expect flight.count == before.count
  expect flight.ball().distance_to(before.ball()) <= move_between(before.wall, wall) + 1e-9
  behind = length_along(flight.tail(1e6))
  flight.advance(stride)
  expect length_along(flight.tail(1e6)).is_near(behind + stride, 1e-9)
  spots = wall.curve.sample(90)
  for point in flight.tail(1.5) {
    expect spots.all(spot => spot.velocity.cross(point - spot.point) > -1e-12)
  }
}

data Move { tug: Tug, bend: Percent, stride: u8 }

test "however the wall moves, the ball jumps no further, runs on, and stays inside with its tail" (
  shape: Shape,
  shot: Shot,
  moves: [Move; 4],
) {
  set_time_limit(120s)
  var flight = Flight(shape.wall(), shot)
  for index, move in moves {
    design = mangled(shape, moves[..=index].map(made => made.tug))
    for wall in [design, eased(design, move.bend)] {
      expect_to_run_on(edit flight, wall, F64(move.stride) / 200.0)
    }
  }
}

test "a grazing ball runs on through a wall that's shaken, without piling up bounces" {
  set_time_limit(120s)
  walls = [0, 1, 2, 50, 99, 100].map(bend => eased(Shape.racetrack.wall(), bend))
  var dice = random.new(1)
  var flight = Flight(walls[0], Shot { position: 0.1, degrees: each(1.0, 179.0) })
  for _ in 0..200 {
    expect_to_run_on(edit flight, walls[dice.below(walls.size)], 0.02)
  }

  // At 1° in a circle, this distance would take 115 bounces.
  expect 0 < flight.count < 230
}
