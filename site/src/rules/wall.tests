import math { pi }
import ./curve { handles_along }
import ./ellipses { ellipse_handles }
import ./hard_walls { Tug, mangled, wall_of }
import ./shapes { Shape }

// This family is known to be convex just while `bulge` is under a quarter, and to have an inner
// loop once that's over a half.
fn limacon(bulge: F64) -> Handles {
  handles_along(
    phase => Vector { x: 0.5 }.turned(phase) + Vector { x: 0.5 * bulge }.turned(2.0 * phase)
  )
}

test "a dent is refused" {
  expect Wall.through(limacon(0.23)) is not none
  expect Wall.through(limacon(0.251)) is none
}

test "an inner loop is refused, though it turns left all the way" {
  expect always_turns_left(Curve.through(limacon(1.0)).sample(sample_count))
  expect Wall.through(limacon(1.0)) is none
}

test "a wall that's too large, too sharp, clockwise or no curve at all is refused" {
  expect Wall.through(ellipse_handles(1.8, 1.1)) is not none
  expect Wall.through(ellipse_handles(1.9, 1.1)) is none
  expect Wall.through(ellipse_handles(1.8, 1.2)) is none
  expect Wall.through(ellipse_handles(1.8, 0.2)) is none
  expect Wall.through(ellipse_handles(1.0, -1.0)) is none
  expect Wall.through(ellipse_handles(0.0, 0.0)) is none
  expect Wall.through(ellipse_handles(F64.nan(), 1.0)) is none
}

// An ellipse's tightest radius is b² / a. A limaçon's least turning, over its greatest, is
// (1 - 6k + 8k²) / (1 + 6k + 8k²), which is a hundredth when its bulge k is 0.23641.
test "a wall is allowed just inside each limit, and refused just outside it" {
  (inside, outside) = each(
    (ellipse_handles(1.8399, 1.0), ellipse_handles(1.8401, 1.0)),
    (ellipse_handles(1.0, 1.1899), ellipse_handles(1.0, 1.1901)),
    (ellipse_handles(1.0, 0.2001), ellipse_handles(1.0, 0.1999)),
    (limacon(0.2364), limacon(0.2365)),
  )

  expect Wall.through(inside) is not none and Wall.through(outside) is none
}

// The curve furthest along a handle's way whose samples pass. No wall is made in finding it.
fn at_the_limit(start: Handles, tug: Tug) -> Handles {
  var handles = start, step = Vector { x: F64(tug.x), y: F64(tug.y) } / 100.0
  for _ in 0..16 {
    var further = handles
    further[tug.handle] += step
    if is_playable(Curve.through(further)) { handles = further }
    step /= 2.0
  }

  handles
}

test "a curve whose samples only just pass is a wall, and keeps its limits between them" (
  shape: Shape,
  tugs: [Tug; 3],
  last: Tug,
) {
  set_time_limit(120s)
  wall = Wall.through(at_the_limit(mangled(shape, tugs).handles, last))
    else panic("it wasn't shown to be convex")

  spots = wall.curve.sample(2000)
  most = spots.map(spot => spot.turning()).max() else panic("there are spots")
  var swept = 0.0
  for index, spot in spots {
    expect spot.turning() > 0.005 * most and spot.curvature() < 26.0
    expect spot.point.x.abs() < 1.841 and spot.point.y.abs() < 1.191
    swept += spot.velocity.angle_to(spots[(index + 1) % spots.size].velocity)
  }

  expect swept.is_near(tau, 1e-9)
}

// An ellipse can take up three eighths of one handle's move, so the rest is how far out it is.
test "a wall stops being an ellipse when any handle is 1e-9 from one" {
  (handle, way) = (each(0..8), each(Vector { x: 1.0 }, Vector { y: -1.0 }))
  for (error, is_still_one) in [(0.9e-9, true), (1.1e-9, false)] {
    var handles = Shape.ellipse.wall().handles
    handles[handle] += way * (error * 8.0 / 5.0)
    expect wall_of(handles).is_ellipse() == is_still_one
  }
}

test "an ellipse has the length that the tables give" {
  expect Shape.circle.wall().length().is_near(tau, 1e-12)
  expect Shape.ellipse.wall().length().is_near(7.932719794645295, 1e-9)
}

test "positions go by distance along the wall, counterclockwise" {
  wall = Shape.ellipse.wall()
  expect wall.spot_at(0.25).point.distance_to(Vector { y: 1.0 }) < 1e-12
  expect wall.position_at(-pi / 2.0).is_near(0.75, 1e-12)
  for step in 0..100 {
    position = F64(step) / 100.0
    gap = wall.spot_at(position).point.distance_to(wall.spot_at(position + 0.01).point)
    expect gap.is_near(wall.length() / 100.0, 2e-4)
  }
}

test "a position and a phase convert back and forth" (shape: Shape, step: u8) {
  (wall, position) = (shape.wall(), F64(step) / 256.0)
  expect wall.position_at(wall.phase_at(position)).is_near(position, 1e-14)
}

expect Shape.circle.wall().position_near(Vector { x: -3.0, y: -3.0 }) == 0.625
