import math { pi }
import ./ellipses { ellipse_wall }
import ./shapes { Shape }

fn star(corners: Size, turns: Int) -> List<F64> {
  List.filled_by(corners, step => 0.3 + tau * F64(step * turns) / F64(corners))
}

fn in_circle(phases: [F64]) -> Cycle? { Cycle.retraced(Shape.circle.wall(), phases) }

test "a pentagram closes in a circle, and goes round twice in either direction" {
  cycle = in_circle(star(5, each(2, 3))) else panic("it didn't close")
  expect cycle.length().is_near(10.0 * (0.4 * pi).sin(), 1e-12)
  expect cycle.turns() == 2 and cycle.stability() == :neutral and cycle.worst_miss < 1e-12
}

test "a path is refused if any one of its bounces is a little out" {
  var phases = star(5, 2)
  phases[each(0..5)] += 3e-6
  expect in_circle(phases) is none
}

test "a ball that comes back to its place with another heading hasn't closed its path" {
  // From the top of an ellipse, a steep shot that meets the far wall square on comes straight back.
  wall = ellipse_wall(1.6, 0.8)
  phases = [pi / 2.0, (-1.0 / 3.0).asin()]
  (_, degrees) = steepest_bounce(wall, phases) else panic("the bounces are apart")
  expect degrees.is_near(90.0, 1e-9)

  back = Bounce.leaving(wall, phases[1], pi / 2.0).next(wall)
  shot = Shot.near(0.25, 180.0 - back.degrees())
  points = phases.map(phase => wall.curve.at(phase).point)
  expect shot.start(wall).path(wall, 2)[2].point.distance_to(points[0]) < 1e-9
  claim not Cycle { shot, points, phases, trace: 0.0, worst_miss: 0.0, blur: 0.0 }.closes_on(wall)
}

test "a path with no bounces, or one that stays put, is refused" {
  expect in_circle([]) is none
  expect in_circle([1.0, 1.0]) is none
  expect in_circle([1.0, F64.nan()]) is none
}

fn points_at(places: [Int]) -> List<Vector> { places.map(place => Vector { x: F64(place) }) }

test "a path is the same from any bounce and in either direction, but not in another order" {
  path = points_at([1, 2, 3, 4, 5])
  expect is_same_path(path, points_at([3, 4, 5, 1, 2]))
  expect is_same_path(path, points_at([2, 1, 5, 4, 3]))
  expect not is_same_path(path, points_at([1, 3, 5, 2, 4]))
  expect not is_same_path(path, points_at([1, 2, 3, 4, 6]))
}

test "a bounce may be out by just under 1e-4 in the same path, and no more" {
  (path, index) = (points_at([1, 2, 3]), each(0..3))
  way = each(Vector { x: 1.0 }, Vector { x: -1.0 }, Vector { y: 1.0 }, Vector { y: -1.0 })
  var near = copy path, far = copy path
  near[index] += way * 0.99e-4
  far[index] += way * 1.01e-4
  expect is_same_path(path, near) and not is_same_path(path, far)
}

test "a path that's run twice is a repeat, but one that doubles back isn't" {
  expect is_repeat(points_at([1, 2, 3, 1, 2, 3]))
  expect not is_repeat(points_at([1, 2, 3, 2]))
}
