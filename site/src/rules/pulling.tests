import ./bounce { Shot }
import ./catalog { Catalog }
import ./hard_walls { Tug, mangled }
import ./search { search }
import ./shapes { Shape }

test "a small pull moves just that handle" {
  circle = Shape.circle.wall()
  pulled = pull(circle, 0, Vector { x: 1.1, y: 0.05 })
  expect pulled.outcome == :bent and pulled.wall.handles[0] == Vector { x: 1.1, y: 0.05 }
  expect pulled.wall.handles[1..] == circle.handles[1..]
}

test "a push that would dent the wall squashes the table, and the handle still follows" {
  circle = Shape.circle.wall()
  pulled = pull(circle, 2, Vector { y: 0.4 })
  expect pulled.outcome == :stretched
  expect pulled.wall.handles[2].distance_to(Vector { y: 0.4 }) < 1e-12
  expect pulled.wall.handles[6].distance_to(circle.handles[6]) < 1e-12
}

test "a pull off the picture stops at its edge" {
  pulled = pull(Shape.circle.wall(), 0, Vector { x: 5.0 })
  expect pulled.outcome == :stopped and pulled.wall.handles[0].x.is_near(1.84, 0.002)
}

test "stretching a circle makes an ellipse, and pulling it doesn't" {
  expect stretch(Shape.circle.wall(), 1, Vector { x: 0.9, y: 0.7 }).wall.is_ellipse()
  expect not pull(Shape.circle.wall(), 1, Vector { x: 0.8, y: 0.7 }).wall.is_ellipse()
}

test "a wall that's been pulled about is convex between its samples, and keeps the ball in" (
  shape: Shape,
  tugs: [Tug; 4],
  place: u8,
  aim: u8,
) {
  set_time_limit(120s)
  wall = mangled(shape, tugs)
  spots = wall.curve.sample(2000)
  expect spots.all(spot => spot.turning() > 0.0)
  path = Shot.near(F64(place) / 255.0, F64(aim)).start(wall).path(wall, 200)
  for index in 1..path.size {
    (from, to) = (path[index - 1], path[index])
    expect from.heading.cross(to.point - from.point).abs() < 1e-9
    expect from.heading.dot(to.point - from.point) > 0.0 and to.tangent.cross(to.heading) > 0.0
  }
}

test "a wall that's been pulled about still has closed paths" (shape: Shape, tugs: [Tug; 4]) {
  set_time_limit(120s)
  expect not search(Catalog(mangled(shape, tugs), 3)).cycles.is_empty()
}
