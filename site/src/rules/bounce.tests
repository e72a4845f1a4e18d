import ./hard_walls { Tug, awkward_links, mangled, scene_of }
import ./shapes { Shape }

type Percent = Int where 0 <= it <= 100
type WholeDegrees = Int where 1 <= it <= 179

fn path_of(wall: Wall, percent: Percent, degrees: WholeDegrees, count: Size) -> List<Bounce> {
  Shot.near(F64(percent) / 100.0, F64(degrees)).start(wall).path(wall, count)
}

test "a shot at 45 degrees draws a square in a circle" {
  path = path_of(Shape.circle.wall(), 0, 45, 4)
  corners = [(1.0, 0.0), (0.0, 1.0), (-1.0, 0.0), (0.0, -1.0), (1.0, 0.0)]
  expect path.size == 5
  for index, (x, y) in corners {
    expect path[index].point.distance_to(Vector { x, y }) < 1e-12
    expect path[index].degrees().is_near(45.0, 1e-10)
  }
}

test "in an ellipse, the product of the angular momenta about the foci never changes" (
  percent: Percent,
  degrees: WholeDegrees,
) {
  focus = Vector { x: 1.25.sqrt() }
  products = path_of(Shape.ellipse.wall(), percent, degrees, 100).map(bounce => {
    (bounce.point - focus).cross(bounce.heading) * (bounce.point + focus).cross(bounce.heading)
  })

  expect products.all(product => product.is_near(products[0], 1e-10))
}

// This goes by the bounces' points alone, and takes the wall's slope from two nearby points.
test "the path makes equal angles with the wall" (
  shape: Shape,
  percent: Percent,
  degrees: WholeDegrees,
) {
  wall = shape.wall()
  path = path_of(wall, percent, degrees, 20)
  for index in 1..20 {
    here = path[index]
    along = wall.curve.at(here.phase + 1e-6).point - wall.curve.at(here.phase - 1e-6).point
    (arriving, leaving) = (here.point - path[index - 1].point, path[index + 1].point - here.point)
    angle_in = arriving.cross(along).atan2(arriving.dot(along))
    angle_out = along.cross(leaving).atan2(along.dot(leaving))
    expect angle_in > 0.0 and angle_in.is_near(angle_out, 1e-8)
  }
}

test "the ball stays on the inner side of every tangent of the wall" (
  shape: Shape,
  percent: Percent,
  degrees: WholeDegrees,
) {
  wall = shape.wall()
  spots = wall.curve.sample(90)
  path = path_of(wall, percent, degrees, 20)
  for index in 0..20 {
    ball = (path[index].point + path[index + 1].point) / 2.0
    expect spots.all(spot => spot.velocity.cross(ball - spot.point) > 0.0)
  }
}

test "a grazing shot goes on for thousands of bounces" (shape: Shape) {
  path = path_of(shape.wall(), 13, each(1, 179), 3000)
  expect path.all(bounce => 0.0 < bounce.degrees() < 180.0)
}

// Where the ball's line meets the wall again, by halving alone.
fn plain_landing(wall: Wall, from: Bounce) -> Vector {
  var low = from.phase, high = from.phase + tau
  for _ in 0..50 {
    middle = (low + high) / 2.0
    is_on_the_right = from.heading.cross(wall.curve.at(middle).point - from.point) < 0.0
    if is_on_the_right { low = middle } else { high = middle }
  }

  wall.curve.at(low).point
}

test "the ball lands on its own line where Newton's method would go round in circles" {
  scene = scene_of(each(awkward_links))
  wall = scene.wall()
  start = Shot.near(scene.shot.position, scene.shot.degrees + F64(each(-5..=5)) / 100.0).start(wall)
  expect start.next(wall).point.distance_to(plain_landing(wall, start)) < 1e-9
}

test "on a wall that's been pulled about, a shot at any angle lands where halving says" (
  shape: Shape,
  tugs: [Tug; 4],
  percent: Percent,
) {
  set_time_limit(120s)
  wall = mangled(shape, tugs)
  for degrees in 1..=179 {
    [start, landing] = path_of(wall, percent, degrees, 1) else panic("there's one flight")
    expect landing.point.distance_to(plain_landing(wall, start)) < 1e-9
  }
}

expect Shot.near(-0.25, 200.0) == Shot { position: 0.75, degrees: 179.0 }
expect Shot.near(1.5, -3.0) == Shot { position: 0.5, degrees: 1.0 }
expect Shot.near(0.5, 179.0).nudged(0.5).degrees == 178.5
