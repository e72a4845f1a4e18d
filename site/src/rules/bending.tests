import random
import ./bounce { Shot }
import ./catalog { Catalog }
import ./ellipses { ellipse_handles }
import ./hard_walls { Tug, mangled, scene_of, wall_of }
import ./search { search }
import ./shapes { Shape }

test "a small pull moves just that handle" {
  circle = Shape.circle.wall()
  pulled = pull(circle, 0, Vector { x: 1.1, y: 0.05 })
  expect pulled.outcome == :bent and pulled.wall.handles[0] == Vector { x: 1.1, y: 0.05 }
  expect pulled.wall.handles[1..] == circle.handles[1..]
}

test "a push that would dent the wall squashes the table, and the handle still follows" {
  circle = Shape.circle.wall()
  pulled = pull(circle, 2, Vector { y: 0.4 })
  expect pulled.outcome == :stretched
  expect pulled.wall.handles[2].distance_to(Vector { y: 0.4 }) < 1e-12
  expect pulled.wall.handles[6].distance_to(circle.handles[6]) < 1e-12
}

test "a pull off the picture stops at its edge" {
  pulled = pull(Shape.circle.wall(), 0, Vector { x: 5.0 })
  expect pulled.outcome == :stopped and pulled.wall.handles[0].x.is_near(1.84, 0.002)
}

test "stretching a circle makes an ellipse, and pulling it doesn't" {
  expect stretch(Shape.circle.wall(), 1, Vector { x: 0.9, y: 0.7 }).wall.is_ellipse()
  expect not pull(Shape.circle.wall(), 1, Vector { x: 0.8, y: 0.7 }).wall.is_ellipse()
}

test "easing takes out a share of the bends" {
  for (percent, x) in [(0, 1.04), (30, 1.07), (100, 1.14)] {
    expect eased(Shape.plectrum.wall(), percent).handles[0].x.is_near(x, 1e-12)
  }
}

test "a wall that's been pulled about is convex between its samples, and keeps the ball in" (
  shape: Shape,
  tugs: [Tug; 4],
  place: u8,
  aim: u8,
) {
  set_time_limit(120s)
  wall = mangled(shape, tugs)
  spots = wall.curve.sample(2000)
  expect spots.all(spot => spot.turning() > 0.0)
  path = Shot.near(F64(place) / 255.0, F64(aim)).start(wall).path(wall, 200)
  for index in 1..path.size {
    (from, to) = (path[index - 1], path[index])
    expect from.heading.cross(to.point - from.point).abs() < 1e-9
    expect from.heading.dot(to.point - from.point) > 0.0 and to.tangent.cross(to.heading) > 0.0
  }
}

test "a wall that's been pulled about eases all the way to an ellipse" (
  shape: Shape,
  tugs: [Tug; 4],
  percent: Percent,
) {
  set_time_limit(120s)
  wall = mangled(shape, tugs)
  expect eased(wall, 0).is_ellipse()
  relaxed = handles_along(phase => wall.curve.ellipse().at(phase).point)
  is_a_wall = Wall.through(between(relaxed, wall.handles, F64(percent) / 100.0)) is not none
  expect error_in_easing(wall, percent) < (if is_a_wall { 1e-9 } else { pixel })
}

test "a wall whose ellipse just touches the picture's edge still relaxes into an ellipse" {
  wall = mangled(:cushion, [1, 5].map(handle => Tug { handle, x: 0, y: 3, is_stretch: true }))
  expect eased(wall, 0).is_ellipse() and error_in_easing(wall, 0) < 1e-4
}

// How far the eased wall's handles are from that share of the way between its ellipse and itself.
fn error_in_easing(wall: Wall, percent: Percent) -> F64 {
  var worst = 0.0
  for index, handle in eased(wall, percent).handles {
    relaxed = wall.curve.ellipse().at(phase_of_handle(index)).point
    expected = relaxed + (wall.handles[index] - relaxed) * (F64(percent) / 100.0)
    worst = max(worst, handle.distance_to(expected))
  }

  worst
}

const pixel = 0.005

// From 40% to 99% of the way, this one is a little sharper than a wall may be.
test "a wall that's sharpest on the way to its ellipse still follows the Bend slider" {
  scene = scene_of(
    "1.1021_-0.7868_0.7322_-0.5968_-0.1286_-0.4978_-0.9825_-0.4559_-1.7816_-0.6067_-1.1184_-0.8656_-0.01_-0.945_0.8574_-0.9494~100~0.5~45~4"
  )
  expect error_in_easing(scene.design, Percent(each(0..=100))) < pixel
}

fn sharpness(curve: Curve) -> F64 {
  curve.sample(256).map(spot => spot.curvature()).max() else panic("there are spots")
}

// Few walls are sharper halfway to their ellipse than at either end, so this hunts for one. It's
// then shrunk until one end is as sharp as a wall may be.
fn sharpest_halfway(seed: u8) -> Wall {
  var dice = random.new(seed)
  loop {
    var handles = ellipse_handles(1.5, 0.35)
    for edit point in handles {
      point += Vector { x: 0.3 * (dice.float() - 0.5), y: 0.06 * (dice.float() - 0.5) }
    }

    curve = Curve.through(handles)
    relaxed = handles_along(phase => curve.ellipse().at(phase).point)
    ends = max(sharpness(curve), sharpness(curve.ellipse()))
    if sharpness(Curve.through(between(relaxed, handles, 0.5))) <= ends { continue }
    for edit point in handles { point *= ends / 24.9999 }
    if Wall.through(handles) is some(wall) { return wall }
  }
}

test "any wall that's too sharp halfway follows the Bend slider all the way" {
  set_time_limit(120s)
  wall = sharpest_halfway(u8(each(0..30)))
  expect eased(wall, 0).is_ellipse()
  for percent in 0..=100 by 10 { expect error_in_easing(wall, Percent(percent)) < pixel }
}

test "a wall that's been pulled about still has closed paths" (shape: Shape, tugs: [Tug; 4]) {
  set_time_limit(120s)
  expect not search(Catalog(mangled(shape, tugs), 3)).cycles.is_empty()
}

test "the walls along a pull keep within half a pixel of a slow one, as it turns into a stretch" {
  (wall, handle) = (each(Shape.egg, Shape.racetrack).wall(), each(1, 2))
  (start, step) = (wall.handles[handle], each(Vector { y: -0.5 }, Vector { x: -0.4, y: -0.3 }))
  end = pull(wall, handle, start + step)
  walls = walls_along(wall, end.wall, handle, place => pull(wall, handle, place).wall)
  expect end.outcome == :stretched and walls[0] == wall and walls.last() == end.wall
  expect walls.size < 20
  for leg in 1..walls.size {
    for share in [0.25, 0.5, 0.75] {
      handles = between(walls[leg - 1].handles, walls[leg].handles, share)
      expect distance_between(handles, pull(wall, handle, handles[handle]).wall.handles) < 0.0025
    }
  }
}
