import random
import ./curve { phase_of_handle }
import ./ellipses { ellipse_handles }
import ./hard_walls { Tug, mangled, scene_of }
import ./shapes { Shape }
import ./vector { Vector }

test "easing takes out a share of the bends" {
  for (percent, x) in [(0, 1.04), (30, 1.07), (100, 1.14)] {
    expect eased(Shape.plectrum.wall(), percent).handles[0].x.is_near(x, 1e-12)
  }
}

test "a wall that's been pulled about eases all the way to an ellipse" (
  shape: Shape,
  tugs: [Tug; 4],
  percent: Percent,
) {
  set_time_limit(120s)
  wall = mangled(shape, tugs)
  expect eased(wall, 0).is_ellipse()
  relaxed = handles_along(phase => wall.curve.ellipse().at(phase).point)
  is_a_wall = Wall.through(between(relaxed, wall.handles, F64(percent) / 100.0)) is not none
  expect error_in_easing(wall, percent) < (if is_a_wall { 1e-9 } else { pixel })
}

test "a wall whose ellipse just touches the picture's edge still relaxes into an ellipse" {
  wall = mangled(:cushion, [1, 5].map(handle => Tug { handle, x: 0, y: 3, motion: :stretch }))
  expect eased(wall, 0).is_ellipse() and error_in_easing(wall, 0) < 1e-4
}

// How far the eased wall's handles are from that share of the way between its ellipse and itself.
fn error_in_easing(wall: Wall, percent: Percent) -> F64 {
  var worst = 0.0
  for index, handle in eased(wall, percent).handles {
    relaxed = wall.curve.ellipse().at(phase_of_handle(index)).point
    expected = relaxed + (wall.handles[index] - relaxed) * (F64(percent) / 100.0)
    worst = max(worst, handle.distance_to(expected))
  }

  worst
}

const pixel = 0.005

// From 40% to 99% of the way, this one is a little sharper than a wall may be.
test "a wall that's sharpest on the way to its ellipse still follows the Bend slider" {
  scene = scene_of(
    "1.1021_-0.7868_0.7322_-0.5968_-0.1286_-0.4978_-0.9825_-0.4559_-1.7816_-0.6067_-1.1184_-0.8656_-0.01_-0.945_0.8574_-0.9494~100~0.5~45~4"
  )
  expect error_in_easing(scene.design, Percent(each(0..=100))) < pixel
}

fn sharpness(curve: Curve) -> F64 {
  curve.sample(256).map(spot => spot.curvature()).max() else panic("there are spots")
}

// Few walls are sharper halfway to their ellipse than at either end, so this hunts for one. It's
// then shrunk until one end is as sharp as a wall may be.
fn sharpest_halfway(seed: u8) -> Wall {
  var dice = random.new(seed)
  loop {
    var handles = ellipse_handles(1.5, 0.35)
    for edit point in handles {
      point += Vector { x: 0.3 * (dice.float() - 0.5), y: 0.06 * (dice.float() - 0.5) }
    }

    curve = Curve.through(handles)
    relaxed = handles_along(phase => curve.ellipse().at(phase).point)
    ends = max(sharpness(curve), sharpness(curve.ellipse()))
    if sharpness(Curve.through(between(relaxed, handles, 0.5))) <= ends { continue }
    for edit point in handles { point *= ends / 24.9999 }
    if Wall.through(handles) is some(wall) { return wall }
  }
}

test "any wall that's too sharp halfway follows the Bend slider all the way" {
  set_time_limit(120s)
  wall = sharpest_halfway(u8(each(0..30)))
  expect eased(wall, 0).is_ellipse()
  for percent in 0..=100 by 10 { expect error_in_easing(wall, Percent(percent)) < pixel }
}
