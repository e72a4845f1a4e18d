import ./ellipses { on_ellipse }

fn off_center(phase: F64) -> Vector { on_ellipse(1.5, 1.0, phase) + Vector { x: 0.2 } }

fn handles_from(coordinates: [(i8, i8); handle_count]) -> Handles {
  var handles = [Vector {}; handle_count]
  for index, (x, y) in coordinates { handles[index] = Vector { x: F64(x), y: F64(y) } / 100.0 }
  handles
}

test "the curve goes through every handle" (coordinates: [(i8, i8); handle_count]) {
  handles = handles_from(coordinates)
  curve = Curve.through(handles)
  for index, handle in handles {
    expect curve.at(phase_of_handle(index)).point.distance_to(handle) < 1e-13
  }
}

test "the derivatives agree with small steps along the curve" (
  coordinates: [(i8, i8); handle_count],
  tenths: i8,
) {
  curve = Curve.through(handles_from(coordinates))
  phase = F64(tenths) / 10.0
  (before, spot, after) = (curve.at(phase - 1e-5), curve.at(phase), curve.at(phase + 1e-5))
  expect spot.velocity.distance_to((after.point - before.point) / 2e-5) < 1e-6
  expect spot.acceleration.distance_to((after.velocity - before.velocity) / 2e-5) < 1e-6
}

test "handles on an ellipse give that ellipse, between the handles too" {
  curve = Curve.through(handles_along(off_center))
  expect curve.at(0.3).point.distance_to(off_center(0.3)) < 1e-14
  expect curve.at(0.0).curvature().is_near(1.5, 1e-13)
}

test "a bent ellipse remembers its ellipse" {
  bent = handles_along(phase => off_center(phase) + Vector { y: 0.1 * (3.0 * phase).sin() })
  expect Curve.through(bent).ellipse().at(0.3).point.distance_to(off_center(0.3)) < 1e-14
}

test "the bounds on the turning close in as the patch shrinks" (
  coordinates: [(i8, i8); handle_count],
  tenths: i8,
) {
  (curve, phase) = (Curve.through(handles_from(coordinates)), F64(tenths) / 10.0)
  hand = hand_at(phase)
  bounds = curve.turning_over(Patch {
    xs: Interval { low: hand.x - 1e-9, high: hand.x + 1e-9 },
    ys: Interval { low: hand.y - 1e-9, high: hand.y + 1e-9 },
  })

  expect bounds.low <= curve.at(phase).turning() <= bounds.high <= bounds.low + 1e-5
}
