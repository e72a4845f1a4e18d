import ./curve { handles_along }
import ./cycle { Cycle }
import ./shapes { Shape }
import ./vector { Vector }

test "every member is a closed path as it stands, however the ellipse lies" {
  handles = handles_along(phase => {
    Vector { x: 1.3 * (phase + 1.0).cos(), y: 0.8 * (phase + 1.0).sin() }.turned(0.4)
      + Vector { x: 0.2 }
  })

  wall = each(Shape.circle.wall(), Wall.through(handles) else panic("it's an ellipse"))
  members = family_members(wall, each(3..=12))
  expect not members.is_empty()
  expect members.all(phases => Cycle.retraced(wall, phases) is not none)
}

// Halfway to a quarter period, sn is 1 / √(1 + k′) and dn is √k′.
test "the elliptic functions have their known values" {
  complement = each(1.0, 0.7, 1e-3, 1e-10)
  jacobi = Jacobi { complement }
  amplitude = jacobi.amplitude(pi / 4.0)
  expect amplitude.sin().is_near(1.0 / (1.0 + complement).sqrt(), 1e-12)
  expect jacobi.delta(amplitude).is_near(complement.sqrt(), 1e-12)
}
