import ./bounce { Shot }
import ./shapes { Shape }

fn path_of(shape: Shape, position: F64, degrees: F64, count: Size) -> List<Bounce> {
  wall = shape.wall()
  Shot.near(position, degrees).start(wall).path(wall, count)
}

// Between two mirrors of radius R that are L apart, the trace is 4 (1 - L / R)² - 2.
test "an ellipse's short axis is stable, and its long axis isn't" {
  short = trace_of(path_of(:ellipse, 0.25, 90.0, 2))
  long = trace_of(path_of(:ellipse, 0.0, 90.0, 2))
  expect short.is_near(4.0 / 81.0 - 2.0, 1e-9) and Stability.of_trace(short) == :stable
  expect long.is_near(47.0, 1e-9) and Stability.of_trace(long) == :unstable
}

test "a circle's triangle is neutral" {
  expect Stability.of_trace(trace_of(path_of(:circle, 0.1, 60.0, 3))) == :neutral
}

test "a slip is carried as two real shots drift apart" (shape: Shape, place: u8, aim: u8) {
  wall = shape.wall()
  (phase, angle) = (F64(place) / 41.0, 0.3 + F64(aim) / 100.0)
  from = Bounce.leaving(wall, phase, angle)
  (to, beside) = (from.next(wall), Bounce.leaving(wall, phase + 1e-8, angle + 2e-8).next(wall))
  slip = Slip { along: wall.curve.at(phase).velocity.length(), angle: 2.0 }.carried(from, to)
  expect slip.along.is_near(to.tangent.dot(beside.point - to.point) / 1e-8, 1e-3)
  expect slip.angle.is_near((beside.angle() - to.angle()) / 1e-8, 1e-3)
}

test "a shot in an ellipse is orderly, and one across a racetrack is chaotic" {
  expect not Sensitivity.along(path_of(:ellipse, 0.1, 50.0, 1000)).is_chaotic()
  expect Sensitivity.along(path_of(:racetrack, 0.1, 70.0, 1000)).is_chaotic()
}

test "an error on an ellipse's long axis doubles as its trace says" {
  sensitivity = Sensitivity.along(path_of(:ellipse, 0.0, 90.0, 12))
  expect sensitivity.bounces_to_double().is_near(2.0 / growth_per_lap(47.0).log2(), 0.01)
}

expect beyond_doubt(2.5, 0.1) == 2.5
expect beyond_doubt(2.5, 0.6) == 2.0
expect beyond_doubt(-1.5, 0.6) == -2.0
expect beyond_doubt(-300.0, 1000.0) == 2.0
expect beyond_doubt(47.0, F64.nan()) == 2.0

expect growth_per_lap(-2.5) == 2.0
expect laps_per_swing(0.0).is_near(4.0, 1e-12)
expect laps_per_swing(1.0).is_near(6.0, 1e-12)

test "the trace that's shown bears out its label" (offset: i8, digits: u8, is_negative: Bool) {
  size = 2.0 + F64(offset) * 0.1.powi(2 + Int(digits) % 10)
  trace = if is_negative { -size } else { size }
  shown = trace_in_digits(trace).to_float() else panic("that isn't a number")
  expect shown.is_near(trace, 0.51e-4)
  expect match Stability.of_trace(trace) {
    :stable => shown.abs() < 2.0
    :unstable => shown.abs() > 2.0
    :neutral => shown.abs() == 2.0
  }
}

expect trace_in_digits(2.00005) == "2.00005"
