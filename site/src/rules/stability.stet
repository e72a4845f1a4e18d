// What becomes of a tiny error in a shot. That tells a stable path from an unstable one, and order
// from chaos.
import ./bounce { Bounce }

// An error in the distance along the wall, and one in the angle.
data Slip { along: F64 = 0.0, angle: F64 = 0.0 }

// This is the derivative of the step from one bounce to the next.
fn Slip.carried(self, from: Bounce, to: Bounce) -> Slip {
  turn = from.curvature * @along + @angle
  sideways = turn * from.point.distance_to(to.point) - from.tangent.cross(from.heading) * @along
  along = sideways / to.tangent.cross(to.heading)
  Slip { along, angle: to.curvature * along - turn }
}

// The trace of the matrix that carries an error once round a closed path. The path has to end with
// its first bounce again.
pub fn trace_of(lap: [Bounce]) -> F64 {
  var moved = Slip { along: 1.0 }, turned = Slip { angle: 1.0 }
  for index in 1..lap.size {
    moved = moved.carried(lap[index - 1], lap[index])
    turned = turned.carried(lap[index - 1], lap[index])
  }

  moved.along + turned.angle
}

pub table Stability | label: Str {
  stable            | "Stable"
  unstable          | "Unstable"
  neutral           | "Neutral"
}

// Every closed path of a circle has a trace of exactly 2, and rounding mustn't tip that either way.
const margin = 1e-7

pub fn Stability.of_trace(trace: F64) -> Stability {
  claim if result == :stable { -2.0 < trace < 2.0 }
  claim if result == :unstable { trace < -2.0 or trace > 2.0 }
  claim if -1.999999 <= trace <= 1.999999 { result == :stable }
  claim if trace <= -2.000001 or trace >= 2.000001 { result == :unstable }

  if trace.abs() < 2.0 - margin { return :stable }
  if trace.abs() > 2.0 + margin { return :unstable }
  :neutral
}

// A trace that may be out by `doubt` is taken to be 2 or -2, if it could be.
pub fn beyond_doubt(trace: F64, doubt: F64) -> F64 {
  // No error within the doubt could have made the label.
  claim if Stability.of_trace(result) == :stable { 2.0 - trace.abs() > doubt }
  claim if Stability.of_trace(result) == :unstable { trace.abs() - 2.0 > doubt }

  // A trace that's clear of the doubt is left alone, and no other number is ever made up.
  claim if 2.0 - trace.abs() > doubt or trace.abs() - 2.0 > doubt { result == trace }
  claim result == trace or result.abs() == 2.0

  if 2.0 - trace.abs() > doubt or trace.abs() - 2.0 > doubt { return trace }
  if (trace - 2.0).abs() > doubt { -2.0 } else { 2.0 }
}

// A trace as the page shows it, with as many places as it takes to show which side of 2 or -2 it's
// on.
pub fn trace_in_digits(trace: F64) -> Text {
  var places = 4
  if Stability.of_trace(trace) != :neutral {
    while trace.abs().to_fixed(places) == 2.0.to_fixed(places) { places += 1 }
  }

  trace.to_fixed(places)
}

// How many times larger an error grows on each lap of an unstable path.
pub fn growth_per_lap(trace: F64) -> F64 { (trace.abs() + (trace * trace - 4.0).sqrt()) / 2.0 }

// How many laps a near miss takes to swing once about a stable path.
pub fn laps_per_swing(trace: F64) -> F64 { 360.0 / (trace / 2.0).acos().to_degrees() }

// Follows an error along a path of any length. The error is scaled back at each bounce, and only
// the logarithm of its growth is kept.
pub type Sensitivity { slip: Slip = Slip { angle: 1.0 }, growth: F64 = 0.0, bounces: Int = 0 }

pub fn Sensitivity.new() -> Sensitivity { Sensitivity {} }

pub fn Sensitivity.follow(edit self, from: Bounce, to: Bounce) {
  slip = @slip.carried(from, to)
  size = slip.along.abs() + slip.angle.abs()
  @slip = Slip { along: slip.along / size, angle: slip.angle / size }
  @growth += size.ln()
  @bounces += 1
}

// On a ring, an error grows only in proportion to the number of bounces. In chaos it multiplies,
// and soon leaves any such line far behind.
pub fn Sensitivity.is_chaotic(self) -> Bool { @growth > (1e5 * F64(@bounces + 1)).ln() }

pub fn Sensitivity.bounces_to_double(self) -> F64 { 2.0.ln() * F64(@bounces) / @growth }

pub fn Sensitivity.along(path: [Bounce]) -> Sensitivity {
  var sensitivity = Sensitivity()
  for index in 1..path.size { sensitivity.follow(path[index - 1], path[index]) }
  sensitivity
}
