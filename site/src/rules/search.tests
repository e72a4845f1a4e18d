import math { pi }
import ./bounce { Bounce }
import ./curve { handles_along }
import ./cycle { Cycle }
import ./hard_walls { Tug, mangled, wall_of }
import ./polygon { trace_round }
import ./shapes { Shape }
import ./vector { Vector }

// The paths that a search finds, in the order of their cards.
pub fn found(wall: Wall, period: Period) -> List<Cycle> {
  catalog = search(Catalog(wall, period))
  catalog.order().map(index => catalog.cycles[index])
}

test "an ellipse's paths of two bounces are its axes" {
  cycles = found(Shape.ellipse.wall(), 2)
  expect cycles.map(cycle => (cycle.stability().label, cycle.length().to_fixed(9)))
    == [("Stable", "4.000000000"), ("Unstable", "6.000000000")]
}

test "a lopsided table has the two paths that Birkhoff promises for each number of turns" {
  period = Period(each(2..=9))
  cycles = found(Shape.pebble.wall(), period)
  for turns in 1..=period / 2 {
    if turns.gcd(period) == 1 { expect cycles.count(cycle => cycle.turns() == turns) >= 2 }
  }
}

// This shares nothing with the search. It fires square on from all round the wall, and counts the
// places where the ball goes from landing on one side of square to the other.
test "every path of two bounces is found" (shape: Shape) {
  if shape == :circle { return }
  wall = shape.wall()
  leans = List.filled_by(500, step => {
    Bounce.leaving(wall, 0.001 + tau * F64(step) / 500.0, pi / 2.0).next(wall).degrees() < 90.0
  })

  var ends = 0
  for step, lean in leans {
    if lean != leans[(step + 1) % 500] { ends += 1 }
  }

  expect found(shape.wall(), 2).size * 2 == ends
}

// How far a ball gets from a cycle's first point over many laps, after a shot that's a little out.
fn furthest_stray(wall: Wall, cycle: Cycle) -> F64 {
  shot = Shot.near(cycle.shot.position, cycle.shot.degrees + 1e-5)
  path = shot.start(wall).path(wall, 400 * cycle.points.size)
  largest(
    List.filled_by(400, lap => path[lap * cycle.points.size].point.distance_to(cycle.points[0]))
  )
}

test "a nudged ball stays by a stable path, and leaves an unstable one" {
  shape = each(Shape.pebble, Shape.plectrum, Shape.racetrack)
  cycles = found(shape.wall(), Period(each(2..=4)))
  expect cycles.size >= 2
  for cycle in cycles {
    expect (furthest_stray(shape.wall(), cycle) < 1e-3) == (cycle.stability() == :stable)
  }
}

// What one real bounce does to a small change in a shot's phase, which is x, and its angle, which
// is y. Two sizes of change are combined, since a sensitive path would magnify the error of either
// alone.
fn carried_by_real_shots(wall: Wall, phase: F64, angle: F64, change: Vector) -> Vector {
  scale = 2e-5 / change.length()
  small = spread_of_two_shots(wall, phase, angle, change * scale)
  large = spread_of_two_shots(wall, phase, angle, change * (2.0 * scale))
  (small * 8.0 - large) / (12.0 * scale)
}

fn spread_of_two_shots(wall: Wall, phase: F64, angle: F64, change: Vector) -> Vector {
  ahead = Bounce.leaving(wall, phase + change.x, angle + change.y).next(wall)
  behind = Bounce.leaving(wall, phase - change.x, angle - change.y).next(wall)
  Vector { x: (ahead.phase - behind.phase).sin().asin(), y: ahead.angle() - behind.angle() }
}

type ShortPeriod = Int where 2 <= it <= 5

// The claims tie each figure to the function that works it out. This goes by real shots instead.
test "on any wall, a listed path has equal angles, and the trace and rotation that are shown" (
  shape: Shape,
  tugs: [Tug; 4],
  period: ShortPeriod,
) {
  set_time_limit(120s)
  wall = mangled(shape, tugs)
  cycles = search(Catalog(wall, period)).cycles
  expect not cycles.is_empty()
  for cycle in cycles {
    var moved = Vector { x: 1.0 }, turned = Vector { y: 1.0 }, largest_change = 1.0, swept = 0.0
    for step, point in cycle.points {
      (phase, tangent) = (cycle.phases[step], wall.curve.at(cycle.phases[step]).velocity)
      angle = tangent.angle_to(cycle.points[(step + 1) % period] - point)
      arriving = point - cycle.points[(step + period - 1) % period]
      expect angle > 0.0 and arriving.angle_to(tangent).is_near(angle, 1e-9)
      moved = carried_by_real_shots(wall, phase, angle, moved)
      turned = carried_by_real_shots(wall, phase, angle, turned)
      largest_change = max(largest_change, moved.length() + turned.length())
      swept += 2.0 * angle
    }

    // A trace that was in doubt is shown as 2, but the shots measure it at the corners as they are.
    was_in_doubt = cycle.trace.abs() == 2.0 and not wall.is_ellipse()
    trace = if was_in_doubt { trace_round(wall, cycle.phases) } else { cycle.trace }

    // A change may swell and shrink again within a lap, and the shots' own errors go by its square.
    expect trace.is_near(moved.x + turned.y, 1e-8 * largest_change * largest_change)
    expect F64(cycle.turns()).is_near(min(swept / tau, F64(period) - swept / tau), 1e-9)
  }
}

// Paths that go round once are born in pairs, and one of each pair has a trace over 2. This table
// has just split its diamond into nine.
test "paths that lie close together are all found" {
  handles = handles_along(
    phase => Vector { x: 1.14 }.turned(phase) - Vector { x: 0.045 }.turned(-3.0 * phase)
  )
  wall = wall_of(handles)
  cycles = search(Catalog(wall, 4)).cycles.filter(cycle => cycle.turns() == 1)
  expect cycles.count(cycle => cycle.trace < 2.0) == 5
  expect cycles.count(cycle => cycle.trace > 2.0) == 5
}
