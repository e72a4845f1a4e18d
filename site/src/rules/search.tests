import math { pi }
import ./bending { eased, is_ellipse }
import ./bounce { Bounce }
import ./curve { handles_along }
import ./cycle { Cycle }
import ./hard_walls { Tug, mangled }
import ./polygon { trace_round }
import ./shapes { Shape }
import ./stability { Stability }
import ./vector { Vector }

fn found(shape: Shape, period: Period) -> List<Cycle> {
  catalog = search(Catalog(shape.wall(), period))
  catalog.order().map(index => catalog.cycles[index])
}

test "a circle has one family for each star polygon, and nothing else" {
  period = Period(each(2..=12))
  expected = List.filled_by(period / 2, index => index + 1).filter(turns => turns.gcd(period) == 1)
  cycles = found(:circle, period)
  expect cycles.map(cycle => cycle.turns()) == expected
  for cycle in cycles {
    side = 2.0 * (pi * F64(cycle.turns()) / F64(period)).sin()
    expect cycle.stability() == :neutral and cycle.length().is_near(F64(period) * side, 1e-9)
  }
}

test "an ellipse's paths of two bounces are its axes" {
  cycles = found(:ellipse, 2)
  expect cycles.map(cycle => (cycle.stability().label, cycle.length().to_fixed(9)))
    == [("Stable", "4.000000000"), ("Unstable", "6.000000000")]
}

// By Poncelet's theorem these are families. The parallelograms are as long as the diamond.
test "an ellipse's paths of four bounces are its parallelograms and its bow ties" {
  cycles = found(:ellipse, 4)
  expect cycles.map(cycle => (cycle.stability().label, cycle.turns()))
    == [("Neutral", 1), ("Neutral", 2)]
  expect cycles[0].length().is_near(4.0 * 1.5.hypot(1.0), 1e-9)
}

test "a lopsided table has the two paths that Birkhoff promises for each number of turns" {
  period = Period(each(2..=9))
  cycles = found(:pebble, period)
  for turns in 1..=period / 2 {
    if turns.gcd(period) == 1 { expect cycles.count(cycle => cycle.turns() == turns) >= 2 }
  }
}

// This shares nothing with the search. It fires square on from all round the wall, and counts the
// places where the ball goes from landing on one side of square to the other.
test "every path of two bounces is found" (shape: Shape) {
  if shape == :circle { return }
  wall = shape.wall()
  leans = List.filled_by(500, step => {
    Bounce.leaving(wall, 0.001 + tau * F64(step) / 500.0, pi / 2.0).next(wall).degrees() < 90.0
  })

  var ends = 0
  for step, lean in leans {
    if lean != leans[(step + 1) % 500] { ends += 1 }
  }

  expect found(shape, 2).size * 2 == ends
}

// How far a ball gets from a cycle's first point over many laps, after a shot that's a little out.
fn furthest_stray(wall: Wall, cycle: Cycle) -> F64 {
  shot = Shot.near(cycle.shot.position, cycle.shot.degrees + 1e-5)
  path = shot.start(wall).path(wall, 400 * cycle.points.size)
  largest(
    List.filled_by(400, lap => path[lap * cycle.points.size].point.distance_to(cycle.points[0]))
  )
}

test "a nudged ball stays by a stable path, and leaves an unstable one" {
  shape = each(Shape.pebble, Shape.plectrum, Shape.racetrack)
  cycles = found(shape, Period(each(2..=4)))
  expect cycles.size >= 2
  for cycle in cycles {
    expect (furthest_stray(shape.wall(), cycle) < 1e-3) == (cycle.stability() == :stable)
  }
}

// What one real bounce does to a small change in a shot's phase, which is x, and its angle, which
// is y. Two sizes of change are combined, since a sensitive path would magnify the error of either
// alone.
fn carried_by_real_shots(wall: Wall, phase: F64, angle: F64, change: Vector) -> Vector {
  scale = 2e-5 / change.length()
  small = spread_of_two_shots(wall, phase, angle, change * scale)
  large = spread_of_two_shots(wall, phase, angle, change * (2.0 * scale))
  (small * 8.0 - large) / (12.0 * scale)
}

fn spread_of_two_shots(wall: Wall, phase: F64, angle: F64, change: Vector) -> Vector {
  ahead = Bounce.leaving(wall, phase + change.x, angle + change.y).next(wall)
  behind = Bounce.leaving(wall, phase - change.x, angle - change.y).next(wall)
  Vector { x: (ahead.phase - behind.phase).sin().asin(), y: ahead.angle() - behind.angle() }
}

type ShortPeriod = Int where 2 <= it <= 5

// The claims tie each figure to the function that works it out. This goes by real shots instead.
test "on any wall, a listed path has equal angles, and the trace and rotation that are shown" (
  shape: Shape,
  tugs: [Tug; 4],
  period: ShortPeriod,
) {
  set_time_limit(120s)
  wall = mangled(shape, tugs)
  cycles = search(Catalog(wall, period)).cycles
  expect not cycles.is_empty()
  for cycle in cycles {
    var moved = Vector { x: 1.0 }, turned = Vector { y: 1.0 }, largest_change = 1.0, swept = 0.0
    for step, point in cycle.points {
      (phase, tangent) = (cycle.phases[step], wall.curve.at(cycle.phases[step]).velocity)
      angle = tangent.angle_to(cycle.points[(step + 1) % period] - point)
      arriving = point - cycle.points[(step + period - 1) % period]
      expect angle > 0.0 and arriving.angle_to(tangent).is_near(angle, 1e-9)
      moved = carried_by_real_shots(wall, phase, angle, moved)
      turned = carried_by_real_shots(wall, phase, angle, turned)
      largest_change = max(largest_change, moved.length() + turned.length())
      swept += 2.0 * angle
    }

    // A trace that was in doubt is shown as 2, but the shots measure it at the corners as they are.
    was_in_doubt = cycle.trace.abs() == 2.0 and not is_ellipse(wall)
    trace = if was_in_doubt { trace_round(wall, cycle.phases) } else { cycle.trace }

    // A change may swell and shrink again within a lap, and the shots' own errors go by its square.
    expect trace.is_near(moved.x + turned.y, 1e-8 * largest_change * largest_change)
    expect F64(cycle.turns()).is_near(min(swept / tau, F64(period) - swept / tau), 1e-9)
  }
}

// At 40 digits, the slope of the length has a double root at the diagonal, so its trace is just 2.
test "two paths that have just merged are one neutral path" {
  tugs = [
    Tug { handle: 1, x: -1, y: 1, is_stretch: true },
    Tug { handle: 1, x: 1, y: -1, is_stretch: false },
  ]
  catalog = search(Catalog(mangled(:circle, tugs), 2))
  cycles = catalog.order().map(index => catalog.cycles[index])
  expect cycles.map(cycle => cycle.stability().label) == ["Stable", "Unstable", "Neutral"]
  expect cycles[2].trace == 2.0
}

// Paths that go round once are born in pairs, and one of each pair has a trace over 2. This table
// has just split its diamond into nine.
test "paths that lie close together are all found" {
  handles = handles_along(
    phase => Vector { x: 1.14 }.turned(phase) - Vector { x: 0.045 }.turned(-3.0 * phase)
  )
  wall = Wall.through(handles) else panic("it's a cushion")
  cycles = search(Catalog(wall, 4)).cycles.filter(cycle => cycle.turns() == 1)
  expect cycles.count(cycle => cycle.trace < 2.0) == 5
  expect cycles.count(cycle => cycle.trace > 2.0) == 5
}

// Whether two cards show one picture, to within two pixels.
fn has_lookalikes(cycles: [Cycle]) -> Bool {
  for later, one in cycles {
    for other in cycles[..later].filter(earlier => earlier.turns() == one.turns()) {
      if one.points.all(point => other.points.any(near => near.distance_to(point) <= 0.01)) {
        return true
      }
    }
  }

  false
}

// On a table that's nearly round, a polygon's length hardly changes as it slides, so rough answers
// for one path can be some way apart.
test "a nearly round table lists no path twice" {
  cycles = search(Catalog(eased(Shape.plectrum.wall(), 2), 12)).cycles
  expect not has_lookalikes(cycles)
  expect cycles.any(cycle => cycle.stability() == :stable)
}

// The long half-axis is from 0.6 to 1.1, so the ellipse fits however it's turned. The short one
// goes from the least that a wall may have, up to a circle's.
data Ellipse { size: u8, roundness: u8, turn: u8, first_phase: u8 }

fn share(amount: u8) -> F64 { F64(amount) / 255.0 }

fn Ellipse.half_axes(self) -> (F64, F64) {
  long = 0.6 + 0.5 * share(@size)
  least = (0.0401 * long).sqrt()
  (long, least + (long - least) * share(@roundness).powi(2))
}

// Rounding an angle of hundreds of radians would put a real bump in the wall, so it's kept small.
fn Ellipse.at(self, phase: F64) -> Vector { @at_angle(phase + F64(@first_phase).floor_mod(tau)) }

fn Ellipse.at_angle(self, angle: F64) -> Vector {
  (long, short) = @half_axes()
  Vector { x: long * angle.cos(), y: short * angle.sin() }.turned(F64(@turn)) + Vector { x: 0.5 }
}

// The rotation of each of the ellipse's families. One goes round the foci for each star polygon.
// The others go between the foci, and each splits off the short axis as the ellipse gets thinner.
fn Ellipse.turns_of_families(self, period: Period) -> List<Int> {
  (long, short) = @half_axes()
  var turns = List<Int>()
  for count in 1..period {
    if 2 * count >= period { break }
    if count.gcd(period) == 1 { turns.push(count) }
    has_split = short / long < (pi * F64(count) / F64(period)).sin()
    if period % 2 == 0 and count.gcd(period / 2) == 1 and has_split { turns.push(period / 2) }
  }

  turns.sorted()
}

type LongPeriod = Int where 3 <= it <= 12

// A link with fewer digits moves each handle a little, and the page still calls that an ellipse.
test "any ellipse lists only its families, each once and as neutral" (
  ellipse: Ellipse,
  period: LongPeriod,
  is_rough: Bool,
) {
  set_time_limit(120s)
  places = if is_rough { 9 } else { 15 }
  handles = handles_along(phase => {
    point = ellipse.at(phase)
    Vector { x: point.x.round_to(places), y: point.y.round_to(places) }
  })

  wall = Wall.through(handles) else panic("it's an ellipse")
  if not is_ellipse(wall) { return }
  cycles = search(Catalog(wall, period)).cycles
  expect not cycles.is_empty() and cycles.all(cycle => cycle.stability() == :neutral)
  expected = ellipse.turns_of_families(period)
  for turns in 0..=period {
    expect cycles.count(cycle => cycle.turns() == turns) <= expected.count(other => other == turns)
  }

  // In a thinner one, a family may be impossible to retrace.
  (long, short) = ellipse.half_axes()
  if short / long > 0.3 { expect cycles.size == expected.size }
}

// These lengths were worked out separately, from elliptic integrals to 50 digits. The longest of
// each list keep so near to the long axis that shots at random seldom lead to them.
test "every family of a thin ellipse is found" {
  (short, period, families) = each<(F64, Period, List<(Int, F64)>)>(
    (0.3, 8, [(1, 7.409301), (3, 21.700704), (4, 7.660492), (4, 21.700704)]),
    (0.3, 12, [(1, 7.441293), (5, 36.100704), (6, 8.442236), (6, 36.100704)]),
    (0.45, 11, [(1, 7.668052), (2, 15.069281), (3, 22.163744), (4, 29.142934), (5, 36.114315)]),
  )

  handles = handles_along(phase => Vector { x: 1.8 * phase.cos(), y: short * phase.sin() })
  cycles = search(Catalog(Wall.through(handles) else panic("it's an ellipse"), period)).cycles
  for (turns, length) in families {
    expect cycles.any(cycle => cycle.turns() == turns and cycle.length().is_near(length, 1e-6))
  }
}

// Sliding the handles along an ellipse changes the wall only by the square of the slide. So after a
// slide of 1e-8 the page no longer calls it an ellipse, though only rounding tells it from one.
fn slid(point_at: fn(F64) -> Vector, slide: F64) -> Wall {
  Wall.through(handles_along(phase => point_at(phase + slide * (2.0 * phase).sin())))
    else panic("it's all but an ellipse")
}

test "a wall that only rounding tells from an ellipse has no stable or unstable path" {
  wall = slid(phase => Vector { x: 1.8 * phase.cos(), y: 0.6 * phase.sin() }, 1e-8)
  expect not is_ellipse(wall)
  cycles = search(Catalog(wall, 7)).cycles
  expect cycles.size == 3 and cycles.all(cycle => cycle.stability() == :neutral)
}

test "no ellipse has a stable or unstable path after a slide that's lost in rounding" (
  ellipse: Ellipse,
  period: LongPeriod,
) {
  set_time_limit(120s)
  cycles = search(Catalog(slid(phase => ellipse.at(phase), 1e-8), period)).cycles
  expect not cycles.is_empty() and cycles.all(cycle => cycle.stability() == :neutral)
}

// These slides run from those that are lost in rounding to those that fix each path's place.
test "no wall that's nearly an ellipse lists a path twice" (
  ellipse: Ellipse,
  period: LongPeriod,
  slide: u8,
) {
  set_time_limit(120s)
  cycles = search(Catalog(slid(phase => ellipse.at(phase), 5e-4 * share(slide)), period)).cycles
  expect not cycles.is_empty() and not has_lookalikes(cycles)
}

// Newton's method at 40 digits leads to these eight paths from all the answers that get a label.
test "paths whose places are blurred still have a card each" {
  wall = slid(phase => Vector { x: 1.5 * phase.cos(), y: 0.3 * phase.sin() }, 2e-4)
  cycles = search(Catalog(wall, 3)).cycles
  expect cycles.count(cycle => cycle.stability() == :stable) == 4
  expect cycles.count(cycle => cycle.stability() == :unstable) == 4
}

// This is the one wall in 10,000 that would get a label if the doubt had no safety factor, or if it
// didn't allow for rounding in the slopes.
test "a trace that's barely inside its doubt is neutral" {
  ellipse = Ellipse { size: 65, roundness: 62, turn: 143, first_phase: 111 }
  cycles = search(Catalog(slid(phase => ellipse.at(phase), 1e-8), 12)).cycles
  expect not cycles.is_empty() and cycles.all(cycle => cycle.stability() == :neutral)
}

// The large angles bump these walls by about 1e-14. Worked out separately to 50 digits, the paths'
// traces are 1.999978, 1.999984 and 2.686.
test "a bump that's little more than rounding can still settle a label, and rightly" {
  (ellipse, period, label) = each<(Ellipse, Period, Stability)>(
    (Ellipse { size: 149, roundness: 110, turn: 227, first_phase: 219 }, 7, :stable),
    (Ellipse { size: 19, roundness: 159, turn: 184, first_phase: 129 }, 9, :stable),
    (Ellipse { size: 255, roundness: 86, turn: 190, first_phase: 139 }, 9, :unstable),
  )

  wall = slid(phase => ellipse.at_angle(phase + F64(ellipse.first_phase)), 1e-8)
  labels = search(Catalog(wall, period)).cycles.map(cycle => cycle.stability())
  expect labels.filter(other => other != :neutral) == [label]
}

type Digits = Int where 4 <= it <= 8

// Turning a table changes all of the rounding, and none of the mathematics.
test "no path is stable on a table, and unstable when that table is turned" (
  ellipse: Ellipse,
  period: LongPeriod,
  digits: Digits,
) {
  set_time_limit(120s)
  wall = slid(phase => ellipse.at(phase), 0.1.powi(digits))
  turned = Wall.through(handles_along(phase => wall.curve.at(phase).point.turned(0.1)))
    else panic("there's room to turn it")

  for cycle in search(Catalog(wall, period)).cycles {
    again = Cycle.retraced(turned, cycle.phases) else continue
    labels = [cycle.stability(), again.stability()]
    expect not (labels.has(:stable) and labels.has(:unstable))
  }
}

// These traces were worked out separately, in quadruple precision.
test "a bump far too small to see still settles the labels" {
  var handles = handles_along(phase => Vector { x: 1.8 * phase.cos(), y: 0.6 * phase.sin() })
  handles[1].y += 1e-8
  cycles = search(Catalog(Wall.through(handles) else panic("it's all but an ellipse"), 7)).cycles
  expect cycles.map(cycle => cycle.trace.to_fixed(if cycle.turns() < 3 { 8 } else { 2 })).sorted()
    == ["-70.31", "1.99997476", "1.99999733", "16.19", "16.44", "2.00000264", "2.00002081", "65.40"]
  expect cycles.count(cycle => cycle.stability() == :stable) == 2
  expect cycles.count(cycle => cycle.stability() == :unstable) == 6
}

test "a trace that's barely off 2 keeps its label, and a rough proposal never reverses it" {
  wall = eased(Shape.racetrack.wall(), 1)
  cycles = search(Catalog(wall, 11)).cycles.filter(cycle => cycle.turns() == 1)
  expect cycles
      .map(cycle => (cycle.stability().label, ((cycle.trace - 2.0) * 1e7).to_fixed(2)))
      .sorted()
    == [("Stable", "-9.27"), ("Stable", "-9.27"), ("Unstable", "9.27"), ("Unstable", "9.27")]

  for cycle in cycles {
    for index in 0..11 {
      for error in [-3e-8, 3e-8] {
        var phases = copy cycle.phases
        phases[index] += error
        rough = Cycle.retraced(wall, phases) else continue
        expect rough.stability() == cycle.stability() or rough.stability() == :neutral
      }
    }
  }
}
