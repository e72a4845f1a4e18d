// What's listed where rounding leaves a path's label or its place in doubt. That's mostly on walls
// that are all but ellipses. polygon.stet estimates the doubt, and cycle.stet and catalog.stet use
// it.
import ./bending { eased }
import ./catalog { Catalog }
import ./curve { handles_along }
import ./cycle { Cycle, Period }
import ./ellipses { Ellipse, LongPeriod, ellipse_handles, on_ellipse, share }
import ./hard_walls { Tug, mangled, wall_of }
import ./search { found, search }
import ./shapes { Shape }
import ./stability { Stability }
import ./vector { Vector }
import ./wall { Wall }

// At 40 digits, the slope of the length has a double root at the diagonal, so its trace is just 2.
test "two paths that have just merged are one neutral path" {
  tugs = [
    Tug { handle: 1, x: -1, y: 1, motion: :stretch },
    Tug { handle: 1, x: 1, y: -1, motion: :pull },
  ]
  cycles = found(mangled(:circle, tugs), 2)
  expect cycles.map(cycle => cycle.stability().label) == ["Stable", "Unstable", "Neutral"]
  expect cycles[2].trace == 2.0
}

// Whether two cards show one picture, to within two pixels.
fn has_lookalikes(cycles: [Cycle]) -> Bool {
  for later, one in cycles {
    for other in cycles[..later].filter(earlier => earlier.turns() == one.turns()) {
      if one.points.all(point => other.points.any(near => near.distance_to(point) <= 0.01)) {
        return true
      }
    }
  }

  false
}

// On a table that's nearly round, a polygon's length hardly changes as it slides, so rough answers
// for one path can be some way apart.
test "a nearly round table lists no path twice" {
  cycles = search(Catalog(eased(Shape.plectrum.wall(), 2), 12)).cycles
  expect not has_lookalikes(cycles)
  expect cycles.any(cycle => cycle.stability() == :stable)
}

// Sliding the handles along an ellipse changes the wall only by the square of the slide. So after a
// slide of 1e-8 the page no longer calls it an ellipse, though only rounding tells it from one.
fn slid(point_at: fn(F64) -> Vector, slide: F64) -> Wall {
  wall_of(handles_along(phase => point_at(phase + slide * (2.0 * phase).sin())))
}

test "a wall that only rounding tells from an ellipse has no stable or unstable path" {
  wall = slid(phase => on_ellipse(1.8, 0.6, phase), 1e-8)
  expect not wall.is_ellipse()
  cycles = search(Catalog(wall, 7)).cycles
  expect cycles.size == 3 and cycles.all(cycle => cycle.stability() == :neutral)
}

test "no ellipse has a stable or unstable path after a slide that's lost in rounding" (
  ellipse: Ellipse,
  period: LongPeriod,
) {
  set_time_limit(120s)
  cycles = search(Catalog(slid(phase => ellipse.at(phase), 1e-8), period)).cycles
  expect not cycles.is_empty() and cycles.all(cycle => cycle.stability() == :neutral)
}

// These slides run from those that are lost in rounding to those that fix each path's place.
test "no wall that's nearly an ellipse lists a path twice" (
  ellipse: Ellipse,
  period: LongPeriod,
  slide: u8,
) {
  set_time_limit(120s)
  cycles = search(Catalog(slid(phase => ellipse.at(phase), 5e-4 * share(slide)), period)).cycles
  expect not cycles.is_empty() and not has_lookalikes(cycles)
}

// Newton's method at 40 digits leads to these eight paths from all the answers that get a label.
test "paths whose places are blurred still have a card each" {
  wall = slid(phase => on_ellipse(1.5, 0.3, phase), 2e-4)
  cycles = search(Catalog(wall, 3)).cycles
  expect cycles.count(cycle => cycle.stability() == :stable) == 4
  expect cycles.count(cycle => cycle.stability() == :unstable) == 4
}

// This is the one wall in 10,000 that would get a label if the doubt had no safety factor, or if it
// didn't allow for rounding in the slopes.
test "a trace that's barely inside its doubt is neutral" {
  ellipse = Ellipse { size: 65, roundness: 62, turn: 143, first_phase: 111 }
  cycles = search(Catalog(slid(phase => ellipse.at(phase), 1e-8), 12)).cycles
  expect not cycles.is_empty() and cycles.all(cycle => cycle.stability() == :neutral)
}

// The large angles bump these walls by about 1e-14. Worked out separately to 50 digits, the paths'
// traces are 1.999978, 1.999984 and 2.686.
test "a bump that's little more than rounding can still settle a label, and rightly" {
  (ellipse, period, label) = each<(Ellipse, Period, Stability)>(
    (Ellipse { size: 149, roundness: 110, turn: 227, first_phase: 219 }, 7, :stable),
    (Ellipse { size: 19, roundness: 159, turn: 184, first_phase: 129 }, 9, :stable),
    (Ellipse { size: 255, roundness: 86, turn: 190, first_phase: 139 }, 9, :unstable),
  )

  wall = slid(phase => ellipse.at_angle(phase + F64(ellipse.first_phase)), 1e-8)
  labels = search(Catalog(wall, period)).cycles.map(cycle => cycle.stability())
  expect labels.filter(other => other != :neutral) == [label]
}

type Digits = Int where 4 <= it <= 8

// Turning a table changes all of the rounding, and none of the mathematics.
test "no path is stable on a table, and unstable when that table is turned" (
  ellipse: Ellipse,
  period: LongPeriod,
  digits: Digits,
) {
  set_time_limit(120s)
  wall = slid(phase => ellipse.at(phase), 0.1.powi(digits))
  turned = wall_of(handles_along(phase => wall.curve.at(phase).point.turned(0.1)))
  for cycle in search(Catalog(wall, period)).cycles {
    again = Cycle.retraced(turned, cycle.phases) else continue
    labels = [cycle.stability(), again.stability()]
    expect not (labels.has(:stable) and labels.has(:unstable))
  }
}

// These traces were worked out separately, in quadruple precision.
test "a bump far too small to see still settles the labels" {
  var handles = ellipse_handles(1.8, 0.6)
  handles[1].y += 1e-8
  cycles = search(Catalog(wall_of(handles), 7)).cycles
  expect cycles.map(cycle => cycle.trace.to_fixed(if cycle.turns() < 3 { 8 } else { 2 })).sorted()
    == ["-70.31", "1.99997476", "1.99999733", "16.19", "16.44", "2.00000264", "2.00002081", "65.40"]
  expect cycles.count(cycle => cycle.stability() == :stable) == 2
  expect cycles.count(cycle => cycle.stability() == :unstable) == 6
}

test "a trace that's barely off 2 keeps its label, and a rough proposal never reverses it" {
  wall = eased(Shape.racetrack.wall(), 1)
  cycles = search(Catalog(wall, 11)).cycles.filter(cycle => cycle.turns() == 1)
  expect cycles
      .map(cycle => (cycle.stability().label, ((cycle.trace - 2.0) * 1e7).to_fixed(2)))
      .sorted()
    == [("Stable", "-9.27"), ("Stable", "-9.27"), ("Unstable", "9.27"), ("Unstable", "9.27")]

  for cycle in cycles {
    for index in 0..11 {
      for error in [-3e-8, 3e-8] {
        var phases = copy cycle.phases
        phases[index] += error
        rough = Cycle.retraced(wall, phases) else continue
        expect rough.stability() == cycle.stability() or rough.stability() == :neutral
      }
    }
  }
}
