import ./catalog { Catalog }
import ./curve { handles_along }
import ./cycle { Cycle, Period }
import ./ellipses { Ellipse, LongPeriod, ellipse_wall, on_ellipse }
import ./hard_walls { wall_of }
import ./search { found, search }
import ./shapes { Shape }
import ./vector { Vector }

test "every member is a closed path as it stands, however the ellipse lies" {
  handles = handles_along(phase => {
    on_ellipse(1.3, 0.8, phase + 1.0).turned(0.4) + Vector { x: 0.2 }
  })

  wall = each(Shape.circle.wall(), wall_of(handles))
  members = family_members(wall, each(3..=12))
  expect not members.is_empty()
  expect members.all(phases => Cycle.retraced(wall, phases) is not none)
}

// Halfway to a quarter period, sn is 1 / √(1 + k′) and dn is √k′.
test "the elliptic functions have their known values" {
  complement = each(1.0, 0.7, 1e-3, 1e-10)
  jacobi = Jacobi { complement }
  amplitude = jacobi.amplitude(pi / 4.0)
  expect amplitude.sin().is_near(1.0 / (1.0 + complement).sqrt(), 1e-12)
  expect jacobi.delta(amplitude).is_near(complement.sqrt(), 1e-12)
}

test "a circle has one family for each star polygon, and nothing else" {
  period = Period(each(2..=12))
  expected = List.filled_by(period / 2, index => index + 1).filter(turns => turns.gcd(period) == 1)
  cycles = found(Shape.circle.wall(), period)
  expect cycles.map(cycle => cycle.turns()) == expected
  for cycle in cycles {
    side = 2.0 * (pi * F64(cycle.turns()) / F64(period)).sin()
    expect cycle.stability() == :neutral and cycle.length().is_near(F64(period) * side, 1e-9)
  }
}

// By Poncelet's theorem these are families. The parallelograms are as long as the diamond.
test "an ellipse's paths of four bounces are its parallelograms and its bow ties" {
  cycles = found(Shape.ellipse.wall(), 4)
  expect cycles.map(cycle => (cycle.stability().label, cycle.turns()))
    == [("Neutral", 1), ("Neutral", 2)]
  expect cycles[0].length().is_near(4.0 * 1.5.hypot(1.0), 1e-9)
}

// The rotation of each of the ellipse's families. One goes round the foci for each star polygon.
// The others go between the foci, and each splits off the short axis as the ellipse gets thinner.
fn turns_of_families(ellipse: Ellipse, period: Period) -> List<Int> {
  (long, short) = ellipse.half_axes()
  var turns = List<Int>()
  for count in 1..period {
    if 2 * count >= period { break }
    if count.gcd(period) == 1 { turns.push(count) }
    has_split = short / long < (pi * F64(count) / F64(period)).sin()
    if period % 2 == 0 and count.gcd(period / 2) == 1 and has_split { turns.push(period / 2) }
  }

  turns.sorted()
}

// A link with fewer digits moves each handle a little, and the page still calls that an ellipse.
test "any ellipse lists only its families, each once and as neutral" (
  ellipse: Ellipse,
  period: LongPeriod,
  is_rough: Bool,
) {
  set_time_limit(120s)
  places = if is_rough { 9 } else { 15 }
  handles = handles_along(phase => {
    point = ellipse.at(phase)
    Vector { x: point.x.round_to(places), y: point.y.round_to(places) }
  })

  wall = wall_of(handles)
  if not wall.is_ellipse() { return }
  cycles = search(Catalog(wall, period)).cycles
  expect not cycles.is_empty() and cycles.all(cycle => cycle.stability() == :neutral)
  expected = turns_of_families(ellipse, period)
  for turns in 0..=period {
    expect cycles.count(cycle => cycle.turns() == turns) <= expected.count(other => other == turns)
  }

  // In a thinner one, a family may be impossible to retrace.
  (long, short) = ellipse.half_axes()
  if short / long > 0.3 { expect cycles.size == expected.size }
}

// These lengths were worked out separately, from elliptic integrals to 50 digits. The longest of
// each list keep so near to the long axis that shots at random seldom lead to them.
test "every family of a thin ellipse is found" {
  (short, period, families) = each<(F64, Period, List<(Int, F64)>)>(
    (0.3, 8, [(1, 7.409301), (3, 21.700704), (4, 7.660492), (4, 21.700704)]),
    (0.3, 12, [(1, 7.441293), (5, 36.100704), (6, 8.442236), (6, 36.100704)]),
    (0.45, 11, [(1, 7.668052), (2, 15.069281), (3, 22.163744), (4, 29.142934), (5, 36.114315)]),
  )

  cycles = search(Catalog(ellipse_wall(1.8, short), period)).cycles
  for (turns, length) in families {
    expect cycles.any(cycle => cycle.turns() == turns and cycle.length().is_near(length, 1e-6))
  }
}
