// A closed path, and the tests that it has to pass to be listed.
import math { tau }
import ./bounce { Bounce, Shot }
import ./families { has_families }
import ./polygon { doubt_in_place, doubt_in_trace, trace_round }
import ./stability { Stability, beyond_doubt }
import ./vector { Vector, gap }
import ./wall { Wall }

pub const longest_period = 12
pub type Period = Int where 2 <= it <= longest_period

// How far a retraced ball may miss each bounce. The plain circle's radius is 1.
pub const tolerance = 1e-6

// Two bounces that are this close, which is far less than a pixel, are at the same place.
const same_place = 1e-4

// The doubt in a path's place is worked out to first order, so it means nothing beyond this.
const widest_blur = 0.2

pub type Cycle {
  // This shot runs through the points in order.
  pub readonly shot: Shot,
  pub readonly points: List<Vector>,
  pub readonly phases: List<F64>,
  pub readonly trace: F64,
  pub readonly worst_miss: F64,
  // How far its points may be from the exact path's. On a wall that's nearly an ellipse, a polygon
  // can slide some way and still close as well as rounding can tell.
  pub readonly blur: F64,
}

// Gives the cycle that bounces at these phases, if a real ball that's sent along it does so too.
pub fn Cycle.retraced(wall: Wall, proposed: [F64]) -> Cycle? {
  claim if result is some(cycle) { cycle.closes_on(wall) and cycle.points.size == proposed.size }
  claim if result is some(cycle) { cycle.is_measured_on(wall) and cycle.is_labeled_on(wall) }
  claim if result is some(cycle) { cycle.is_blurred_on(wall) }

  (first, degrees) = try steepest_bounce(wall, proposed)
  phases = List.filled_by(proposed.size, step => proposed[(first + step) % proposed.size])
  points = phases.map(phase => wall.curve.at(phase).point)
  shot = Shot.near(wall.position_at(phases[0]), degrees)
  worst_miss = worst_miss_of(shot.start(wall).path(wall, points.size), points)
  if not (worst_miss <= tolerance) { return none }
  blur = min(doubt_in_place(wall, phases) else widest_blur, widest_blur)
  Cycle { shot, points, phases, trace: trusted_trace(wall, phases), worst_miss, blur }
}

fn trusted_trace(wall: Wall, phases: [F64]) -> F64 {
  // A path that can slide along a family has a trace of exactly 2. Working that out would only add
  // rounding, which a path near the long axis magnifies without limit.
  if has_families(wall, phases.size) { return 2.0 }
  beyond_doubt(trace_round(wall, phases), doubt_in_trace(wall, phases) else F64.infinity())
}

// A ball that's given the cycle's shot meets each of its points, and then sets off as it first did.
// Like the other spec functions, this has its own numbers, so changing the code's breaks a proof.
pub spec fn Cycle.closes_on(self, wall: Wall) -> Bool { @closes_within(wall, 1e-6) }

// Its points are the wall's own at its phases, and its worst miss is just what the retraced ball's
// was.
pub spec fn Cycle.is_measured_on(self, wall: Wall) -> Bool {
  opaque
  @phases.size == @points.size
    and (every step, phase in @phases { identical(@points[step], wall.curve.at(phase).point) })
    and every limit: F64 { (@worst_miss <= limit) == @closes_within(wall, limit) }
}

// An ellipse's families have a trace of 2. Any other path's was worked out on this wall, and has
// been through the rule for doubt.
pub spec fn Cycle.is_labeled_on(self, wall: Wall) -> Bool {
  if @phases.size >= 3 and wall.is_ellipse() { return @trace == 2.0 }
  doubt = doubt_in_trace(wall, @phases) else F64.infinity()
  identical(@trace, beyond_doubt(trace_round(wall, @phases), doubt))
}

// Its blur is the doubt in its place on this wall, up to a limit.
pub spec fn Cycle.is_blurred_on(self, wall: Wall) -> Bool {
  identical(@blur, min(doubt_in_place(wall, @phases) else 0.2, 0.2))
}

spec fn Cycle.closes_within(self, wall: Wall, limit: F64) -> Bool {
  keeps_within(@shot.start(wall).path(wall, @points.size), @points, limit)
}

spec fn keeps_within(lap: [Bounce], points: [Vector], limit: F64) -> Bool {
  opaque
  count = points.size
  count > 0
    and lap.size == count + 1
    and (every step in 0..count { gap(lap[step].point, points[step]) <= limit })
    and gap(lap[count].point, points[0]) <= limit
    and gap(lap[0].heading, lap[count].heading) <= limit
}

// The furthest that a bounce of a lap is from its point, or that its last heading is from its
// first.
fn worst_miss_of(lap: [Bounce], points: [Vector]) -> F64 {
  proved require points.size > 0 and lap.size == points.size + 1
  claim every limit: F64 { (result <= limit) == keeps_within(lap, points, limit) }

  last = lap[points.size]
  var worst = max(last.point.distance_to(points[0]), lap[0].heading.distance_to(last.heading))
  for step, point in points {
    invariant every limit: F64 {
      (worst <= limit)
        == (gap(last.point, points[0]) <= limit
          and gap(lap[0].heading, last.heading) <= limit
          and every earlier in 0..step { gap(lap[earlier].point, points[earlier]) <= limit })
    }

    worst = max(worst, lap[step].point.distance_to(point))
  }

  worst
}

// The index and the angle of the bounce that's nearest to square on, which makes the best shot.
// It's none if two bounces in a row are at the same place.
fn steepest_bounce(wall: Wall, phases: [F64]) -> (Int, F64)? {
  var angles = List<(Int, F64)>()
  for index, phase in phases {
    spot = wall.curve.at(phase)
    chord = wall.curve.at(phases[(index + 1) % phases.size]).point - spot.point
    if not (chord.length() > same_place) { return none }
    angles.push((index, spot.velocity.angle_to(chord).to_degrees()))
  }

  angles.min_by(((_, degrees)) => (degrees - 90.0).abs())
}

pub fn Cycle.stability(self) -> Stability { Stability.of_trace(@trace) }

pub fn Cycle.length(self) -> F64 {
  var length = 0.0
  for index, point in @points {
    length += point.distance_to(@points[(index + 1) % @points.size])
  }

  length
}

// How many times the path goes round the table, whichever way that's fewer.
pub fn Cycle.turns(self) -> Int {
  var swept = 0.0
  for index, phase in @phases {
    swept += (@phases[(index + 1) % @phases.size] - phase).floor_mod(tau)
  }

  turns = (swept / tau).round().to_int_clamped(0, @phases.size)
  min(turns, @phases.size - turns)
}

spec fn coincide(one: Vector, other: Vector, reach: F64) -> Bool {
  (one.x - other.x).abs() <= reach and (one.y - other.y).abs() <= reach
}

// Two lists of points are one path, started from any bounce and run in either direction.
pub spec fn are_one_path(one: [Vector], other: [Vector], reach: F64) -> Bool {
  one.size == other.size and any start in 0..one.size {
    (every step in 0..one.size { coincide(one[step], other[(start + step) % one.size], reach) })
      or (every step in 0..one.size {
        coincide(one[step], other[(start + one.size - step) % one.size], reach)
      })
  }
}

pub fn is_same_path(one: [Vector], other: [Vector]) -> Bool {
  claim result == are_one_path(one, other, 1e-4)

  matches(one, other, same_place)
}

// Whether the path is just a shorter one, run several times.
pub fn is_repeat(points: [Vector]) -> Bool {
  claim result == any start in 1..points.size {
    every step in 0..points.size {
      coincide(points[step], points[(start + step) % points.size], 1e-4)
    }
  }

  for start in 1..points.size {
    if matches_forward(points, points, start, same_place) { return true }
  }

  false
}

pub fn matches(one: [Vector], other: [Vector], reach: F64) -> Bool {
  claim result == are_one_path(one, other, reach)

  if one.size != other.size { return false }
  for start in 0..one.size {
    if matches_forward(one, other, start, reach) or matches_backward(one, other, start, reach) {
      return true
    }
  }

  false
}

fn matches_forward(one: [Vector], other: [Vector], start: Size, reach: F64) -> Bool {
  for step, point in one {
    if not is_within(point, other[(start + step) % one.size], reach) { return false }
  }

  true
}

fn matches_backward(one: [Vector], other: [Vector], start: Size, reach: F64) -> Bool {
  for step, point in one {
    if not is_within(point, other[(start + one.size - step) % one.size], reach) { return false }
  }

  true
}

fn is_within(one: Vector, other: Vector, reach: F64) -> Bool {
  claim result == coincide(one, other, reach)

  (one.x - other.x).abs() <= reach and (one.y - other.y).abs() <= reach
}

// The harm to avoid: a copy of a path that only starts from another bounce is taken for a new one.
pub proof fn a_restarted_path_is_the_same(path: [Vector], restarted: [Vector], start: Size) {
  require restarted.size == path.size and start < path.size
  require every step in 0..path.size { restarted[(start + step) % path.size] == path[step] }
  require every point in path { point.x.abs() <= 10.0 and point.y.abs() <= 10.0 }
  claim is_same_path(path, restarted)
}

// The opposite harm: a path is hidden as a copy of a listed one, though it keeps a pixel or more
// away from one of that one's bounces.
pub proof fn a_path_that_misses_a_bounce_is_new(listed: [Vector], path: [Vector], step: Size) {
  require step < listed.size
  require every point in path {
    (listed[step].x - point.x).abs() >= 0.005 or (listed[step].y - point.y).abs() >= 0.005
  }

  claim not is_same_path(listed, path)
}
