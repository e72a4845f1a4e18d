// How the ball gets from one bounce to the next.
import math { tau }
import ./curve { Spot }
import ./vector { Direction, Vector, is_mirrored, reflect }
import ./wall { Wall }

// A shot is given in the chart's own terms: a position on the wall, and an angle to the wall.
pub type Position = F64 where 0.0 <= it <= 1.0
pub type Degrees = F64 where 1.0 <= it <= 179.0
pub data Shot { position: Position, degrees: Degrees }

// The nearest shot to these numbers. The position wraps round, and the angle stops short of
// grazing the wall.
pub fn Shot.near(position: F64, degrees: F64) -> Shot {
  wrapped = if position == 1.0 { position } else { position.floor_mod(1.0) }
  Shot { position: wrapped, degrees: degrees.clamp(1.0, 179.0) }
}

// The same shot, a little nearer to square on. That way there's always room for the nudge.
pub fn Shot.nudged(self, degrees: F64) -> Shot {
  Shot.near(@position, if @degrees <= 90.0 { @degrees + degrees } else { @degrees - degrees })
}

// Every wall is well inside this square. Saying so lets proofs put a limit on rounding.
pub type Point = Vector where it.x.abs() <= 2.0 and it.y.abs() <= 2.0

// The ball as it leaves the wall. The tangent points counterclockwise, so the table is on its left.
pub type Bounce {
  pub readonly phase: F64,
  pub readonly point: Point,
  pub readonly tangent: Direction,
  pub readonly heading: Direction,
  pub readonly curvature: F64,
}

// Its point, its tangent and its curvature are all the wall's own, at its phase.
pub spec fn Bounce.is_on(self, wall: Wall) -> Bool {
  spot = wall.curve.at(@phase)
  identical(@point, spot.point)
    and spot.velocity.direction() == some(@tangent)
    and identical(@curvature, spot.curvature())
}

// The angle from the tangent to the heading, in radians.
pub fn Bounce.angle(self) -> F64 { @tangent.angle_to(@heading) }

pub fn Bounce.degrees(self) -> F64 { @angle().to_degrees() }

pub fn Bounce.leaving(wall: Wall, phase: F64, angle: F64) -> Bounce {
  claim result.is_on(wall) and identical(result.phase, phase)

  spot = wall.curve.at(phase)
  tangent = tangent_at(spot)
  heading = tangent.turned(angle).direction() else panic("turning keeps a vector's length")
  Bounce { phase, point: spot.point, tangent, heading, curvature: spot.curvature() }
}

// The ball as it leaves this phase of the wall, the way that `line` points.
pub fn Bounce.heading_along(wall: Wall, phase: F64, line: Vector) -> Bounce {
  Bounce.leaving(wall, phase, wall.curve.at(phase).velocity.angle_to(line))
}

pub fn Shot.start(self, wall: Wall) -> Bounce {
  Bounce.leaving(wall, wall.phase_at(@position), @degrees.to_radians())
}

pub fn Bounce.next(self, wall: Wall) -> Bounce {
  // The ball leaves the wall at the angle at which it arrived.
  claim is_mirrored(@heading, result.heading, result.tangent)

  // That happens at a point of the wall, and the angles are measured from the wall's tangent there.
  claim result.is_on(wall)

  // The ball got there along its heading, and goes back into the table.
  claim @heading.cross(result.point - @point).abs() < 1e-9
  claim @heading.dot(result.point - @point) > 1e-9
  claim result.tangent.cross(result.heading) > 0.0
  claim @point.distance_to(result.point) > 0.0 by {
    a_point_ahead_is_apart(@point, @heading, result.point)
  }

  phase = @landing_phase(wall).floor_mod(tau)
  spot = wall.curve.at(phase)
  tangent = tangent_at(spot)
  heading = reflect(@heading, tangent)

  // The search for the landing isn't proved, so its answer is checked.
  chord = spot.point - @point
  is_straight_ahead = @heading.cross(chord).abs() < 1e-9 and @heading.dot(chord) > 1e-9
  if not (is_straight_ahead and tangent.cross(heading) > 0.0) {
    panic("the ball would leave the table")
  }

  Bounce { phase, point: spot.point, tangent, heading, curvature: spot.curvature() }
}

proof fn a_point_ahead_is_apart(from: Point, heading: Direction, to: Point) {
  require heading.dot(to - from) > 1e-9
  claim from.distance_to(to) > 0.0
}

// This bounce, and the `count` that follow it.
pub fn Bounce.path(self, wall: Wall, count: Size) -> List<Bounce> {
  claim result.size == count + 1 and identical(result[0], self)
  claim every index in 0..count { identical(result[index + 1], result[index].next(wall)) }

  var path: List<Bounce> = [self]
  for index in 0..count { path.push(path[index].next(wall)) }
  path
}

fn tangent_at(spot: Spot) -> Direction {
  spot.velocity.direction() else panic("a wall has no corners")
}

// Newton's method seldom needs half as many steps. But on a long, flat wall it can go back and
// forth between two wrong places for ever, so after these there's only halving.
const most_newton_steps = 16

// Follow a convex wall once round from the ball, and it's first on the right of the ball's line and
// then on the left. So there's just one crossing. Newton's method finds it quickly, and halving
// takes over whenever that would leave the stretch where the crossing is known to be.
fn Bounce.landing_phase(self, wall: Wall) -> F64 {
  var low = @phase, high = @phase + tau

  // On a circle, this first guess is exact.
  var phase = @phase + 2.0 * @angle()
  for step in 0..100 {
    spot = wall.curve.at(phase)
    offset = @heading.cross(spot.point - @point)
    slope = @heading.cross(spot.velocity)
    better = phase - offset / slope
    if slope > 0.0 and (better - phase).abs() < 1e-9 { return better }
    if offset < 0.0 { low = phase } else { high = phase }
    is_trusted = step < most_newton_steps and low < better < high
    phase = if is_trusted { better } else { (low + high) / 2.0 }
  }

  panic("halving always closes in on the crossing")
}
