// A wall is a curve that's fit to play on: convex, free of corners, and inside the picture.
import math { tau }
import ./convexity { is_shown_convex, turns_left_everywhere }
import ./curve { Curve, Handles, Spot, between, phase_of_handle }
import ./scene { code_of_wall, read_wall }
import ./vector { Vector, gap }

// How far a wall may reach from the middle of the picture. The plain circle's radius is 1.
pub const reach = Vector { x: 1.84, y: 1.19 }

const sample_count = 256
const tightest_radius = 0.04

// `Spot.turning` is a Fourier series of degree 8 at most. By Bernstein's inequality, it can sag
// between two of 256 samples by only half a percent of its greatest value. So if every sample has
// a whole percent, then there's room for `is_shown_convex` to succeed, and to do so quickly.
const least_share_of_turning = 0.01

pub type Wall {
  pub readonly handles: Handles,
  pub readonly curve: Curve,
  // The distance along the wall to each sample, and lastly back to the start.
  distances: List<F64>,
}
  claim identical(@curve, Curve.through(@handles))
  // No wall exists that hasn't passed the test.
  claim is_playable(@curve)
  claim turns_left_everywhere(@curve)

// A wall is saved as it is in a link, so one that's read back has to pass the test again.
pub Wall is StandIn {
  fn stand_in(self) -> Text { code_of_wall(self) }

  rejection = "must be a smooth, convex wall that fits the table"

  fn from_stand_in(take code: Text) -> Wall? { read_wall(code) }
}

// Gives none if the curve through the handles isn't fit to play on.
pub fn Wall.through(handles: Handles) -> Wall? {
  spec wanted = Curve.through(handles)
  claim (result is none) == not (is_playable(wanted) and is_shown_convex(wanted))
  claim if result is some(wall) { identical(wall.handles, handles) }

  curve = Curve.through(handles)
  if not (is_playable(curve) and is_shown_convex(curve)) { return none }
  Wall { handles, curve, distances: measure(curve) }
}

// Halves its way to the last good wall on the way to handles that don't make one. Making a wall
// takes longer than testing its samples, so only the last is made.
pub fn as_far_as_possible(wall: Wall, goal: Handles) -> Wall {
  var reached = 0.0, step = 0.5
  for _ in 0..12 {
    if is_playable(Curve.through(between(wall.handles, goal, reached + step))) { reached += step }
    step /= 2.0
  }

  if reached == 0.0 { return wall }
  Wall.through(between(wall.handles, goal, reached)) else wall
}

// The curve's ellipse has to be an oval too, so that any wall can be relaxed into its ellipse.
pub fn is_playable(curve: Curve) -> Bool {
  claim result == (make_an_oval(curve.sample(256)) and make_an_oval(curve.ellipse().sample(256)))

  is_oval(curve) and is_oval(curve.ellipse())
}

// What's asked of a wall's samples. It has its own numbers, so changing the code's breaks a proof.
spec fn make_an_oval(spots: [Spot]) -> Bool {
  opaque
  (every spot in spots { spot.point.x.abs() <= 1.84 and spot.point.y.abs() <= 1.19 })
    and (every spot in spots { spot.curvature() <= 25.0 })
    and turn_left_evenly(spots)
    and range_list(0, spots.size).count(index => bottoms_out(spots, index)) == 1
}

spec fn turn_left_evenly(spots: [Spot]) -> Bool {
  (any spot in spots { spot.turning() > 0.0 }) and every spot in spots {
    every other in spots { spot.turning() >= other.turning() * 0.01 }
  }
}

spec fn bottoms_out(spots: [Spot], index: Int) -> Bool {
  0 <= index < spots.size
    and spots[index].velocity.y < 0.0 <= spots[(index + 1) % spots.size].velocity.y
}

fn is_oval(curve: Curve) -> Bool {
  claim result == make_an_oval(curve.sample(256))

  spots = curve.sample(sample_count)
  spots.all(is_in_reach) and spots.all(is_blunt) and always_turns_left(spots) and laps(spots) == 1
}

fn is_in_reach(spot: Spot) -> Bool {
  spot.point.x.abs() <= reach.x and spot.point.y.abs() <= reach.y
}

fn is_blunt(spot: Spot) -> Bool { spot.curvature() <= 1.0 / tightest_radius }

fn always_turns_left(spots: [Spot]) -> Bool {
  claim result == turn_left_evenly(spots)

  most = spots.map(spot => spot.turning()).max() else return false
  most > 0.0 and spots.all(spot => spot.turning() >= most * least_share_of_turning)
}

// How often the curve goes from falling to rising. One with an inner loop does that twice, though
// it turns left all the way.
fn laps(spots: [Spot]) -> Int {
  claim result == range_list(0, spots.size).count(index => bottoms_out(spots, index))

  var count = 0
  for index, spot in spots {
    if spot.velocity.y < 0.0 and spots[(index + 1) % spots.size].velocity.y >= 0.0 { count += 1 }
  }

  count
}

// Adds up the curve's speed by Simpson's rule.
fn measure(curve: Curve) -> List<F64> {
  speeds = curve.sample(2 * sample_count).map(spot => spot.velocity.length())
  var distances: List<F64> = [0.0]
  for index in 0..sample_count {
    weighted =
      speeds[2 * index] + 4.0 * speeds[2 * index + 1] + speeds[(2 * index + 2) % speeds.size]
    distances.push(distances[index] + weighted / 6.0 * tau / F64(sample_count))
  }

  distances
}

// Whether the wall has no bends, so that the Bend slider would change nothing.
pub fn Wall.is_ellipse(self) -> Bool {
  claim result == every index, handle in @handles {
    gap(handle, @curve.ellipse().at(phase_of_handle(index)).point) <= 1e-9
  }

  ellipse = @curve.ellipse()
  for index, point in @handles {
    if not (point.distance_to(ellipse.at(phase_of_handle(index)).point) <= 1e-9) { return false }
  }

  true
}

pub fn Wall.length(self) -> F64 { @distances[sample_count] }

// A position is the share of the wall's length, from 0 to 1, that lies between the first handle
// and a point. It's counted counterclockwise.
pub fn Wall.position_at(self, phase: F64) -> F64 {
  steps = phase.floor_mod(tau) / tau * F64(sample_count)
  index = steps.floor().to_int_clamped(0, sample_count - 1)
  (from, to) = (@distances[index], @distances[index + 1])
  (from + (to - from) * (steps - F64(index))) / @length()
}

pub fn Wall.phase_at(self, position: F64) -> F64 {
  distance = position.floor_mod(1.0) * @length()
  index = min(@distances.partition_point(mark => mark <= distance), sample_count) - 1
  (from, to) = (@distances[index], @distances[index + 1])
  (F64(index) + (distance - from) / (to - from)) * tau / F64(sample_count)
}

pub fn Wall.spot_at(self, position: F64) -> Spot { @curve.at(@phase_at(position)) }

// The position that's nearest to a point, to a thousandth of the wall.
pub fn Wall.position_near(self, point: Vector) -> F64 {
  positions = List.filled_by(1000, step => F64(step) / 1000.0)
  positions.min_by(position => @spot_at(position).point.distance_to(point))
    else panic("there are positions to choose from")
}
