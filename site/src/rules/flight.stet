// A ball in motion, which bounces for as long as it's advanced.
import ./bounce { Bounce, Point, Shot }
import ./vector { Direction, Vector }
import ./wall { Wall }

// Older bounces are forgotten, so that a flight can go on for ever.
pub const longest_trail = 2000

pub type Flight {
  wall: Wall,
  // The latest bounces, oldest first. The start counts as one here, though not in `count`.
  pub readonly trail: List<Bounce>,
  pub readonly count: Int = 0,
  ahead: Bounce,
  // How far the ball has gone since its latest bounce.
  distance: F64 = 0.0,
}
  // Every bounce is on this very wall, and follows from the one before it.
  claim @trail.size >= 1 and every bounce in @trail { bounce.is_on(@wall) }
  claim every index in 1..@trail.size { identical(@trail[index], @trail[index - 1].next(@wall)) }
  claim @ahead.is_on(@wall) and identical(@ahead, @trail[@trail.size - 1].next(@wall))
  // The ball is never behind its latest bounce, or past the next.
  claim 0.0 <= @distance < @trail[@trail.size - 1].point.distance_to(@ahead.point)

pub fn Flight.new(wall: Wall, shot: Shot) -> Flight {
  claim identical(result.wall, wall) and identical(result.latest(), shot.start(wall))

  start = shot.start(wall)
  Flight { wall, trail: [start], ahead: start.next(wall) }
}

pub fn Flight.latest(self) -> Bounce { @trail[@trail.size - 1] }

pub fn Flight.ball(self) -> Vector {
  // It's no further out, in any direction, than one of the two points of the wall that it's
  // between. So it's inside any convex shape that holds the wall, and the table is one.
  claim every outward: Direction {
    outward.dot(result) <= max(outward.dot(@latest().point), outward.dot(@ahead.point)) + 1e-12
  }

  between(@latest().point, @ahead.point, @distance / @crossing())
}

fn between(from: Point, to: Point, share: F64) -> Vector {
  proved require 0.0 <= share <= 1.0
  claim every outward: Direction {
    outward.dot(result) <= max(outward.dot(from), outward.dot(to)) + 1e-12
  }

  from + (to - from) * share
}

// How far it is from the latest bounce to the next.
fn Flight.crossing(self) -> F64 { @latest().point.distance_to(@ahead.point) }

pub fn Flight.distance_to_wall(self) -> F64 { @crossing() - @distance }

// The latest bounce, or the next if the ball is all but there. Two balls that are side by side are
// then at the same bounce, though one of them is a hair behind.
pub fn Flight.bounce_at_hand(self) -> Bounce {
  if @distance_to_wall() < min(@distance, 0.05) { @ahead } else { @latest() }
}

pub fn Flight.advance(edit self, distance: F64) {
  require distance >= 0.0
  claim identical(@wall, old @wall)

  var left = @distance + distance
  while left >= @crossing() {
    invariant left >= 0.0

    // It's finite, so what's left is still a number.
    prove @crossing() <= 6.0
    left -= @crossing()
    @step()
  }

  @distance = left
}

// Goes straight to the next bounce.
pub fn Flight.step(edit self) {
  claim identical(@wall, old @wall) and identical(@latest(), old @ahead)

  if @trail.size > longest_trail { _ = @trail.remove(0) }
  @trail.push(@ahead)
  @ahead = @ahead.next(@wall)
  @count += 1
  @distance = 0.0
}

// The last stretch of the path, from the ball backward.
pub fn Flight.tail(self, length: F64) -> List<Vector> {
  var points: List<Vector> = [@ball()], left = length
  for index in reverse 0..@trail.size {
    (from, to) = (points[points.size - 1], @trail[index].point)
    gap = from.distance_to(to)
    if gap > left {
      points.push(from + (to - from) * (left / gap))
      break
    }

    points.push(to)
    left -= gap
  }

  points
}

// The acute angles to the wall, in degrees, of the lines that come to the latest bounce and go from
// it. They're measured from the lines themselves, so that a lecture can show that they agree.
pub fn Flight.latest_angles(self) -> (F64, F64)? {
  if @count == 0 { return none }
  here = @latest()
  arriving = here.point - @trail[@trail.size - 2].point
  leaving = @ahead.point - here.point
  (acute(arriving.angle_to(here.tangent)), acute(here.tangent.angle_to(leaving)))
}

fn acute(radians: F64) -> F64 { min(radians.to_degrees(), 180.0 - radians.to_degrees()) }
