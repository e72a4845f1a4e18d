// A ball in motion, which bounces for as long as it's advanced.
import math { pi, tau }
import ./bounce { Bounce, Degrees, Point, Shot }
import ./vector { Direction, Vector }
import ./wall { Wall }

// Older bounces are forgotten, so that a flight can go on for ever.
pub const longest_trail = 2000

pub type Flight {
  pub readonly wall: Wall,
  // The latest bounces on this wall, oldest first. The start counts as one here, though not in
  // `count`. If the wall has moved, the start is where the ball's line then led back to.
  pub readonly trail: List<Bounce>,
  pub readonly count: Int = 0,
  ahead: Bounce,
  // How far the ball has gone since its latest bounce.
  distance: F64 = 0.0,
  // Whether the wall has moved since the shot, so that the ball is off the shot's path.
  pub readonly is_adrift: Bool = false,
  // The phases of the bounces before the trail, on earlier walls. They're only kept for the tail.
  wake: List<F64> = [],
}
  // Every bounce is on this very wall, and follows from the one before it.
  claim @trail.size >= 1 and every bounce in @trail { bounce.is_on(@wall) }
  claim every index in 1..@trail.size { identical(@trail[index], @trail[index - 1].next(@wall)) }
  claim @ahead.is_on(@wall) and identical(@ahead, @trail[@trail.size - 1].next(@wall))
  // The ball is never behind its latest bounce, or past the next.
  claim 0.0 <= @distance < @trail[@trail.size - 1].point.distance_to(@ahead.point)

pub fn Flight.new(wall: Wall, shot: Shot) -> Flight {
  claim identical(result.wall, wall) and identical(result.latest(), shot.start(wall))
  claim result.count == 0 and not result.is_adrift

  start = shot.start(wall)
  Flight { wall, trail: [start], ahead: start.next(wall) }
}

pub fn Flight.latest(self) -> Bounce { @trail[@trail.size - 1] }

pub fn Flight.ball(self) -> Vector {
  // It's no further out, in any direction, than one of the two points of the wall that it's
  // between. So it's inside any convex shape that holds the wall, and the table is one.
  claim every outward: Direction {
    outward.dot(result) <= max(outward.dot(@latest().point), outward.dot(@ahead.point)) + 1e-12
  }

  between(@latest().point, @ahead.point, @distance / @crossing())
}

fn between(from: Point, to: Point, share: F64) -> Vector {
  proved require 0.0 <= share <= 1.0
  claim every outward: Direction {
    outward.dot(result) <= max(outward.dot(from), outward.dot(to)) + 1e-12
  }

  from + (to - from) * share
}

// How far it is from the latest bounce to the next.
fn Flight.crossing(self) -> F64 { @latest().point.distance_to(@ahead.point) }

pub fn Flight.distance_to_wall(self) -> F64 { @crossing() - @distance }

// The latest bounce, or the next if the ball is all but there. Two balls that are side by side are
// then at the same bounce, though one of them is a hair behind.
pub fn Flight.bounce_at_hand(self) -> Bounce {
  if @distance_to_wall() < min(@distance, 0.05) { @ahead } else { @latest() }
}

pub fn Flight.advance(edit self, distance: F64) {
  require distance >= 0.0
  claim identical(@wall, old @wall) and @is_adrift == old @is_adrift
  claim @count >= old @count

  var left = @distance + distance
  while left >= @crossing() {
    invariant left >= 0.0

    // It's finite, so what's left is still a number.
    prove @crossing() <= 6.0
    left -= @crossing()
    @step()
  }

  @distance = left
}

// Goes straight to the next bounce.
pub fn Flight.step(edit self) {
  claim identical(@wall, old @wall) and identical(@latest(), old @ahead)
  claim @count == old @count + 1 and @is_adrift == old @is_adrift

  if @trail.size > longest_trail {
    _ = @trail.remove(0)
    @wake.clear()
  }

  @trail.push(@ahead)
  @ahead = @ahead.next(@wall)
  @count += 1
  @distance = 0.0
}

// Lets the ball run on, in a wall that has moved.
pub fn Flight.move_onto(edit self, wall: Wall) {
  claim identical(@wall, wall) and @is_adrift
  claim @count >= old @count

  (start, distance) = @kept_on_course(wall) else @carried_along(wall)
  passed = @wake + @trail[..@trail.size - 1].map(bounce => bounce.phase)
  self = Flight {
    wall,
    trail: [start],
    count: @count,
    ahead: start.next(wall),
    is_adrift: true,
    wake: passed[max(passed.size - longest_trail, 0)..],
  }

  @advance(distance)
}

// A start on the new wall, and a distance from it, that leave the ball's place and heading as they
// are. There's none if the wall has passed over the ball, or it would graze more than a shot may.
fn Flight.kept_on_course(self, wall: Wall) -> (Bounce, F64)? {
  claim if result is some((start, _)) { start.is_on(wall) }

  (ball, heading) = (@ball(), @latest().heading)

  // The ball's line cuts the wall into two arcs, and it came in between their middles.
  var right = @latest().phase + (@ahead.phase - @latest().phase).floor_mod(tau) / 2.0
  var left = right - pi
  for _ in 0..52 {
    middle = (left + right) / 2.0
    if heading.cross(wall.curve.at(middle).point - ball) > 0.0 {
      left = middle
    } else {
      right = middle
    }
  }

  // After a large move those middles may be on one side of the line, so the answer is checked.
  start = Bounce.heading_along(wall, right.floor_mod(tau), heading)
  distance = start.point.distance_to(ball)
  is_on_course = (start.point + heading * distance).distance_to(ball) < 1e-9
  if not is_on_course or Degrees.of(start.degrees()) is none { return none }
  if distance < start.point.distance_to(start.next(wall).point) { (start, distance) } else { none }
}

// The same, where both ends of the crossing go with the wall, and the ball keeps its share of the
// way between them. So it moves no further than one of those two points of the wall does.
fn Flight.carried_along(self, wall: Wall) -> (Bounce, F64) {
  claim result.0.is_on(wall)

  chord = wall.curve.at(@ahead.phase).point - wall.curve.at(@latest().phase).point
  (Bounce.heading_along(wall, @latest().phase, chord), chord.length() * @distance / @crossing())
}

// The last stretch of the path, from the ball backward. Its corners move with the wall.
pub fn Flight.tail(self, length: F64) -> List<Vector> {
  var points: List<Vector> = [@ball()], left = length
  for index in reverse 0..@wake.size + @trail.size {
    (from, to) = (points[points.size - 1], @corner(index))
    gap = from.distance_to(to)
    if gap > left {
      points.push(from + (to - from) * (left / gap))
      break
    }

    points.push(to)
    left -= gap
  }

  points
}

// The corners are counted from the oldest in the wake, and on through the trail.
fn Flight.corner(self, index: Size) -> Vector {
  if index < @wake.size {
    @wall.curve.at(@wake[index]).point
  } else {
    @trail[index - @wake.size].point
  }
}

// The acute angles to the wall, in degrees, of the lines that come to the latest bounce and go from
// it. They're measured from the lines themselves, so that a lecture can show that they agree.
// There are none until the ball has bounced on the wall as it now stands.
pub fn Flight.latest_angles(self) -> (F64, F64)? {
  if @trail.size == 1 { return none }
  here = @latest()
  arriving = here.point - @trail[@trail.size - 2].point
  leaving = @ahead.point - here.point
  (acute(arriving.angle_to(here.tangent)), acute(here.tangent.angle_to(leaving)))
}

fn acute(radians: F64) -> F64 { min(radians.to_degrees(), 180.0 - radians.to_degrees()) }
