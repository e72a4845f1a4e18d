// A ball in motion, which bounces for as long as it's advanced.
import ./bounce { Bounce, Shot }
import ./vector { Vector }
import ./wall { Wall }

// Older bounces are forgotten, so that a flight can go on for ever.
pub const longest_trail = 2000

pub type Flight {
  wall: Wall,
  // The latest bounces, oldest first. The start counts as one here, though not in `count`.
  pub readonly trail: List<Bounce>,
  pub readonly count: Int = 0,
  ahead: Bounce,
  // How far the ball has gone since its latest bounce.
  distance: F64 = 0.0,
}

pub fn Flight.new(wall: Wall, shot: Shot) -> Flight {
  start = shot.start(wall)
  Flight { wall, trail: [start], ahead: start.next(wall) }
}

pub fn Flight.latest(self) -> Bounce { @trail[@trail.size - 1] }

pub fn Flight.ball(self) -> Vector { @latest().point + @latest().heading * @distance }

pub fn Flight.distance_to_wall(self) -> F64 {
  @latest().point.distance_to(@ahead.point) - @distance
}

// The latest bounce, or the next if the ball is all but there. Two balls that are side by side are
// then at the same bounce, though one of them is a hair behind.
pub fn Flight.bounce_at_hand(self) -> Bounce {
  if @distance_to_wall() < min(@distance, 0.05) { @ahead } else { @latest() }
}

pub fn Flight.advance(edit self, distance: F64) {
  var left = distance
  while left >= @distance_to_wall() {
    left -= @distance_to_wall()
    @step()
  }

  @distance += left
}

// Goes straight to the next bounce.
pub fn Flight.step(edit self) {
  if @trail.size > longest_trail { _ = @trail.remove(0) }
  @trail.push(@ahead)
  @ahead = @ahead.next(@wall)
  @count += 1
  @distance = 0.0
}

// The last stretch of the path, from the ball backward.
pub fn Flight.tail(self, length: F64) -> List<Vector> {
  var points: List<Vector> = [@ball()], left = length
  for index in reverse 0..@trail.size {
    (from, to) = (points[points.size - 1], @trail[index].point)
    gap = from.distance_to(to)
    if gap > left {
      points.push(from + (to - from) * (left / gap))
      break
    }

    points.push(to)
    left -= gap
  }

  points
}

// The acute angles to the wall, in degrees, of the lines that come to the latest bounce and go from
// it. They're measured from the lines themselves, so that a lecture can show that they agree.
pub fn Flight.latest_angles(self) -> (F64, F64)? {
  if @count == 0 { return none }
  here = @latest()
  arriving = here.point - @trail[@trail.size - 2].point
  leaving = @ahead.point - here.point
  (acute(arriving.angle_to(here.tangent)), acute(here.tangent.angle_to(leaving)))
}

fn acute(radians: F64) -> F64 { min(radians.to_degrees(), 180.0 - radians.to_degrees()) }
