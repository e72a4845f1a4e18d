// The chart's background: many test shots, each followed for a long time. Mathematicians call this
// a phase portrait.
import math { pi }
import ./bounce { Bounce, Shot }
import ./frame { Frame }
import ./scatter { scattered }
import ./stability { Sensitivity }
import ./vector { Vector }
import ./wall { Wall }

pub const test_shots = 100
const enough_of_chaos = 400

// The bounces of one test shot that are in the frame, as points of the chart.
pub data Orbit { points: List<Vector>, is_chaotic: Bool }

// The chart is a unit square, with the position across it and the angle up it.
pub fn chart_point(wall: Wall, bounce: Bounce) -> Vector {
  Vector { x: wall.position_at(bounce.phase), y: bounce.angle() / pi }
}

pub fn point_of_shot(shot: Shot) -> Vector { Vector { x: shot.position, y: shot.degrees / 180.0 } }

pub fn shot_at(point: Vector) -> Shot { Shot.near(point.x, point.y * 180.0) }

// The test shots are spread evenly over the frame.
pub fn survey(wall: Wall, frame: Frame, bounces: Size) -> List<Orbit> {
  List.filled_by(
    test_shots,
    index => follow(wall, frame, shot_at(frame.point_at(scattered(index))), bounces),
  )
}

fn follow(wall: Wall, frame: Frame, shot: Shot, bounces: Size) -> Orbit {
  var bounce = shot.start(wall), sensitivity = Sensitivity(), points = List<Vector>()
  for _ in 0..bounces {
    point = chart_point(wall, bounce)
    if frame.shares_of(point) is not none { points.push(point) }
    next = bounce.next(wall)
    sensitivity.follow(bounce, next)
    bounce = next

    // Chaotic shots all sprinkle the same regions, so more of their dots would show nothing new.
    if points.size >= enough_of_chaos and sensitivity.is_chaotic() { break }
  }

  Orbit { points, is_chaotic: sensitivity.is_chaotic() }
}
