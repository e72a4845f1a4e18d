// The shot's two handles on the table: the ball on the wall, and the tip of its arrow.
import ./bounce { Shot }
import ./vector { Vector }
import ./wall { Wall }

const arrow_length = 0.55

pub fn arrow_tip(wall: Wall, shot: Shot) -> Vector {
  start = shot.start(wall)
  start.point + start.heading * arrow_length
}

pub fn slid_toward(wall: Wall, shot: Shot, target: Vector) -> Shot {
  Shot.near(wall.position_near(target), shot.degrees)
}

// A target that's behind the wall gives the nearer of the two grazing shots.
pub fn aimed_at(wall: Wall, shot: Shot, target: Vector) -> Shot {
  start = shot.start(wall)
  line = target - start.point
  across = start.tangent.cross(line)
  angle = (if across > 0.0 { across } else { 0.0 }).atan2(start.tangent.dot(line))
  Shot.near(shot.position, angle.to_degrees())
}
