// A polygon whose corners are on the wall, and are given by their phases.
import ./matrix { Matrix }
import ./wall { Wall }

// The first and second derivatives of a polygon's length, by the phases of its corners.
pub data Slopes { first: List<F64>, second: Matrix }

pub fn Slopes.is_level(self) -> Bool { @first.all(slope => slope.abs() < 1e-13) }

// It's none if two corners have run together.
pub fn slopes_of_length(wall: Wall, phases: [F64]) -> Slopes? {
  spots = phases.map(phase => wall.curve.at(phase))
  var first = List.filled(spots.size, 0.0), second = Matrix(spots.size)
  for here, from in spots {
    there = (here + 1) % spots.size
    to = spots[there]
    length = from.point.distance_to(to.point)
    if not (length > 1e-3) { return none }
    side = (to.point - from.point) / length
    (from_across, to_across) = (side.cross(from.velocity), side.cross(to.velocity))
    first[here] -= side.dot(from.velocity)
    first[there] += side.dot(to.velocity)
    second.add(here, here, from_across * from_across / length - side.dot(from.acceleration))
    second.add(there, there, to_across * to_across / length + side.dot(to.acceleration))
    second.add(here, there, -from_across * to_across / length)
    second.add(there, here, -from_across * to_across / length)
  }

  Slopes { first, second }
}
