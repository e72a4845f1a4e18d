// A polygon whose corners are on the wall, and are given by their phases.
import ./bounce { Bounce }
import ./curve { Curve }
import ./matrix { Matrix }
import ./stability { trace_of }
import ./wall { Wall }

// How far rounding can put a slope out.
const slope_rounding = 1e-15

// The doubt is worked out only to first order. That falls short by about half where two paths are
// about to merge, so it's multiplied by this.
const safety_factor = 4.0

// Derivatives of the trace are measured by sliding a corner this far each way.
const slide = 1e-6

// The first and second derivatives of a polygon's length, by the phases of its corners.
pub data Slopes { first: List<F64>, second: Matrix }

pub fn Slopes.is_level(self) -> Bool { @first.all(slope => slope.abs() < 1e-13) }

// It's none if two corners have run together.
pub fn slopes_of_length(curve: Curve, phases: [F64]) -> Slopes? {
  spots = phases.map(phase => curve.at(phase))
  var first = List.filled(spots.size, 0.0), second = Matrix(spots.size)
  for here, from in spots {
    there = (here + 1) % spots.size
    to = spots[there]
    length = from.point.distance_to(to.point)
    if not (length > 1e-3) { return none }
    side = (to.point - from.point) / length
    (from_across, to_across) = (side.cross(from.velocity), side.cross(to.velocity))
    first[here] -= side.dot(from.velocity)
    first[there] += side.dot(to.velocity)
    second.add(here, here, from_across * from_across / length - side.dot(from.acceleration))
    second.add(there, there, to_across * to_across / length + side.dot(to.acceleration))
    second.add(here, there, -from_across * to_across / length)
    second.add(there, here, -from_across * to_across / length)
  }

  Slopes { first, second }
}

// The trace of the closed path that has these corners. A real shot along it would drift, and in a
// sensitive path that changes the trace by far more than the corners' own errors do.
pub fn trace_round(wall: Wall, phases: [F64]) -> F64 {
  spots = phases.map(phase => wall.curve.at(phase))
  var lap = List.filled_by(spots.size, index => {
    side = spots[(index + 1) % spots.size].point - spots[index].point
    Bounce.leaving(wall, phases[index], spots[index].velocity.angle_to(side))
  })

  lap.push(lap[0])
  trace_of(lap)
}

// How far that may be from the trace of the exact path, where every slope is 0. It's none if the
// slopes don't fix the corners at all.
pub fn doubt_in_trace(wall: Wall, phases: [F64]) -> F64? {
  slopes = try slopes_of_length(wall.curve, phases)
  trace_by_phase = List.filled_by(phases.size, index => {
    var ahead: List<F64> = phases, behind: List<F64> = phases
    ahead[index] += slide
    behind[index] -= slide
    (trace_round(wall, ahead) - trace_round(wall, behind)) / (2.0 * slide)
  })

  slopes.doubt_in(trace_by_phase)
}

// The same for the corners: how far any of them may be from the exact path's.
pub fn doubt_in_place(wall: Wall, phases: [F64]) -> F64? {
  slopes = try slopes_of_length(wall.curve, phases)
  var worst = 0.0
  for corner, phase in phases {
    var place_by_phase = List.filled(phases.size, 0.0)
    place_by_phase[corner] = wall.curve.at(phase).velocity.length()
    worst = max(worst, try slopes.doubt_in(place_by_phase))
  }

  worst
}

// The doubt in a figure that has these derivatives by the phases. Each slope that's left, or that
// rounding may hide, counts by how much the figure depends on it.
fn Slopes.doubt_in(self, by_phase: [F64]) -> F64? {
  var doubt = 0.0
  for index, by_slope in try (copy @second).solve(by_phase) {
    doubt += by_slope.abs() * (@first[index].abs() + slope_rounding)
  }

  safety_factor * doubt
}
