// Follows a closed path as the wall moves, to where a very slow move would take it.
//
// The danger is that the path is confused with a neighbor. Two paths can only meet where one of
// their stiffnesses is 0 (see footing.stet). So the wall is moved in parts, each so short that the
// path hardly moves, and each stiffness keeps its sign and roughly its size. The parts shrink as
// the path nears another.
//
// A part's length is how far the furthest handle goes, and a corner's move is in its phase. A pixel
// is about 0.005 of either.
import math { pi, tau }
import ./curve { Curve, Handles, between, distance_between }
import ./cycle { is_repeat }
import ./footing { Footing }
import ./pulling { Grasp }
import ./vector { Vector }
import ./wall { Wall }

// The path's phases on the last of these walls, if it starts on the first and the wall moves
// straight from each to the next. It's none if the path ceases to exist, or can't be followed with
// confidence.
pub fn followed(start: [F64], walls: [Wall]) -> List<F64>? {
  var phases: List<F64> = start
  for index in 1..walls.size {
    phases = try followed_straight(phases, walls[index - 1].handles, walls[index].handles)

    // What later splits off from a shorter path, repeated, has nothing to do with this one.
    if is_repeat(phases.map(phase => walls[index].curve.at(phase).point)) { return none }
  }

  phases
}

// The wall never moves more than a pixel at once.
const longest_part = 0.005

// If a part this short can't tell two paths apart, then they've met.
const short_part = 1e-8

// Near an ellipse, even a short part can move a path a long way, so they go on shrinking. Below
// this, the wall's move would be little more than rounding.
const shortest_part = 1e-13

// A part shrinks faster after a failure than it grows after a success, so that few tries are wasted
// as two paths close in.
const part_growth = 2.0
const part_shrinkage = 4.0

// A path that takes more tries is given up, so that it can't hold up the page.
const most_parts = 2000

// A move of the wall in which each handle goes in a straight line.
data Leg { from: Handles, to: Handles, length: F64 }

fn Leg.curve_after(self, distance: F64) -> Curve {
  share = distance / @length
  Curve.through(if share >= 1.0 { @to } else { between(@from, @to, share) })
}

// There are four ways for a path to get further, and the surest is tried first.
fn followed_straight(start: [F64], from: Handles, to: Handles) -> List<F64>? {
  leg = Leg { from, to, length: distance_between(from, to) }
  if leg.length == 0.0 { return start.list() }
  var here = try Footing.on(Curve.through(from), start.map(phase => phase.floor_mod(tau)))
  var done = 0.0, part = longest_part
  for _ in 0..most_parts {
    if done >= leg.length { return here.phases }
    ahead = leg.curve_after(done + part)
    next =
      as_itself(here, ahead) else through_junction(here, ahead, part) else along_family(here, ahead)
    if next is some(there) {
      (here, done, part) = (there, done + part, min(part_growth * part, longest_part))
    } else if part > shortest_part {
      part = min(part, leg.length - done) / part_shrinkage
    } else {
      (here, done) = try by_leap(here, leg, done)
    }
  }

  none
}

// A path that's still itself moves no corner more than two pixels in one part.
const stride = 0.01

// Nor does a stiffness grow or shrink by more than this factor. One that does may be passing
// through 0, or belong to a neighbor.
const most_stiffening = 4.0

// 1. It's plainly the same path.
fn as_itself(here: Footing, ahead: Curve) -> Footing? {
  there = try here.settled(ahead, stride)
  for index, stiffness in there.stiffnesses {
    ratio = stiffness / here.stiffnesses[index]
    if not (1.0 / most_stiffening <= ratio <= most_stiffening) { return none }
  }

  there
}

// Paths that meet are within this of each other, so a jump between them is hardly a pixel.
const junction = 0.003

// 2. It has met other paths, and carries on as one that it merges or splits into.
fn through_junction(here: Footing, ahead: Curve, part: F64) -> Footing? {
  if part <= short_part { here.settled(ahead, junction) } else { none }
}

// No place on the wall is further from a corner than this, so it only stops a slide that would go
// round and round.
const half_a_lap = pi

// 3. It stands for a whole family, so it slides to any of the paths that the family breaks into.
fn along_family(here: Footing, ahead: Curve) -> Footing? {
  if here.is_in_family() { here.settled(ahead, half_a_lap) } else { none }
}

// How far past a junction to look. The longest is still only a 500th of a pixel.
const leaps = [1e-7, 1e-6, 1e-5]

// 4. Where several paths meet, Newton's method may only work again a little further on. This gives
// the path there, and how much of the leg is then done. If there's none, the path has ceased.
fn by_leap(here: Footing, leg: Leg, done: F64) -> (Footing, F64)? {
  for leap in leaps {
    if here.settled(leg.curve_after(done + leap), junction) is some(there) {
      return (there, done + leap)
    }
  }

  none
}

// A handle's move is cut into legs. One counts as straight if the wall strays from it by no more
// than a tenth of a pixel.
const most_straying = 0.0005

// A leg isn't cut once the handle goes no more than a pixel in it.
const shortest_leg = 0.005

// The walls that a slow move of a handle passes through, from the first to the last, with a
// straight move between each and the next. A pull isn't straight, since it turns into a stretch.
pub fn walls_along(from: Wall, to: Wall, grasp: Grasp) -> List<Wall> {
  var walls: List<Wall> = [from]
  var reached = from.handles[grasp.handle]
  var ahead: List<(Vector, Wall)> = [(to.handles[grasp.handle], to)]
  while ahead.pop() is some((place, wall)) {
    if reached.distance_to(place) > shortest_leg {
      middle = (reached + place) / 2.0
      halfway = grasp.moved_to(middle).wall
      straight = between(walls[walls.size - 1].handles, wall.handles, 0.5)
      if distance_between(halfway.handles, straight) > most_straying {
        ahead.extend([(place, wall), (middle, halfway)])
        continue
      }
    }

    reached = place
    walls.push(wall)
  }

  walls
}
