// Ways to change a wall. Each goes as far as it can while the wall is still fit to play on.
import ./curve {
  Curve, Handle, Handles, between, distance_between, handle_count, handles_along, phase_of_handle,
}
import ./vector { Vector }
import ./wall { Wall, is_playable }

pub type Percent = Int where 0 <= it <= 100

// How a handle got to where it was pulled, or that it couldn't.
pub type Outcome = bent | stretched | stopped

pub data Pulled { wall: Wall, outcome: Outcome }

// A move of the wall counts as straight if it strays by under a tenth of a pixel, or if its handle
// goes less than a pixel.
const most_straying = 0.0005
const shortest_leg = 0.005

// Moves one handle and leaves the others alone, until the wall would dent. From there on the whole
// table stretches after the handle, since stretching never makes a dent.
pub fn pull(wall: Wall, handle: Handle, target: Vector) -> Pulled {
  var handles = wall.handles
  handles[handle] = target
  if Wall.through(handles) is some(bent) { return Pulled { wall: bent, outcome: :bent } }
  stretch(as_far_as_possible(wall, handles), handle, target)
}

// Moves a handle by a linear map that holds the opposite one still. An ellipse stays an ellipse.
pub fn stretch(wall: Wall, handle: Handle, target: Vector) -> Pulled {
  (held, anchor) = (wall.handles[handle], wall.handles[(handle + handle_count / 2) % handle_count])
  along = wall.curve.at(phase_of_handle(handle)).velocity
  var handles = wall.handles
  for edit point in handles {
    point += (target - held) * (along.cross(point - anchor) / along.cross(held - anchor))
  }

  if Wall.through(handles) is some(stretched) {
    return Pulled { wall: stretched, outcome: :stretched }
  }

  Pulled { wall: as_far_as_possible(wall, handles), outcome: :stopped }
}

// The walls that a slow move of a handle passes through, from the first to the last, with a
// straight move between each and the next. `wall_at` gives the wall for each place of the handle. A
// pull isn't straight, since it turns into a stretch.
pub fn walls_along(
  from: Wall,
  to: Wall,
  handle: Handle,
  wall_at: fn(Vector) -> Wall,
) -> List<Wall> {
  var walls: List<Wall> = [from]
  var reached = from.handles[handle], ahead: List<(Vector, Wall)> = [(to.handles[handle], to)]
  while ahead.pop() is some((place, wall)) {
    if reached.distance_to(place) > shortest_leg {
      middle = (reached + place) / 2.0
      halfway = wall_at(middle)
      straight = between(walls[walls.size - 1].handles, wall.handles, 0.5)
      if distance_between(halfway.handles, straight) > most_straying {
        ahead.extend([(place, wall), (middle, halfway)])
        continue
      }
    }

    reached = place
    walls.push(wall)
  }

  walls
}

// The wall with only a share of its bends. With none of them, it's an ellipse.
pub fn eased(wall: Wall, percent: Percent) -> Wall {
  if percent == 100 { return wall }
  ellipse = wall.curve.ellipse()
  handles =
    between(handles_along(phase => ellipse.at(phase).point), wall.handles, F64(percent) / 100.0)

  // A wall can be too sharp part of the way, though it isn't at either end. Mixing in a trace of a
  // circle blunts it.
  Wall.through(handles) else as_far_as_possible(circle_in_step_with(ellipse), handles)
}

// The plain circle, turned so that each handle faces the way that the ellipse's does.
fn circle_in_step_with(ellipse: Curve) -> Wall {
  spot = ellipse.at(0.0)
  first = (-spot.acceleration - spot.velocity.left()).direction()
    else panic("a wall's ellipse runs counterclockwise")

  Wall.through(handles_along(phase => first.turned(phase))) else panic("a circle is playable")
}

// Halves its way to the last good wall on the way to handles that don't make one. Making a wall
// takes longer than testing its samples, so only the last is made.
fn as_far_as_possible(wall: Wall, goal: Handles) -> Wall {
  var reached = 0.0, step = 0.5
  for _ in 0..12 {
    if is_playable(Curve.through(between(wall.handles, goal, reached + step))) { reached += step }
    step /= 2.0
  }

  if reached == 0.0 { return wall }
  Wall.through(between(wall.handles, goal, reached)) else wall
}
