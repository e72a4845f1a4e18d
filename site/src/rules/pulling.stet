// What moving one handle does to a wall. It goes as far as it can while the wall is fit to play on.
import ./curve { Handle, handle_count, phase_of_handle }
import ./vector { Vector }
import ./wall { Wall, as_far_as_possible }

pub type Motion = pull | stretch

// A handle that's being moved. Wherever it goes, the new wall is worked out afresh from this one.
pub data Grasp { wall: Wall, handle: Handle, motion: Motion }

// How a handle got to where it was pulled, or that it couldn't.
pub type Outcome = bent | stretched | stopped

pub data Pulled { wall: Wall, outcome: Outcome }

pub fn Grasp.moved_to(self, target: Vector) -> Pulled {
  match @motion {
    :pull => pull(@wall, @handle, target)
    :stretch => stretch(@wall, @handle, target)
  }
}

// Moves one handle and leaves the others alone, until the wall would dent. From there on the whole
// table stretches after the handle, since stretching never makes a dent.
pub fn pull(wall: Wall, handle: Handle, target: Vector) -> Pulled {
  var handles = wall.handles
  handles[handle] = target
  if Wall.through(handles) is some(bent) { return Pulled { wall: bent, outcome: :bent } }
  stretch(as_far_as_possible(wall, handles), handle, target)
}

// Moves a handle by a linear map that holds the opposite one still. An ellipse stays an ellipse.
pub fn stretch(wall: Wall, handle: Handle, target: Vector) -> Pulled {
  (held, anchor) = (wall.handles[handle], wall.handles[(handle + handle_count / 2) % handle_count])
  along = wall.curve.at(phase_of_handle(handle)).velocity
  var handles = wall.handles
  for edit point in handles {
    point += (target - held) * (along.cross(point - anchor) / along.cross(held - anchor))
  }

  if Wall.through(handles) is some(stretched) {
    return Pulled { wall: stretched, outcome: :stretched }
  }

  Pulled { wall: as_far_as_possible(wall, handles), outcome: :stopped }
}
