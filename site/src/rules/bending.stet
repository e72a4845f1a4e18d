// What the Bend slider does: it eases a wall toward its own ellipse.
import ./curve { Curve, between, handles_along }
import ./wall { Wall, as_far_as_possible }

pub type Percent = Int where 0 <= it <= 100

// The wall with only a share of its bends. With none of them, it's an ellipse.
pub fn eased(wall: Wall, percent: Percent) -> Wall {
  if percent == 100 { return wall }
  ellipse = wall.curve.ellipse()
  handles =
    between(handles_along(phase => ellipse.at(phase).point), wall.handles, F64(percent) / 100.0)

  // A wall can be too sharp part of the way, though it isn't at either end. Mixing in a trace of a
  // circle blunts it.
  Wall.through(handles) else as_far_as_possible(circle_in_step_with(ellipse), handles)
}

// The plain circle, turned so that each handle faces the way that the ellipse's does.
fn circle_in_step_with(ellipse: Curve) -> Wall {
  spot = ellipse.at(0.0)
  first = (-spot.acceleration - spot.velocity.left()).direction()
    else panic("a wall's ellipse runs counterclockwise")

  Wall.through(handles_along(phase => first.turned(phase))) else panic("a circle is playable")
}
