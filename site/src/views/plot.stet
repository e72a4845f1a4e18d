// Where the chart's points go in its picture, which is the same size as the table's.
import ../rules/frame { Frame }
import ../rules/vector { Vector }
import ./picture

pub const left = 66.0
pub const top = 14.0
pub const width = 690.0
pub const height = 450.0

// Gives none for a point that's out of the frame.
pub fn place(frame: Frame, point: Vector) -> Vector? { frame.shares_of(point).map(place_of_shares) }

pub fn place_of_shares(shares: Vector) -> Vector {
  Vector { x: left + shares.x * width, y: top + (1.0 - shares.y) * height }
}

// The point of the chart that's under the pointer, or else the nearest one on the frame's edge.
pub fn point_under(frame: Frame, event: PointerEvent) -> Vector {
  at = picture.pointer_in(event)
  x = ((at.x - left) / width).clamp(0.0, 1.0)
  y = (1.0 - (at.y - top) / height).clamp(0.0, 1.0)
  frame.point_at(Vector { x, y })
}
