// Where the chart's points go in its picture, which is the same size as the table's.
import ../rules/vector { Vector }
import ./picture

pub const left = 66.0
pub const top = 14.0
pub const width = 690.0
pub const height = 450.0

pub fn place(point: Vector) -> Vector {
  Vector { x: left + point.x * width, y: top + (1.0 - point.y) * height }
}

// The point of the chart that's under the pointer, or else the nearest one on its edge.
pub fn point_under(event: PointerEvent) -> Vector {
  at = picture.pointer_in(event)
  Vector {
    x: ((at.x - left) / width).clamp(0.0, 1.0),
    y: (1.0 - (at.y - top) / height).clamp(0.0, 1.0),
  }
}
