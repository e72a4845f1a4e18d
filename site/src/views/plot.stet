// Where the chart's points go in its picture, which is the same size as the table's.
import ../rules/vector { Vector }

pub const left = 66.0
pub const top = 14.0
pub const width = 690.0
pub const height = 450.0

pub fn place(point: Vector) -> Vector {
  Vector { x: left + point.x * width, y: top + (1.0 - point.y) * height }
}
