// The table's picture has its own units, with y pointing down. This converts to and from them.
import ../rules/vector { Vector }
import ../rules/wall { Wall }

pub const width = 780.0
pub const height = 520.0
const scale = 200.0

pub fn place(point: Vector) -> Vector {
  Vector { x: width / 2.0 + point.x * scale, y: height / 2.0 - point.y * scale }
}

// Where the pointer is, in the picture's units. The event has to be the whole picture's.
pub fn pointer_in(event: PointerEvent) -> Vector {
  Vector { x: event.x / event.width * width, y: event.y / event.height * height }
}

// The point of the table that's under the pointer.
pub fn point_under(event: PointerEvent) -> Vector {
  at = pointer_in(event)
  Vector { x: at.x - width / 2.0, y: height / 2.0 - at.y } / scale
}

// How near to a handle a press has to be, in the table's units. A finger gets more room.
pub fn reach_of(event: PointerEvent) -> F64 {
  pixels = if event.touch { 24.0 } else { 18.0 }
  pixels / event.width * width / scale
}

// The text for a polygon's or a polyline's `points`.
pub fn trace_through(points: [Vector]) -> Text {
  points.map(place).map(at => "{at.x.to_fixed(1)},{at.y.to_fixed(1)}").join(" ")
}

pub fn outline(wall: Wall, corners: Size) -> Text {
  trace_through(wall.curve.sample(corners).map(spot => spot.point))
}
