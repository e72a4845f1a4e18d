// The part of the chart that's in view.
import json { Json }
import ./vector { Vector }

pub const closest_zoom = 16.0

// A square inside the chart's own unit square. Its corner is the bottom left one.
pub type Frame { pub readonly zoom: F64 = 1.0, corner: Vector = Vector {} }
  where 1.0 <= zoom <= closest_zoom
      and 0.0 <= corner.x <= 1.0 - 1.0 / zoom
      and 0.0 <= corner.y <= 1.0 - 1.0 / zoom, "must be a part of the chart, at a zoom of 1 to 16"

pub Frame is Json

pub fn Frame.whole() -> Frame { Frame {} }

// The frame that has this point as near to its middle as the chart's edges allow.
pub fn Frame.around(point: Vector, wanted_zoom: F64) -> Frame {
  zoom = wanted_zoom.clamp(1.0, closest_zoom)
  side = 1.0 / zoom
  x = (point.x - side / 2.0).clamp(0.0, 1.0 - side)
  y = (point.y - side / 2.0).clamp(0.0, 1.0 - side)
  Frame { zoom, corner: Vector { x, y } }
}

// The point of the chart that's these shares of the way across the frame and up it.
pub fn Frame.point_at(self, shares: Vector) -> Vector { @corner + shares / @zoom }

// The reverse of `point_at`. It's none for a point that's out of view.
pub fn Frame.shares_of(self, point: Vector) -> Vector? {
  shares = (point - @corner) * @zoom

  // A point on the edge is in view, however it was rounded.
  if max((shares.x - 0.5).abs(), (shares.y - 0.5).abs()) <= 0.5 + 1e-9 { shares } else { none }
}

test "a frame is centered on its point, unless it would leave the chart" {
  frame = Frame.around(Vector { x: 0.25, y: 1.0 }, 4.0)
  expect frame.point_at(Vector {}) == Vector { x: 0.125, y: 0.75 }
  expect frame.shares_of(Vector { x: 0.25, y: 1.0 }) == Vector { x: 0.5, y: 1.0 }
  expect frame.shares_of(Vector { x: 0.5, y: 1.0 }) is none
}

expect Frame.around(Vector { x: 0.9 }, 0.0) == Frame.whole()
expect Frame.around(Vector {}, 100.0).zoom == 16.0
