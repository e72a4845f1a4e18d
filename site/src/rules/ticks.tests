fn numbers_in(frame: Frame, axis: Axis) -> List<Int> {
  ticks_in(frame, axis).map(tick => tick.number)
}

expect numbers_in(Frame.whole(), :position) == [0, 25, 50, 75, 100]
expect numbers_in(Frame.whole(), :angle) == [0, 45, 90, 135, 180]

test "a tick on the edge of the frame is kept" {
  frame = Frame.around(Vector { x: 0.55, y: 0.75 }, 2.0)
  expect numbers_in(frame, :position) == [30, 40, 50, 60, 70, 80]
  expect numbers_in(frame, :angle) == [100, 120, 140, 160, 180]
}

// A talk's file may have any zoom from 1 to 16, and not just those that the buttons give.
test "at any zoom, each axis has three to seven ticks, each in view and in its true place" {
  for tenths in 10..=160 {
    for place in 0..=37 {
      middle = Vector { x: F64(place), y: F64(37 - place) } / 37.0
      frame = Frame.around(middle, F64(tenths) / 10.0)
      for axis in Axis.all {
        ticks = ticks_in(frame, axis)
        expect 3 <= ticks.size <= 7
        for tick in ticks {
          point = frame.point_at(Vector { x: tick.share, y: tick.share })
          reading = if axis == :position { point.x * 100.0 } else { point.y * 180.0 }
          expect tick.share.is_near(0.5, 0.5 + 1e-9) and reading.is_near(F64(tick.number), 1e-9)
        }
      }
    }
  }
}
