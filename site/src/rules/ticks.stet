// Where the chart's axes are marked.
import ./frame { Frame }
import ./vector { Vector }

const most_ticks = 7

// An axis runs from 0 to `end`, in percent or in degrees.
pub table Axis | end: Int {
  position     | 100
  angle        | 180
}

// A tick's number, and its share of the way along the part of the axis that's in view.
pub data Tick { key number: Int, share: F64 }

pub fn ticks_in(frame: Frame, axis: Axis) -> List<Tick> {
  corner = frame.point_at(Vector {})
  low = F64(axis.end) * if axis == :position { corner.x } else { corner.y }
  span = F64(axis.end) / frame.zoom

  // A number on the edge is in view, however it was rounded.
  first = (low - 1e-9).ceil().to_int() else panic("a frame is inside the chart")
  last = (low + span + 1e-9).floor().to_int() else panic("a frame is inside the chart")
  round_numbers(axis, first, last).map(number => Tick { number, share: (F64(number) - low) / span })
}

// As many round numbers as there's room for, from `first` to `last`.
fn round_numbers(axis: Axis, first: Int, last: Int) -> List<Int> {
  require 0 <= first and last <= axis.end

  // Even the closest zoom has six whole numbers in view.
  require last - first >= 5
  claim 3 <= result.size <= 7
  claim every number in result { first <= number <= last }
  claim result[1] - result[0] is 1 | 2 | 5 | 10 | 20 | 25 | 45
  claim result[0] % (result[1] - result[0]) == 0
  claim every index in 1..result.size { result[index] - result[index - 1] == result[1] - result[0] }

  step = spacing(axis, first, last)
  List.filled_by(multiples(step, first, last), index => (first.ceil_div(step) + index) * step)
}

// The widest spacing is a quarter of the axis. Twenties would put the whole of 100% in fifths.
fn spacing(axis: Axis, first: Int, last: Int) -> Int {
  for step in [1, 2, 5, 10] {
    if multiples(step, first, last) <= most_ticks { return step }
  }

  if axis == :angle and multiples(20, first, last) <= most_ticks { 20 } else { axis.end / 4 }
}

fn multiples(step: Int, first: Int, last: Int) -> Int { last / step - first.ceil_div(step) + 1 }
