import math { pi, tau }
import ./shapes { Shape }

fn polygon(corners: Size, turns: Int, start: F64) -> List<F64> {
  List.filled_by(corners, step => start + tau * F64(step * turns) / F64(corners))
}

test "a path is listed once, whichever bounce it starts from and whichever way it runs" {
  var catalog = Catalog(Shape.plectrum.wall(), 3)
  for corner in 0..3 {
    catalog.propose(polygon(3, 1, tau * F64(corner) / 3.0))
    catalog.propose(polygon(3, -1, tau * F64(corner) / 3.0))
  }

  expect catalog.cycles.size == 1
  catalog.propose(polygon(3, 1, pi))
  expect catalog.cycles.size == 2
}

test "a path that doesn't close, closes sooner or has another number of bounces isn't listed" {
  var catalog = Catalog(Shape.circle.wall(), 4)
  catalog.propose([0.0, 1.5, 3.0, 4.5])
  catalog.propose(polygon(4, 2, 0.0))
  catalog.propose(polygon(3, 1, 0.0))
  expect catalog.cycles.is_empty()
  catalog.propose(polygon(4, 1, 0.0))
  expect catalog.cycles.size == 1
}

test "a circle lists one pentagon and one pentagram, with the shorter first" {
  var catalog = Catalog(Shape.circle.wall(), 5)
  for start in [0.0, 0.1, 0.2] {
    catalog.propose(polygon(5, 2, start))
    catalog.propose(polygon(5, 1, start))
  }

  expect catalog.order().map(index => catalog.cycles[index].turns()) == [1, 2]
}

test "stable paths come first" {
  var catalog = Catalog(Shape.ellipse.wall(), 2)
  catalog.propose([0.0, pi])
  catalog.propose([pi / 2.0, -pi / 2.0])
  expect catalog.order() == [1, 0]
}
