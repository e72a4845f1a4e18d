// The claims say that an answer leaves nothing out. These say that it's no wider than it has to be.

fn from(low: F64, high: F64) -> Interval { Interval { low, high } }

expect from(1.0, 2.0).plus(from(-5.0, 3.0)) == from(-4.0, 5.0)
expect from(1.0, 2.0).minus(from(-5.0, 3.0)) == from(-2.0, 7.0)
expect from(1.0, 2.0).scaled(-3.0) == from(-6.0, -3.0)
expect from(-2.0, 1.0).times(from(-5.0, 3.0)) == from(-6.0, 10.0)
expect from(1.0, 2.0).times(from(3.0, 5.0)) == from(3.0, 10.0)

test "a patch is cut across its longer side" {
  (long, short) = (from(0.0, 4.0), from(0.0, 1.0))
  expect Patch { xs: long, ys: short }.halves().0 == Patch { xs: from(0.0, 2.0), ys: short }
  expect Patch { xs: short, ys: long }.halves().1 == Patch { xs: short, ys: from(2.0, 4.0) }
}
