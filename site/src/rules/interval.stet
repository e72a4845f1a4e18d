// Arithmetic on whole stretches of numbers at once, so that one calculation covers endlessly many.
// Rounding never swaps two numbers' order, so each answer holds the rounded result too.
import ./vector { Vector }

// These are far beyond anything on a table, and only rule out overflow.
type End = F64 where -1e9 <= it <= 1e9

pub data Interval { low: End, high: End }

pub spec fn Interval.has(self, number: F64) -> Bool {
  opaque
  @low <= number <= @high
}

pub fn Interval.plus(self, other: Interval) -> Interval {
  claim every a: F64 {
    every b: F64 {
      if @has(a) and other.has(b) { result.has(a + b) }
    }
  }

  Interval { low: @low + other.low, high: @high + other.high }
}

pub fn Interval.minus(self, other: Interval) -> Interval {
  claim every a: F64 {
    every b: F64 {
      if @has(a) and other.has(b) { result.has(a - b) }
    }
  }

  Interval { low: @low - other.high, high: @high - other.low }
}

pub fn Interval.scaled(self, factor: F64) -> Interval {
  claim every a: F64 {
    if @has(a) { result.has(a * factor) }
  }

  (low, high) = (@low * factor, @high * factor)
  if factor >= 0.0 { Interval { low, high } } else { Interval { low: high, high: low } }
}

pub fn Interval.times(self, other: Interval) -> Interval {
  claim every a: F64 {
    every b: F64 {
      if @has(a) and other.has(b) { result.has(a * b) }
    }
  } by {
    scaling_keeps_order(self, a, b)
  }

  (by_low, by_high) = (other.scaled(@low), other.scaled(@high))
  Interval { low: min(by_low.low, by_high.low), high: max(by_low.high, by_high.high) }
}

proof fn scaling_keeps_order(interval: Interval, number: F64, factor: F64) {
  require interval.has(number), factor.abs() <= 1e9
  claim if factor >= 0.0 {
    interval.low * factor <= number * factor <= interval.high * factor
  }

  claim if factor <= 0.0 {
    interval.high * factor <= number * factor <= interval.low * factor
  }
}

fn Interval.halves(self) -> (Interval, Interval) {
  middle = (@low + @high) / 2.0
  (Interval { low: @low, high: middle }, Interval { low: middle, high: @high })
}

// A rectangle, which stands for all of the vectors in it. If its fields were named as a Vector's
// are, JavaScript engines would give the two one layout, and every bounce would be slower.
pub data Patch { xs: Interval, ys: Interval }

pub spec fn Patch.has(self, vector: Vector) -> Bool {
  opaque
  @xs.has(vector.x) and @ys.has(vector.y)
}

pub fn Patch.plus(self, other: Patch) -> Patch {
  claim every a: Vector {
    every b: Vector {
      if @has(a) and other.has(b) { result.has(a + b) }
    }
  }

  Patch { xs: @xs.plus(other.xs), ys: @ys.plus(other.ys) }
}

pub fn Patch.minus(self, other: Patch) -> Patch {
  claim every a: Vector {
    every b: Vector {
      if @has(a) and other.has(b) { result.has(a - b) }
    }
  }

  Patch { xs: @xs.minus(other.xs), ys: @ys.minus(other.ys) }
}

pub fn Patch.scaled(self, factor: F64) -> Patch {
  claim every a: Vector {
    if @has(a) { result.has(a * factor) }
  }

  Patch { xs: @xs.scaled(factor), ys: @ys.scaled(factor) }
}

pub fn Patch.cross(self, other: Patch) -> Interval {
  claim every a: Vector {
    every b: Vector {
      if @has(a) and other.has(b) { result.has(a.cross(b)) }
    }
  }

  @xs.times(other.ys).minus(@ys.times(other.xs))
}

// The vector, scaled by each of these numbers.
pub fn Interval.along(self, vector: Vector) -> Patch {
  claim every a: F64 {
    if @has(a) { result.has(vector * a) }
  }

  Patch { xs: @scaled(vector.x), ys: @scaled(vector.y) }
}

pub fn Patch.turned_by(self, hands: Patch) -> Patch {
  claim every a: Vector {
    every b: Vector {
      if @has(a) and hands.has(b) { result.has(a.turned_by(b)) }
    }
  }

  Patch {
    xs: @xs.times(hands.xs).minus(@ys.times(hands.ys)),
    ys: @ys.times(hands.xs).plus(@xs.times(hands.ys)),
  }
}

// Cuts it across its longer side.
pub fn Patch.halves(self) -> (Patch, Patch) {
  claim every a: Vector {
    if @has(a) { result.0.has(a) or result.1.has(a) }
  }

  if @xs.high - @xs.low >= @ys.high - @ys.low {
    (left, right) = @xs.halves()
    return (Patch { xs: left, ys: @ys }, Patch { xs: right, ys: @ys })
  }

  (lower, upper) = @ys.halves()
  (Patch { xs: @xs, ys: lower }, Patch { xs: @xs, ys: upper })
}
