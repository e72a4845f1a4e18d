// Arithmetic on whole stretches of numbers at once, so that one calculation covers endlessly many.
// Rounding never swaps two numbers' order, so each answer holds the rounded result too.
import ./vector { Vector }

// These are far beyond anything on a table, and only rule out overflow.
type End = F64 where -1e9 <= it <= 1e9

pub data Interval { low: End, high: End }

pub spec fn Interval.has(self, number: F64) -> Bool {
  opaque
  @low <= number <= @high
}

pub fn Interval.plus(self, other: Interval) -> Interval {
  claim every a: F64 {
    every b: F64 {
      if @has(a) and other.has(b) { result.has(a + b) }
    }
  }

  Interval { low: @low + other.low, high: @high + other.high }
}

pub fn Interval.minus(self, other: Interval) -> Interval {
  claim every a: F64 {
    every b: F64 {
      if @has(a) and other.has(b) { result.has(a - b) }
    }
  }

  Interval { low: @low - other.high, high: @high - other.low }
}

pub fn Interval.scaled(self, factor: F64) -> Interval {
  claim every a: F64 {
    if @has(a) { result.has(a * factor) }
  }

  (low, high) = (@low * factor, @high * factor)
  if factor >= 0.0 { Interval { low, high } } else { Interval { low: high, high: low } }
}

pub fn Interval.times(self, other: Interval) -> Interval {
  claim every a: F64 {
    every b: F64 {
      if @has(a) and other.has(b) { result.has(a * b) }
    }
  } by {
    scaling_keeps_order(self, a, b)
  }

  (by_low, by_high) = (other.scaled(@low), other.scaled(@high))
  Interval { low: min(by_low.low, by_high.low), high: max(by_low.high, by_high.high) }
}

proof fn scaling_keeps_order(interval: Interval, number: F64, factor: F64) {
  require interval.has(number), factor.abs() <= 1e9
  claim if factor >= 0.0 {
    interval.low * factor <= number * factor <= interval.high * factor
  }

  claim if factor <= 0.0 {
    interval.high * factor <= number * factor <= interval.low * factor
  }
}

fn Interval.halves(self) -> (Interval, Interval) {
  middle = (@low + @high) / 2.0
  (Interval { low: @low, high: middle }, Interval { low: middle, high: @high })
}

// A rectangle, which stands for all of the vectors in it.
pub data Patch { x: Interval, y: Interval }

pub spec fn Patch.has(self, vector: Vector) -> Bool {
  opaque
  @x.has(vector.x) and @y.has(vector.y)
}

pub fn Patch.plus(self, other: Patch) -> Patch {
  claim every a: Vector {
    every b: Vector {
      if @has(a) and other.has(b) { result.has(a + b) }
    }
  }

  Patch { x: @x.plus(other.x), y: @y.plus(other.y) }
}

pub fn Patch.minus(self, other: Patch) -> Patch {
  claim every a: Vector {
    every b: Vector {
      if @has(a) and other.has(b) { result.has(a - b) }
    }
  }

  Patch { x: @x.minus(other.x), y: @y.minus(other.y) }
}

pub fn Patch.scaled(self, factor: F64) -> Patch {
  claim every a: Vector {
    if @has(a) { result.has(a * factor) }
  }

  Patch { x: @x.scaled(factor), y: @y.scaled(factor) }
}

pub fn Patch.cross(self, other: Patch) -> Interval {
  claim every a: Vector {
    every b: Vector {
      if @has(a) and other.has(b) { result.has(a.cross(b)) }
    }
  }

  @x.times(other.y).minus(@y.times(other.x))
}

// The vector, scaled by each of these numbers.
pub fn Interval.along(self, vector: Vector) -> Patch {
  claim every a: F64 {
    if @has(a) { result.has(vector * a) }
  }

  Patch { x: @scaled(vector.x), y: @scaled(vector.y) }
}

pub fn Patch.turned_by(self, hands: Patch) -> Patch {
  claim every a: Vector {
    every b: Vector {
      if @has(a) and hands.has(b) { result.has(a.turned_by(b)) }
    }
  }

  Patch {
    x: @x.times(hands.x).minus(@y.times(hands.y)),
    y: @y.times(hands.x).plus(@x.times(hands.y)),
  }
}

// Cuts it across its longer side.
pub fn Patch.halves(self) -> (Patch, Patch) {
  claim every a: Vector {
    if @has(a) { result.0.has(a) or result.1.has(a) }
  }

  if @x.high - @x.low >= @y.high - @y.low {
    (left, right) = @x.halves()
    return (Patch { x: left, y: @y }, Patch { x: right, y: @y })
  }

  (lower, upper) = @y.halves()
  (Patch { x: @x, y: lower }, Patch { x: @x, y: upper })
}
