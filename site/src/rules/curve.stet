// The smooth closed curve through eight handles. It's a short Fourier series, so it has no joints,
// and handles that are evenly spread round a circle or an ellipse give exactly that shape.
import math { tau }
import ./interval { Interval, Patch }
import ./vector { Vector }

pub const handle_count = 8
const wave_count = handle_count / 2

pub type Handle = Int where 0 <= it < handle_count
pub type Handles = [Vector; handle_count]

// One term of the series. The first wave alone draws an ellipse, and the others bend it.
data Wave { cosine: Vector = Vector {}, sine: Vector = Vector {} }

pub type Curve { center: Vector, waves: [Wave; wave_count] }

// A point of a curve, with its first two derivatives.
pub data Spot { point: Vector, velocity: Vector, acceleration: Vector }

// This is positive where the curve turns left, and negative in a dent.
pub fn Spot.turning(self) -> F64 { @velocity.cross(@acceleration) }

pub fn Spot.curvature(self) -> F64 {
  speed = @velocity.length()
  @turning() / (speed * speed * speed)
}

// A curve is traced once as its phase goes from 0 to tau, and meets the handles at even steps.
pub fn phase_of_handle(index: Int) -> F64 { tau * F64(index) / F64(handle_count) }

pub fn Curve.through(handles: Handles) -> Curve {
  var center = Vector {}, waves = [Wave {}; wave_count]
  for index, handle in handles {
    share = handle / F64(handle_count)
    center += share
    for order in 1..wave_count {
      angle = F64(order) * phase_of_handle(index)
      waves[order - 1].cosine += share * (2.0 * angle.cos())
      waves[order - 1].sine += share * (2.0 * angle.sin())
    }

    // The last wave's sine is zero at every handle, and its cosine just changes sign.
    waves[wave_count - 1].cosine += if index % 2 == 0 { share } else { -share }
  }

  Curve { center, waves }
}

// A phase's cosine and sine, which go round like the hand of a clock.
pub fn hand_at(phase: F64) -> Vector { Vector { x: phase.cos(), y: phase.sin() } }

pub fn Curve.at(self, phase: F64) -> Spot { @toward(phase.cos(), phase.sin()) }

// This has only sums and products, so a proof can follow it.
pub fn Curve.toward(self, first_cos: F64, first_sin: F64) -> Spot {
  var cos = first_cos, sin = first_sin, order = 1.0
  var point = @center, velocity = Vector {}, acceleration = Vector {}
  for wave in @waves {
    term = wave.cosine * cos + wave.sine * sin
    point += term
    velocity += (wave.sine * cos - wave.cosine * sin) * order
    acceleration -= term * (order * order)
    (cos, sin) = (cos * first_cos - sin * first_sin, sin * first_cos + cos * first_sin)
    order += 1.0
  }

  Spot { point, velocity, acceleration }
}

// Bounds on the turning for a whole patch of hands. It takes the steps of `toward`, in their order.
pub fn Curve.turning_over(self, hands: Patch) -> Interval {
  claim every hand: Vector {
    if hands.has(hand) { result.has(@toward(hand.x, hand.y).turning()) }
  }

  var multiple = hands, order = 1.0
  zero = Interval { low: 0.0, high: 0.0 }
  var velocity = Patch { xs: zero, ys: zero }, acceleration = Patch { xs: zero, ys: zero }
  for done, wave in @waves {
    invariant every hand: Vector {
      if hands.has(hand) {
        identical(order, Curve.toward.given(self, hand.x, hand.y).after(done).order)
      }
    }

    invariant every hand: Vector {
      if hands.has(hand) {
        multiple.has(Vector {
          x: Curve.toward.given(self, hand.x, hand.y).after(done).cos,
          y: Curve.toward.given(self, hand.x, hand.y).after(done).sin,
        })
      }
    }

    invariant every hand: Vector {
      if hands.has(hand) {
        velocity.has(Curve.toward.given(self, hand.x, hand.y).after(done).velocity)
      }
    }

    invariant every hand: Vector {
      if hands.has(hand) {
        acceleration.has(Curve.toward.given(self, hand.x, hand.y).after(done).acceleration)
      }
    }

    (cos, sin) = (multiple.xs, multiple.ys)
    term = cos.along(wave.cosine).plus(sin.along(wave.sine))
    velocity = velocity.plus(cos.along(wave.sine).minus(sin.along(wave.cosine)).scaled(order))
    acceleration = acceleration.minus(term.scaled(order * order))
    multiple = multiple.turned_by(hands)
    order += 1.0
  }

  velocity.cross(acceleration)
}

// Spots at even steps of the phase, beginning at 0.
pub fn Curve.sample(self, count: Size) -> List<Spot> {
  claim result.size == count
  claim every step, spot in result { identical(spot, @at(tau * F64(step) / F64(count))) }

  List.filled_by(count, step => @at(tau * F64(step) / F64(count)))
}

// The ellipse that's left when the curve's bends are taken out.
pub fn Curve.ellipse(self) -> Curve {
  claim identical(result.center, @center) and identical(result.waves[0], @waves[0])
  claim every index in 1..wave_count { result.waves[index] == Wave {} }

  var waves = [Wave {}; wave_count]
  waves[0] = @waves[0]
  Curve { center: @center, waves }
}

// Handles for the curve whose point at each phase is given by `point_at`.
pub fn handles_along(point_at: fn(F64) -> Vector) -> Handles {
  var handles = [Vector {}; handle_count]
  for index in 0..handle_count { handles[index] = point_at(phase_of_handle(index)) }
  handles
}

// The handles that are this share of the way from one set to another.
pub fn between(from: Handles, to: Handles, share: F64) -> Handles {
  var handles = from
  for index in 0..handle_count { handles[index] += (to[index] - from[index]) * share }
  handles
}

// The furthest that any handle has to go.
pub fn distance_between(from: Handles, to: Handles) -> F64 {
  var most = 0.0
  for index, handle in from { most = max(most, handle.distance_to(to[index])) }
  most
}
