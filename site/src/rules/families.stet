// By Poncelet's theorem, an ellipse's closed paths of three or more bounces come in endless
// families. Jacobi's elliptic functions give them all, since each bounce of a path adds the same
// stride to their argument.
import math { pi, tau }
import ./scatter { scattered }
import ./wall { Wall }

// A path that lingers by the long axis magnifies rounding so much that only a few members of its
// family can be retraced.
const members_for_each_family = 150

pub fn has_families(wall: Wall, bounces: Int) -> Bool { bounces > 2 and wall.is_ellipse() }

// The phases of many members of each family.
pub fn family_members(wall: Wall, bounces: Size) -> List<List<F64>> {
  (top, roundness) = short_axis(wall)
  var members = List<List<F64>>()
  for family in families(bounces, roundness) {
    jacobi = family.fitted(roundness)
    for index in 0..members_for_each_family {
      start = tau * scattered(index).x
      members.push(List.filled_by(bounces, step => top + family.phase(jacobi, start, step)))
    }
  }

  members
}

// The phase at one end of the short axis, and that axis's length over the long one's.
fn short_axis(wall: Wall) -> (F64, F64) {
  ellipse = wall.curve.ellipse()
  (first, second) = (ellipse.at(0.0).velocity, ellipse.at(pi / 2.0).velocity)
  top = (2.0 * first.dot(second)).atan2(first.dot(first) - second.dot(second)) / 2.0
  (top, ellipse.at(top + pi / 2.0).velocity.length() / ellipse.at(top).velocity.length())
}

// A family's paths go round the two foci, or else back and forth between them.
type Passage = round | between
data Family { passage: Passage, stride: F64 }

// The families that close after this many bounces, and no sooner.
fn families(bounces: Size, roundness: F64) -> List<Family> {
  var found = List<Family>()
  for swings in 1..(bounces + 1) / 2 {
    stride = tau * F64(swings) / F64(bounces)
    if swings.gcd(bounces) == 1 { found.push(Family { passage: :round, stride }) }
    if bounces % 2 == 0 and swings.gcd(bounces / 2) == 1 and roundness < (stride / 2.0).sin() {
      found.push(Family { passage: :between, stride })
    }
  }

  found
}

// Halves its way to the modulus that puts the family on an ellipse of this roundness. That's when
// dn, or for a path between the foci cn, of half a stride short of a quarter period is the
// roundness.
fn Family.fitted(self, roundness: F64) -> Jacobi {
  var low = 1e-20, high = 1.0
  for _ in 0..60 {
    jacobi = Jacobi { complement: (low * high).sqrt() }
    amplitude = jacobi.amplitude((pi - @stride) / 2.0)
    reached = match @passage {
      :round => jacobi.delta(amplitude)
      :between => amplitude.cos()
    }

    if reached < roundness { low = jacobi.complement } else { high = jacobi.complement }
  }

  Jacobi { complement: high }
}

// Where one of a member's bounces is, counted from the end of the short axis.
fn Family.phase(self, jacobi: Jacobi, start: F64, step: Int) -> F64 {
  amplitude = jacobi.amplitude(start + @stride * F64(step))
  if @passage == :round { return amplitude }
  lean = jacobi.lean(amplitude)
  if step % 2 == 0 { lean } else { pi - lean }
}

// The elliptic functions of one modulus k, with their argument scaled to make the period tau. It's
// given by k′ = √(1 − k²), since k is often too near to 1 for a float.
data Jacobi { complement: F64 }

// This is am, by Landen's transformation, each step of which brings k nearer to 0.
fn Jacobi.amplitude(self, argument: F64) -> F64 {
  if @complement > 1.0 - 1e-15 { return argument }
  next = Jacobi { complement: 2.0 * @complement.sqrt() / (1.0 + @complement) }
  doubled = next.amplitude(2.0 * argument)
  modulus = (1.0 - @complement) / (1.0 + @complement)
  (doubled + (modulus * doubled.sin()).atan2(next.delta(doubled))) / 2.0
}

// This is dn.
fn Jacobi.delta(self, amplitude: F64) -> F64 {
  amplitude.cos().hypot(@complement * amplitude.sin())
}

// The angle whose sine is k sn, and whose cosine is dn.
fn Jacobi.lean(self, amplitude: F64) -> F64 {
  ((1.0 - @complement * @complement).sqrt() * amplitude.sin()).atan2(@delta(amplitude))
}
