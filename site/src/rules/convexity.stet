// Shows that a curve turns left at every one of its points, and not just at those that are sampled.
import ./curve { Curve, hand_at }
import ./interval { Interval, Patch }
import ./vector { Direction }

// A wall that's as flat as it may be needs about 25.
const most_halvings = 40

// It has no dent, no straight piece and no corner. The prover knows nothing of sines and cosines,
// so this is about each phase whose hand has a length of 1. Tests show that they all do.
pub spec fn turns_left_everywhere(curve: Curve) -> Bool {
  opaque
  every phase: F64 {
    if Direction.of(hand_at(phase)) is not none { curve.at(phase).turning() > 0.0 }
  }
}

pub fn is_shown_convex(curve: Curve) -> Bool {
  claim if result { turns_left_everywhere(curve) }

  side = Interval { low: -1.001, high: 1.001 }
  turns_left_in(curve, Patch { xs: side, ys: side }, most_halvings)
}

// The bounds are loose on a large patch, so it's halved until each piece is settled.
fn turns_left_in(curve: Curve, hands: Patch, halvings: Size) -> Bool {
  claim if result {
    every hand: Direction {
      if hands.has(hand) { curve.toward(hand.x, hand.y).turning() > 0.0 }
    }
  }

  if has_no_direction(hands) or curve.turning_over(hands).low > 0.0 { return true }
  if halvings == 0 { return false }
  (one, other) = hands.halves()
  turns_left_in(curve, one, halvings - 1) and turns_left_in(curve, other, halvings - 1)
}

// Whether the patch is wholly inside the unit circle, or wholly outside it.
fn has_no_direction(patch: Patch) -> Bool {
  claim if result {
    every hand: Direction { not patch.has(hand) }
  }

  squared_length = patch.xs.times(patch.xs).plus(patch.ys.times(patch.ys))
  squared_length.high < 1.0 - 1e-12 or squared_length.low > 1.0 + 1e-12
}
