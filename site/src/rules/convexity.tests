import math { tau }
import ./curve { handles_along }
import ./vector { Vector }

// This has a dent just when `bulge` is over a quarter, and the dent is opposite the phase `lean`.
fn limacon(bulge: F64, lean: F64) -> Curve {
  Curve.through(handles_along(phase => {
    Vector { x: 0.5 }.turned(phase - lean) + Vector { x: 0.5 * bulge }.turned(2.0 * (phase - lean))
  }))
}

test "a dent that hides between two samples is found, wherever it is" (sample: u8) {
  curve = limacon(0.250005, tau * (F64(sample) + 0.5) / 256.0)
  expect curve.sample(256).all(spot => spot.turning() > 0.0)
  expect not is_shown_convex(curve)
}

test "a curve that's far flatter than a wall may be is still shown to be convex" {
  expect is_shown_convex(limacon(0.249, F64(each(0..7))))
}

test "a curve that runs clockwise, or stays at one point, isn't" {
  size = each(1.0, 0.0)
  curve = Curve.through(handles_along(phase => Vector { x: size }.turned(-phase)))
  expect not is_shown_convex(curve)
}

// This is all that the proof takes on trust.
test "every phase's hand has a length of 1" (steps: i32) {
  phase = 3.0 * tau * F64(steps) / F64(i32.max_value())
  for eighth in 0..8 {
    expect Direction.of(hand_at(phase + tau * F64(eighth) / 8.0)) is not none
  }
}
