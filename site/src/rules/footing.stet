// Finds the closed path that's right beside a known one, after the wall has moved a very little.
//
// A closed path is a polygon whose length has no slope, however its corners slide along the wall.
// `settle` in search.stet finds those too, but it won't do here. It takes long steps, since any
// path is welcome in a search. And near an ellipse, one way of sliding has so little slope that the
// other ways drown it, so `settle` can end up anywhere along that way.
//
// So the work is split in two. A Balance takes out the slope in every way but that loosest one, and
// then measures what's left. A Footing is reached by sliding along the loosest way, from balance to
// balance, until that has gone too.
//
// A corner's place is its phase. On the plain circle, a pixel is about 0.005 of phase.
import ./curve { Curve }
import ./matrix { largest }
import ./polygon { slopes_of_length }

// Rounding alone can leave a slope of nearly this, so a smaller one counts as none.
const no_slope = 1e-14

// The furthest that the corners slide from one balance to the next. The loosest way curves, and a
// longer slide would leave too much for the next balance to mend.
const longest_slide = 0.03

// These are enough to slide nearly a whole lap, and so to reach any place on the wall and settle.
const most_slides = 200

// A closed path on one curve, with what it takes to tell it from its neighbors.
pub type Footing {
  curve: Curve,
  pub readonly phases: List<F64>,
  // How firmly the path is held, in each of the ways that its corners can slide. These are the
  // eigenvalues of its length's second derivative, from the lowest to the highest.
  pub readonly stiffnesses: List<F64>,
  // The way whose stiffness is nearest to 0, as a share of the slide for each corner.
  loosest: List<F64>,
}

// The phases have to be a closed path's already. It's none if two of them have run together.
pub fn Footing.on(curve: Curve, phases: [F64]) -> Footing? {
  modes = (try slopes_of_length(curve, phases)).second.modes()
  loosest = try modes.min_by(mode => mode.value.abs())
  Footing { curve, phases, stiffnesses: modes.map(mode => mode.value), loosest: loosest.vector }
}

// The path on another curve that this one slides to, unless a corner would go further than `reach`.
pub fn Footing.settled(self, curve: Curve, reach: F64) -> Footing? {
  var balance = try Balance.near(curve, @phases, @loosest)

  // This is Newton's method, but it keeps the first stiffness's sign. So it goes on past a place
  // where the slope is only small, and doesn't turn back there.
  sign = if balance.stiffness < 0.0 { -1.0 } else { 1.0 }
  for _ in 0..most_slides {
    if largest(slid(balance.phases, @phases, -1.0)) > reach { return none }
    if balance.slope.abs() < no_slope { return Footing.on(curve, balance.phases) }
    amount = (-sign * balance.slope / balance.stiffness.abs()).clamp(-longest_slide, longest_slide)
    balance = try Balance.near(curve, slid(balance.phases, balance.way, amount), balance.way)
  }

  none
}

// With no more slope than this between them, paths are too alike to be labeled, and are neutral.
const slight_slope = 1e-11

// Any path can slide a little way, just as it ceases to exist. Only one of a family can make this
// many of the longest slides, which take its corners tens of pixels.
const slides_across_a_family = 10

// Whether it can slide a long way and still all but close, as on a wall that's nearly an ellipse.
pub fn Footing.is_in_family(self) -> Bool {
  var phases = copy @phases, way = copy @loosest
  for _ in 0..slides_across_a_family {
    beside = Balance.near(@curve, slid(phases, way, longest_slide), way) else return false
    if not (beside.slope.abs() < slight_slope) { return false }
    (phases, way) = (beside.phases, beside.way)
  }

  true
}

// A polygon whose length has no slope, except along one way that its corners can slide. It has that
// way's slope and stiffness, and is a closed path only if that slope is none too.
data Balance { phases: List<F64>, way: List<F64>, slope: F64, stiffness: F64 }

// Each step of Newton's method doubles the digits that are right. So a good guess needs about half
// of these, and one that needs more isn't near a balance.
const most_corrections = 8

// A guess that needs a step of over four pixels may be drawn to another path's balance.
const longest_correction = 0.02

// The other ways are stiff, so a slope that's a little over rounding hardly moves a corner there.
const balanced_slope = 10.0 * no_slope

// Slides the corners by Newton's method, but not along `held`.
fn Balance.near(curve: Curve, guess: [F64], held: [F64]) -> Balance? {
  size = guess.size
  var phases: List<F64> = guess
  for _ in 0..most_corrections {
    slopes = try slopes_of_length(curve, phases)
    matrix = slopes.second.bordered(held)

    // The step's extra number is the slope that will be left.
    step = try (copy matrix).solve(slopes.first + [0.0])
    if largest(step[..size]) > longest_correction { return none }
    phases = slid(phases, step, -1.0)
    if largest(slid(slopes.first, held, -step[size])) < balanced_slope {
      // This is how the corners and that slope give way to a push along `held`.
      give = try matrix.solve(List.filled(size, 0.0) + [1.0])
      length = give[..size].map(share => share * share).sum().sqrt()
      way = give[..size].map(share => share / length)
      return Balance { phases, way, slope: step[size], stiffness: -give[size] / length }
    }
  }

  none
}

fn slid(phases: [F64], way: [F64], amount: F64) -> List<F64> {
  List.filled_by(phases.size, index => phases[index] + amount * way[index])
}
