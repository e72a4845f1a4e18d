// Follows a closed path as the wall moves, to where a very slow move would take it.
//
// A path is a polygon whose length has no slope, and its stiffnesses are the eigenvalues of that
// length's second derivative. Two paths can only meet where one of those is 0. So the wall is moved
// in parts, each so short that the path hardly moves and every stiffness keeps its sign and roughly
// its size. The parts shrink as the path nears another, and the two are never confused.
import math { pi, tau }
import ./bending { between, distance_between }
import ./curve { Curve, Handles }
import ./matrix { largest }
import ./polygon { slopes_of_length }
import ./wall { Wall }

// These are distances that a handle goes.
const longest_part = 0.005
const shortest_part = 1e-8
const leaps = [1e-8, 1e-7, 1e-6, 1e-5]

// A path that takes more is given up, so that it can't hold up the page.
const most_parts = 2000

// How far a corner's phase may go in one part, and in a leap. A pixel is about 0.004.
const stride = 0.01
const junction = 0.003

// Rounding alone can leave a slope of nearly this much.
const no_slope = 1e-14

// The path's phases on the last of these walls, if it starts on the first and the wall moves
// straight from each to the next. It's none if the path ceases to exist, or can't be followed with
// confidence.
pub fn followed(start: [F64], walls: [Wall]) -> List<F64>? {
  var phases: List<F64> = start
  for index in 1..walls.size {
    phases = try followed_straight(phases, walls[index - 1].handles, walls[index].handles)
  }

  phases
}

fn followed_straight(start: [F64], from: Handles, to: Handles) -> List<F64>? {
  distance = distance_between(from, to)
  if distance == 0.0 { return start.list() }
  var here = try Footing.on(Curve.through(from), start.map(phase => phase.floor_mod(tau)))
  var done = 0.0, part = longest_part
  for _ in 0..most_parts {
    if done >= distance { return here.phases }
    if here.stepped(curve_between(from, to, (done + part) / distance)) is some(there) {
      (here, done, part) = (there, done + part, min(2.0 * part, longest_part))
    } else if part > shortest_part {
      part = min(part, distance - done) / 4.0
    } else {
      // It has met another path. If they merge or split, there's still a path here just afterward.
      landings = leaps.filter_map(leap => {
        (try here.settled(curve_between(from, to, (done + leap) / distance), junction), done + leap)
      })

      (here, done) = try landings.first()
    }
  }

  none
}

fn curve_between(from: Handles, to: Handles, share: F64) -> Curve {
  Curve.through(if share >= 1.0 { to } else { between(from, to, share) })
}

// A path on one curve. `loosest` is the way that its corners can slide most freely.
data Footing { curve: Curve, phases: List<F64>, stiffnesses: List<F64>, loosest: List<F64> }

fn Footing.on(curve: Curve, phases: [F64]) -> Footing? {
  modes = (try slopes_of_length(curve, phases)).second.modes()
  loosest = try modes.min_by(mode => mode.value.abs())
  Footing { curve, phases, stiffnesses: modes.map(mode => mode.value), loosest: loosest.vector }
}

// The same path on a nearby curve, if there's no doubt that it's the same.
fn Footing.stepped(self, curve: Curve) -> Footing? {
  if @settled(curve, stride) is some(there) and there.is_as_stiff_as(self) { return there }

  // One path stands for its whole family, so it slides to one of those that the family splits into.
  if @is_in_family() { @settled(curve, pi) } else { none }
}

fn Footing.is_as_stiff_as(self, other: Footing) -> Bool {
  for index, stiffness in @stiffnesses {
    if not (0.25 <= stiffness / other.stiffnesses[index] <= 4.0) { return false }
  }

  true
}

// Whether it can slide either way and still all but close, as on a wall that's nearly an ellipse.
fn Footing.is_in_family(self) -> Bool {
  [-stride, stride].all(amount => {
    Balance.near(@curve, slid(@phases, @loosest, amount), @loosest) is some(beside)
      and beside.slope.abs() < 1000.0 * no_slope
  })
}

// Finds a path on this curve by Newton's method, unless a corner would go further than `reach`.
fn Footing.settled(self, curve: Curve, reach: F64) -> Footing? {
  var balance = try Balance.near(curve, @phases, @loosest)

  // With this sign kept, it goes on past a place where the slope is only small.
  sign = if balance.stiffness < 0.0 { -1.0 } else { 1.0 }
  for _ in 0..200 {
    if largest(slid(balance.phases, @phases, -1.0)) > reach { return none }
    if balance.slope.abs() < no_slope { return Footing.on(curve, balance.phases) }
    amount = (-sign * balance.slope / balance.stiffness.abs()).clamp(-3.0 * stride, 3.0 * stride)
    balance = try Balance.near(curve, slid(balance.phases, balance.way, amount), balance.way)
  }

  none
}

// A polygon whose length has no slope, except along one way that its corners can slide. Near an
// ellipse that slope is so slight that it can only be measured once the others have gone.
data Balance { phases: List<F64>, way: List<F64>, slope: F64, stiffness: F64 }

// Slides the corners by Newton's method, but not along `held`.
fn Balance.near(curve: Curve, guess: [F64], held: [F64]) -> Balance? {
  size = guess.size
  var phases: List<F64> = guess
  for _ in 0..8 {
    slopes = try slopes_of_length(curve, phases)
    matrix = slopes.second.bordered(held)

    // The step's extra number is the slope that will be left.
    step = try (copy matrix).solve(slopes.first + [0.0])
    if largest(step[..size]) > 2.0 * stride { return none }
    phases = slid(phases, step, -1.0)
    if largest(slid(slopes.first, held, -step[size])) < 10.0 * no_slope {
      // This is how the corners and that slope give way to a push along `held`.
      give = try matrix.solve(List.filled(size, 0.0) + [1.0])
      length = give[..size].map(share => share * share).sum().sqrt()
      way = give[..size].map(share => share / length)
      return Balance { phases, way, slope: step[size], stiffness: -give[size] / length }
    }
  }

  none
}

fn slid(phases: [F64], way: [F64], amount: F64) -> List<F64> {
  List.filled_by(phases.size, index => phases[index] + amount * way[index])
}
