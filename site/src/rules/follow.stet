// Follows a closed path as the wall moves, to where a very slow move would take it.
//
// A path is a polygon whose length has no slope, and its stiffnesses are the eigenvalues of that
// length's second derivative. Two paths can only meet where one of those is 0. So the wall is moved
// in parts, each so short that the path hardly moves and every stiffness keeps its sign and roughly
// its size. The parts shrink as the path nears another, and the two are never confused.
import math { pi, tau }
import ./curve { Curve, Handles, between, distance_between }
import ./cycle { is_repeat }
import ./matrix { largest }
import ./polygon { slopes_of_length }
import ./pulling { Grasp }
import ./vector { Vector }
import ./wall { Wall }

// These are distances that a handle goes. Two paths that can't be told apart in a short part have
// met. Near an ellipse, even that can move a path a long way, so there are shorter ones.
const longest_part = 0.005
const short_part = 1e-8
const shortest_part = 1e-13
const leaps = [1e-7, 1e-6, 1e-5]

// A path that takes more is given up, so that it can't hold up the page.
const most_parts = 2000

// How far a corner's phase may go in one part, where paths meet, and in one step of Newton's
// method. A pixel is about 0.004.
const stride = 0.01
const junction = 0.003
const longest_slide = 0.03

// Rounding alone can leave a slope of nearly the first. Paths that differ by no more than the
// second are neutral.
const no_slope = 1e-14
const slight_slope = 1e-11

// The path's phases on the last of these walls, if it starts on the first and the wall moves
// straight from each to the next. It's none if the path ceases to exist, or can't be followed with
// confidence.
pub fn followed(start: [F64], walls: [Wall]) -> List<F64>? {
  var phases: List<F64> = start
  for index in 1..walls.size {
    phases = try followed_straight(phases, walls[index - 1].handles, walls[index].handles)

    // What later splits off from a shorter path, repeated, has nothing to do with this one.
    if is_repeat(phases.map(phase => walls[index].curve.at(phase).point)) { return none }
  }

  phases
}

fn followed_straight(start: [F64], from: Handles, to: Handles) -> List<F64>? {
  distance = distance_between(from, to)
  if distance == 0.0 { return start.list() }
  var here = try Footing.on(Curve.through(from), start.map(phase => phase.floor_mod(tau)))
  var done = 0.0, part = longest_part
  for _ in 0..most_parts {
    if done >= distance { return here.phases }
    ahead = curve_between(from, to, (done + part) / distance)
    if here.stepped(ahead, part <= short_part) is some(there) {
      (here, done, part) = (there, done + part, min(2.0 * part, longest_part))
    } else if part > shortest_part {
      part = min(part, distance - done) / 4.0
    } else {
      // Where several paths meet, Newton's method may only work again a little further on.
      landings = leaps.filter_map(leap => {
        (try here.settled(curve_between(from, to, (done + leap) / distance), junction), done + leap)
      })

      (here, done) = try landings.first()
    }
  }

  none
}

fn curve_between(from: Handles, to: Handles, share: F64) -> Curve {
  Curve.through(if share >= 1.0 { to } else { between(from, to, share) })
}

// A path on one curve. `loosest` is the way that its corners can slide most freely.
data Footing { curve: Curve, phases: List<F64>, stiffnesses: List<F64>, loosest: List<F64> }

fn Footing.on(curve: Curve, phases: [F64]) -> Footing? {
  modes = (try slopes_of_length(curve, phases)).second.modes()
  loosest = try modes.min_by(mode => mode.value.abs())
  Footing { curve, phases, stiffnesses: modes.map(mode => mode.value), loosest: loosest.vector }
}

// The same path on a nearby curve, or after a short part, one that it merges or splits into.
fn Footing.stepped(self, curve: Curve, is_short: Bool) -> Footing? {
  if @settled(curve, stride) is some(there) and there.is_as_stiff_as(self) { return there }
  if is_short and @settled(curve, junction) is some(there) { return there }

  // One path stands for its whole family, so it slides to one of those that the family splits into.
  if @is_in_family() { @settled(curve, pi) } else { none }
}

fn Footing.is_as_stiff_as(self, other: Footing) -> Bool {
  for index, stiffness in @stiffnesses {
    if not (0.25 <= stiffness / other.stiffnesses[index] <= 4.0) { return false }
  }

  true
}

// Whether it can slide a long way and still all but close, as on a wall that's nearly an ellipse.
// Any path can slide a little way, just as it ceases to exist.
fn Footing.is_in_family(self) -> Bool {
  var phases = copy @phases, way = copy @loosest
  for _ in 0..10 {
    beside = Balance.near(@curve, slid(phases, way, longest_slide), way) else return false
    if not (beside.slope.abs() < slight_slope) { return false }
    (phases, way) = (beside.phases, beside.way)
  }

  true
}

// Finds a path on this curve by Newton's method, unless a corner would go further than `reach`.
fn Footing.settled(self, curve: Curve, reach: F64) -> Footing? {
  var balance = try Balance.near(curve, @phases, @loosest)

  // With this sign kept, it goes on past a place where the slope is only small.
  sign = if balance.stiffness < 0.0 { -1.0 } else { 1.0 }
  for _ in 0..200 {
    if largest(slid(balance.phases, @phases, -1.0)) > reach { return none }
    if balance.slope.abs() < no_slope { return Footing.on(curve, balance.phases) }
    amount = (-sign * balance.slope / balance.stiffness.abs()).clamp(-longest_slide, longest_slide)
    balance = try Balance.near(curve, slid(balance.phases, balance.way, amount), balance.way)
  }

  none
}

// A polygon whose length has no slope, except along one way that its corners can slide. Near an
// ellipse that slope is so slight that it can only be measured once the others have gone.
data Balance { phases: List<F64>, way: List<F64>, slope: F64, stiffness: F64 }

// Slides the corners by Newton's method, but not along `held`.
fn Balance.near(curve: Curve, guess: [F64], held: [F64]) -> Balance? {
  size = guess.size
  var phases: List<F64> = guess
  for _ in 0..8 {
    slopes = try slopes_of_length(curve, phases)
    matrix = slopes.second.bordered(held)

    // The step's extra number is the slope that will be left.
    step = try (copy matrix).solve(slopes.first + [0.0])
    if largest(step[..size]) > 2.0 * stride { return none }
    phases = slid(phases, step, -1.0)
    if largest(slid(slopes.first, held, -step[size])) < 10.0 * no_slope {
      // This is how the corners and that slope give way to a push along `held`.
      give = try matrix.solve(List.filled(size, 0.0) + [1.0])
      length = give[..size].map(share => share * share).sum().sqrt()
      way = give[..size].map(share => share / length)
      return Balance { phases, way, slope: step[size], stiffness: -give[size] / length }
    }
  }

  none
}

fn slid(phases: [F64], way: [F64], amount: F64) -> List<F64> {
  List.filled_by(phases.size, index => phases[index] + amount * way[index])
}

// A handle's move is cut into legs. One counts as straight if the wall strays from it by no more
// than a tenth of a pixel.
const most_straying = 0.0005

// A leg isn't cut once the handle goes no more than a pixel in it.
const shortest_leg = 0.005

// The walls that a slow move of a handle passes through, from the first to the last, with a
// straight move between each and the next. A pull isn't straight, since it turns into a stretch.
pub fn walls_along(from: Wall, to: Wall, grasp: Grasp) -> List<Wall> {
  var walls: List<Wall> = [from]
  var reached = from.handles[grasp.handle]
  var ahead: List<(Vector, Wall)> = [(to.handles[grasp.handle], to)]
  while ahead.pop() is some((place, wall)) {
    if reached.distance_to(place) > shortest_leg {
      middle = (reached + place) / 2.0
      halfway = grasp.moved_to(middle).wall
      straight = between(walls[walls.size - 1].handles, wall.handles, 0.5)
      if distance_between(halfway.handles, straight) > most_straying {
        ahead.extend([(place, wall), (middle, halfway)])
        continue
      }
    }

    reached = place
    walls.push(wall)
  }

  walls
}
