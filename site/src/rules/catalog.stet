// The list of closed paths that the page shows. Anything may propose a path, and this decides.
import ./cycle { Cycle, Period, are_one_path, is_repeat, is_same_path, matches }
import ./polygon { doubt_in_trace, trace_round }
import ./vector { Vector }
import ./wall { Wall }

const two_pixels = 0.01

pub type Catalog {
  pub readonly wall: Wall,
  pub readonly period: Period,
  pub readonly cycles: List<Cycle>,
}
  // Every path has been retraced on this very wall.
  claim every cycle in @cycles { cycle.closes_on(@wall) }
  // All that's shown of it was worked out on this wall too.
  claim every cycle in @cycles { cycle.is_measured_on(@wall) and cycle.is_labeled_on(@wall) }
  // It has the chosen number of bounces, and doesn't close sooner.
  claim every cycle in @cycles { cycle.points.size == @period and not is_repeat(cycle.points) }
  // No path is listed twice.
  claim every later in 0..@cycles.size {
    every earlier in 0..later {
      not is_same_path(@cycles[earlier].points, @cycles[later].points)
    }
  }
  // Nor are two answers that may be for one path, given how far out each of them may be.
  claim every cycle in @cycles { cycle.is_blurred_on(@wall) }
  claim every later in 0..@cycles.size {
    every earlier in 0..later { not may_be_one_path(@cycles[earlier], @cycles[later]) }
  }
  // By Poncelet's theorem, an ellipse's paths come in families, apart from its two axes. They're
  // all neutral, and a family is known by its rotation and its length, so each is listed once.
  claim if @period >= 3 and @wall.is_ellipse() {
    every cycle in @cycles { cycle.stability() == :neutral and cycle.trace == 2.0 }
  }
  claim if @period >= 3 and @wall.is_ellipse() {
    every later in 0..@cycles.size {
      every earlier in 0..later {
        @cycles[earlier].turns() != @cycles[later].turns()
          or not @cycles[earlier].length().is_near(@cycles[later].length(), 1e-7)
      }
    }
  }

spec fn may_be_one_path(one: Cycle, other: Cycle) -> Bool {
  blur = one.blur + other.blur
  reach = if one.stability() == other.stability() { blur } else { min(blur, 0.01) }
  one.turns() == other.turns()
    and one.length().is_near(other.length(), 1e-7)
    and are_one_path(one.points, other.points, reach)
}

// It's a later state of the same list: its wall and its period are the same, and its paths have
// kept their places.
pub spec fn Catalog.grew_from(self, earlier: Catalog) -> Bool {
  identical(@wall, earlier.wall)
    and @period == earlier.period
    and @cycles.size >= earlier.cycles.size
    and every index, cycle in earlier.cycles { identical(@cycles[index], cycle) }
}

pub fn Catalog.new(wall: Wall, period: Period) -> Catalog { Catalog { wall, period, cycles: [] } }

// A list of just the path with these phases. It's empty if there are none, or if the path doesn't
// close on this wall as it is, since it isn't slid to fit.
pub fn Catalog.of_path(wall: Wall, period: Period, path: List<F64>?) -> Catalog {
  claim identical(result.wall, wall) and result.period == period
  claim result.cycles.size <= if path is none { 0 } else { 1 }

  var catalog = Catalog(wall, period)
  if path is some(phases) { catalog.propose(phases) }
  catalog
}

// Lists the path that bounces at these phases, if it really closes and is new.
pub fn Catalog.propose(edit self, phases: [F64]) {
  claim @grew_from(old self) and @cycles.size <= old @cycles.size + 1

  if phases.size != @period { return }

  // Most proposals are of known paths, and it would slow the search to retrace and label them all.
  if @is_known(phases.map(phase => @wall.curve.at(phase).point)) { return }
  cycle = Cycle.retraced(@wall, phases) else return
  if @is_known(cycle.points) { return }
  if @cycles.any(listed => share_a_card(listed, cycle)) { return }
  @cycles.push(cycle)
}

// The harm to avoid: a path is called stable or unstable, and rounding could have made it so.
pub proof fn no_label_is_in_doubt(catalog: Catalog, index: Size) {
  require index < catalog.cycles.size

  spec cycle = catalog.cycles[index]
  spec trace = trace_round(catalog.wall, cycle.phases)
  spec doubt = doubt_in_trace(catalog.wall, cycle.phases)
  claim if cycle.stability() == :stable {
    -2.0 < trace < 2.0 and doubt is some(error) and 2.0 - trace.abs() > error
  }

  claim if cycle.stability() == :unstable {
    trace.abs() > 2.0 and doubt is some(error) and trace.abs() - 2.0 > error
  }
}

// The opposite harm: a path is called neutral, though its trace is clearly on one side.
pub proof fn no_clear_label_is_withheld(catalog: Catalog, index: Size, error: F64) {
  require index < catalog.cycles.size and (catalog.period == 2 or not catalog.wall.is_ellipse())

  spec cycle = catalog.cycles[index]
  spec trace = trace_round(catalog.wall, cycle.phases)

  require doubt_in_trace(catalog.wall, cycle.phases) == some(error)

  claim if trace.abs() <= 1.999999 and 2.0 - trace.abs() > error { cycle.stability() == :stable }
  claim if trace.abs() >= 2.000001 and trace.abs() - 2.0 > error { cycle.stability() == :unstable }
}

// Whether a path is listed already, or is just a shorter one repeated.
fn Catalog.is_known(self, points: [Vector]) -> Bool {
  is_repeat(points) or @cycles.any(listed => is_same_path(listed.points, points))
}

// In a circle or an ellipse, a closed path can slide round the wall without changing its length.
// One path stands for each of those endless families. On a wall that's nearly one, a path can still
// slide as far as its blur.
pub fn share_a_card(one: Cycle, other: Cycle) -> Bool {
  claim if may_be_one_path(one, other) { result }

  // Only neutral paths share a card when they can be told apart.
  claim if result and (one.stability() != :neutral or other.stability() != :neutral) {
    may_be_one_path(one, other)
  }

  if not (one.length().is_near(other.length(), 1e-7) and one.turns() == other.turns()) {
    return false
  }

  blur = one.blur + other.blur

  // An answer that's too rough to have a label mustn't hide one that has, unless they look alike.
  if one.stability() != other.stability() {
    return matches(one.points, other.points, min(blur, two_pixels))
  }

  one.stability() == :neutral or matches(one.points, other.points, blur)
}

// The cycles' indexes, with the stable ones first, and then from the shortest to the longest.
pub fn Catalog.order(self) -> List<Int> {
  claim is_permutation(result, range_list(0, @cycles.size))

  var indexes = List.filled_by(@cycles.size, index => index)
  indexes.sort_by(index => rank(@cycles[index]))
  indexes
}

// Mirror images differ in length only by rounding, which mustn't make them swap places.
fn rank(cycle: Cycle) -> (Int, Int) {
  (Int(cycle.stability()), (cycle.length() * 1e7).round().to_int_clamped())
}
