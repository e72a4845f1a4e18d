// The search for closed paths. It rests on Birkhoff's observation that a polygon in the wall is a
// billiard path just when sliding any of its corners leaves its length unchanged, to first order.
// Nothing here is trusted, since the catalog retraces each path before listing it.
import math { tau }
import random
import ./bounce { Shot }
import ./catalog { Catalog }
import ./cycle { Period }
import ./families { family_members, has_families }
import ./matrix { Matrix, largest }
import ./polygon { Slopes, slopes_of_length }
import ./scatter { scattered }
import ./wall { Wall }

const stars_for_each_turn = 16
const open_path_count = 900
const most_paths_to_shake = 40
const shakes_for_each_path = 24
const most_steps = 40
const longest_step = 0.3

// Adds all the paths that can be found.
pub fn search(take catalog: Catalog) -> Catalog {
  claim result.grew_from(old catalog)

  try_each(edit catalog, stars(catalog.period))
  if has_families(catalog.wall, catalog.period) {
    try_each(edit catalog, family_members(catalog.wall, catalog.period))
    return catalog
  }

  try_each(edit catalog, open_paths(catalog.wall, catalog.period))
  for index in 0..min(catalog.cycles.size, most_paths_to_shake) {
    try_each(edit catalog, shaken(catalog.cycles[index].phases))
  }

  catalog
}

fn try_each(edit catalog: Catalog, guesses: [List<F64>]) {
  claim catalog.grew_from(old catalog)

  for guess in guesses {
    if settle(catalog.wall, guess) is some(phases) { catalog.propose(phases) }
  }
}

// The circle's own closed paths, which every oval has bent copies of.
fn stars(period: Period) -> List<List<F64>> {
  var guesses = List<List<F64>>()
  for turns in 1..=period / 2 {
    for variant in 0..stars_for_each_turn {
      start = F64(variant) / F64(stars_for_each_turn)
      guesses.push(List.filled_by(period, step => tau * (start + F64(step * turns)) / F64(period)))
    }
  }

  guesses
}

// Real shots, which lead to the paths that a circle doesn't have. Those that go clockwise would
// only find the same paths backward.
fn open_paths(wall: Wall, period: Period) -> List<List<F64>> {
  List.filled_by(open_path_count, index => {
    place = scattered(index)
    start = Shot.near(place.x, place.y.acos().to_degrees()).start(wall)
    start.path(wall, period - 1).map(bounce => bounce.phase)
  })
}

// New paths are born by splitting off from old ones, so they often lie close beside them.
fn shaken(phases: [F64]) -> List<List<F64>> {
  var noise = random.new(1), guesses = List<List<F64>>()
  for _ in 0..shakes_for_each_path {
    guesses.push(phases.map(phase => phase + longest_step * (2.0 * noise.float() - 1.0)))
  }

  guesses
}

// Slides a polygon's corners by Newton's method, until its length has no slope left.
fn settle(wall: Wall, guess: [F64]) -> List<F64>? {
  var phases: List<F64> = guess
  for count in 0..most_steps {
    slopes = try slopes_of_length(wall.curve, phases)
    if slopes.is_level() {
      return if count == 0 { phases } else { polished(wall, phases) else phases }
    }

    phases = try stepped(phases, slopes)
  }

  none
}

// On a table that's nearly round, the slope is tiny even some way from the true path. Two more
// steps close that gap, so that two answers for one path aren't taken for two paths.
fn polished(wall: Wall, settled: [F64]) -> List<F64>? {
  var phases: List<F64> = settled
  for _ in 0..2 {
    phases = try stepped(phases, try slopes_of_length(wall.curve, phases))
  }

  if (try slopes_of_length(wall.curve, phases)).is_level() { phases } else { none }
}

fn stepped(phases: [F64], slopes: Slopes) -> List<F64>? {
  step = try damped(slopes.second, phases.size, largest(slopes.first) / 2.0).solve(slopes.first)
  scale = min(1.0, longest_step / largest(step))
  List.filled_by(phases.size, index => phases[index] - scale * step[index])
}

// Along a family of equal paths the matrix is singular, and this keeps the step finite there.
fn damped(take matrix: Matrix, size: Size, amount: F64) -> Matrix {
  for index in 0..size { matrix.add(index, index, -amount) }
  matrix
}
