import random
import ./bending { eased }
import ./catalog { Catalog }
import ./cycle { Cycle, is_same_path }
import ./hard_walls { Tug, mangled }
import ./matrix { Matrix }
import ./pulling { pull, stretch }
import ./search { search }
import ./shapes { Shape }

// The model moves the wall in this many equal parts, and mends the path's angles after each. It
// shares only the curve and the solving of equations with the code that it checks.
const parts = 1500

// Parts of that size can't tell a path that's moving fast from one that has jumped.
type Fate = carries_on(List<Vector>) | ceases | unclear

fn fate_of(cycle: Cycle, curves: [Curve]) -> Fate {
  var phases = copy cycle.phases
  var is_clear = true
  for curve in curves {
    next = mended(curve, phases) else return :ceases
    for index, phase in next {
      if (phase - phases[index]).abs() > 0.1 { return :ceases }
      if (phase - phases[index]).abs() > 0.015 { is_clear = false }
    }

    phases = next
  }

  points = phases.map(phase => curves[curves.size - 1].at(phase).point)
  if is_repeat(points) { :ceases } else if is_clear { :carries_on(points) } else { :unclear }
}

fn mended(curve: Curve, guess: [F64]) -> List<F64>? {
  var phases: List<F64> = guess
  for _ in 0..30 {
    errors = angle_errors(curve, phases)
    if errors.all(error => error.abs() < 1e-11) { return phases }
    var by_phase = Matrix(phases.size)
    for column in 0..phases.size {
      var moved = copy phases
      moved[column] += 1e-7
      for row, error in angle_errors(curve, moved) {
        by_phase.add(row, column, (error - errors[row]) / 1e-7)
      }
    }

    for index, step in try by_phase.solve(errors) { phases[index] -= step.clamp(-0.02, 0.02) }
  }

  none
}

// At each corner, the angle at which the ball arrives, less the angle at which it leaves.
fn angle_errors(curve: Curve, phases: [F64]) -> List<F64> {
  spots = phases.map(phase => curve.at(phase))
  List.filled_by(spots.size, index => {
    (spot, size) = (spots[index], spots.size)
    (spot.point - spots[(index + size - 1) % size].point).angle_to(spot.velocity)
      - spot.velocity.angle_to(spots[(index + 1) % size].point - spot.point)
  })
}

fn slowly(handles_at: fn(F64) -> Handles) -> List<Curve> {
  List.filled_by(parts, part => Curve.through(handles_at(F64(part + 1) / F64(parts))))
}

// What the page would show for a path, after these walls.
fn listed_after(cycle: Cycle, walls: [Wall]) -> List<Cycle> {
  var catalog = Catalog(walls[walls.size - 1], cycle.points.size)
  if followed(cycle.phases, walls) is some(phases) { catalog.propose(phases) }
  catalog.cycles
}

// Compares a few of a wall's paths with the model, and gives how many of them it was clear about.
fn compare(walls: [Wall], curves: [Curve], edit dice: random.Rng) -> Int {
  var cycles = search(Catalog(walls[0], 2 + dice.below(7))).cycles
  dice.shuffle(edit cycles)
  var clear = 0
  for cycle in cycles[..min(cycles.size, 4)] {
    found = listed_after(cycle, walls)
    match fate_of(cycle, curves) {
      :carries_on(points) => expect found.any(path => is_same_path(path.points, points))
      :ceases => expect found.is_empty()
      :unclear => continue
    }

    clear += 1
  }

  clear
}

// Half of these keep their table's symmetry, under which paths merge and split.
fn some_wall(edit dice: random.Rng) -> Wall {
  tug = Tug { handle: dice.below(8), x: 3, y: -2, motion: :pull }
  mangled(Shape.all[2 + dice.below(5)], if dice.below(2) == 0 { [tug] } else { [] })
}

test "one move of a handle, of any size, takes a path where a very slow move does" {
  set_time_limit(120s)
  var dice = random.new(each(1, 2, 3)), clear = 0
  for size in [0.02, 0.02, 0.02, 0.1, 0.3, 0.8] {
    (wall, handle) = (some_wall(edit dice), dice.below(8))
    step = Vector { x: size }.turned(tau * F64(dice.below(8)) / 8.0)
    curves = slowly(share => pull(wall, handle, wall.handles[handle] + step * share).wall.handles)
    to = pull(wall, handle, wall.handles[handle] + step).wall
    walls = walls_along(wall, to, Grasp { wall, handle, motion: :pull })
    clear += compare(walls, curves, edit dice)
  }

  expect clear >= 12
}

test "one move of Bend, of any size, takes a path where a very slow move does" {
  set_time_limit(120s)
  var dice = random.new(each(1, 2, 3)), clear = 0
  for bend in [99, 90, 75, 60, 50, 40] {
    from = some_wall(edit dice)
    to = eased(from, bend)
    clear += compare(
      [from, to],
      slowly(share => between(from.handles, to.handles, share)),
      edit dice,
    )
  }

  expect clear >= 12
}

test "a path that merges with its mirror image carries on as the path between them" {
  racetrack = Shape.racetrack.wall()
  stable = search(Catalog(racetrack, 4)).cycles.filter(cycle => cycle.trace.is_near(0.5213, 1e-4))
  ends = stable.flat_map(cycle => listed_after(cycle, [racetrack, eased(racetrack, 40)]))
  expect stable.size == 4 and ends.size == 4
  expect ends.all(end => ends.count(other => is_same_path(other.points, end.points)) >= 2)
}

test "an ellipse's family is followed as it's stretched, and into a path that it splits into" {
  ellipse = Shape.ellipse.wall()
  target = ellipse.handles[1] + Vector { x: 0.02 }
  to = each(pull(ellipse, 1, target), stretch(ellipse, 1, target)).wall
  for family in search(Catalog(ellipse, each(3, 4, 7, 12))).cycles {
    expect listed_after(family, [ellipse, to]).map(cycle => cycle.turns()) == [family.turns()]
  }
}

test "a wall that doesn't move leaves a path alone, to the last digit" {
  egg = Shape.egg.wall()
  for cycle in search(Catalog(egg, 7)).cycles { expect listed_after(cycle, [egg, egg]) == [cycle] }
}

test "an ellipse's long axis is followed to the egg's" {
  ellipse = Shape.ellipse.wall()
  axis = search(Catalog(ellipse, 2)).cycles.max_by(cycle => cycle.length()) else panic("it has two")
  expect listed_after(axis, [ellipse, Shape.egg.wall()]).map(cycle => cycle.length().to_fixed(9))
    == ["5.360000000"]
}

// Such a wall's many paths are barely held in place, so the first millionth of a step moves them
// all. Most cease in pairs, and a lopsided step merges none.
test "on a wall that's nearly a circle, a handle's step leaves just the paths that carry on" {
  (shape, bend, period) =
    each((Shape.cushion, 1, 3), (Shape.cushion, 4, 5), (Shape.plectrum, 8, 11))
  from = eased(shape.wall(), bend)
  to = pull(from, 1, from.handles[1] + Vector { x: 0.019, y: 0.005 }).wall
  labeled = search(Catalog(from, period)).cycles.filter(cycle => cycle.stability() != :neutral)
  ends = labeled.flat_map(cycle => listed_after(cycle, [from, to]))
  expect ends.all(end => ends.count(other => is_same_path(other.points, end.points)) == 1)
  for cycle in labeled { expect ends.count(end => end.turns() == cycle.turns()) >= 2 }
}

test "a path that merges into a shorter one, repeated, has ceased" {
  plectrum = Shape.plectrum.wall()
  bow_ties = search(Catalog(plectrum, 4)).cycles.filter(cycle => cycle.turns() == 2)
  expect bow_ties.size == 9
  for cycle in bow_ties {
    expect listed_after(cycle, [plectrum, eased(plectrum, 85)]).size == 1
    expect followed(cycle.phases, [plectrum, eased(plectrum, 84)]) is none
  }
}

test "the walls along a pull keep within half a pixel of a slow one, as it turns into a stretch" {
  (wall, handle) = (each(Shape.egg, Shape.racetrack).wall(), each(1, 2))
  (start, step) = (wall.handles[handle], each(Vector { y: -0.5 }, Vector { x: -0.4, y: -0.3 }))
  end = pull(wall, handle, start + step)
  walls = walls_along(wall, end.wall, Grasp { wall, handle, motion: :pull })
  expect end.outcome == :stretched and walls[0] == wall and walls.last() == end.wall
  expect walls.size < 20
  for leg in 1..walls.size {
    for share in [0.25, 0.5, 0.75] {
      handles = between(walls[leg - 1].handles, walls[leg].handles, share)
      expect distance_between(handles, pull(wall, handle, handles[handle]).wall.handles) < 0.0025
    }
  }
}
