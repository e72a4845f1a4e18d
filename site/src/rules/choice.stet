// The closed path that the person has chosen, if any.
import ./bending { Percent, eased }
import ./follow { followed }
import ./wall { Wall }

// Only a path's bounces are kept, so it can't be shown without being retraced.
type Course = through(List<F64>) | lost

// A path that has merged or ceased can't be followed back. So it's only ever followed away from its
// home, which is the Bend that it was chosen at, and its course at each Bend is kept.
pub type Choice { home: Percent = 100, courses: Map<Percent, Course> = Map() }

pub fn Choice.unmade() -> Choice { Choice {} }

pub fn Choice.of(home: Percent, phases: [F64]) -> Choice { starting(home, :through(phases)) }

// A path was chosen, but it didn't last as far as this wall.
pub fn Choice.lost(home: Percent) -> Choice { starting(home, :lost) }

// What's left of a path on the first of these walls, once it's been followed to the last.
pub fn Choice.carried(home: Percent, phases: [F64], walls: [Wall]) -> Choice {
  starting(home, course_after(phases, walls))
}

fn starting(home: Percent, course: Course) -> Choice {
  Choice { home, courses: Map.of([home], bend => (bend, course)) }
}

fn course_after(phases: [F64], walls: [Wall]) -> Course {
  if followed(phases, walls) is some(there) { :through(there) } else { :lost }
}

// It's still made while its path is lost.
pub fn Choice.is_made(self) -> Bool { @courses.has(@home) }

// The path's bounces at a Bend that it has been followed to, unless it's lost there.
pub fn Choice.phases_at(self, bend: Percent) -> List<F64>? {
  if @courses.get(bend) is some(:through(phases)) { phases } else { none }
}

// Follows the path as far as this Bend, 1% at a time.
pub fn Choice.follow(edit self, design: Wall, goal: Percent) {
  // A Bend that has been reached keeps its path, and this one is reached.
  claim every bend, course in old @courses { identical(@courses.get(bend), some(course)) }
  claim @home == old @home and if old @is_made() { @courses.has(goal) }

  step = if goal < @home { -1 } else { 1 }
  for count in 0..(goal - @home).abs() {
    invariant if old @is_made() { @courses.has(Percent(@home + count * step)) }

    (from, to) = (Percent(@home + count * step), Percent(@home + (count + 1) * step))
    if @courses.has(to) { continue }
    course = @courses.get(from) else return
    @courses[to] = match course {
      :through(phases) => course_after(phases, [eased(design, from), eased(design, to)])
      :lost => :lost
    }
  }
}
