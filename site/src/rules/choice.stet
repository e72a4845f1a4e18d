// The closed path that the person has chosen, if any.
import ./bending { Percent, eased }
import ./catalog { Catalog }
import ./cycle { Period }
import ./follow { followed }
import ./wall { Wall }

// Only a path's bounces are kept, so it can't be shown without being retraced.
type Course = through(List<F64>) | lost

// A path that has merged or ceased can't be followed back. So it's only ever followed away from its
// home, which is the Bend that it was chosen at, and its course at each Bend is kept.
pub type Choice { home: Percent = 100, courses: Map<Percent, Course> = Map() }

pub fn Choice.unmade() -> Choice { Choice {} }

// With no phases, it's a path that has been lost.
pub fn Choice.of(home: Percent, phases: List<F64>?) -> Choice {
  Choice { home, courses: Map.of([home], bend => (bend, course_of(phases))) }
}

fn course_of(phases: List<F64>?) -> Course {
  if phases is some(found) { :through(found) } else { :lost }
}

pub fn Choice.is_made(self) -> Bool { @courses.has(@home) }

// Follows the path as far as this Bend, 1% at a time.
pub fn Choice.follow(edit self, design: Wall, goal: Percent) {
  // A Bend that has been reached keeps its path, and this one is reached.
  claim every bend, course in old @courses { identical(@courses.get(bend), some(course)) }
  claim @home == old @home and if old @is_made() { @courses.has(goal) }

  step = if goal < @home { -1 } else { 1 }
  for count in 0..(goal - @home).abs() {
    invariant if old @is_made() { @courses.has(Percent(@home + count * step)) }

    (from, to) = (Percent(@home + count * step), Percent(@home + (count + 1) * step))
    if @courses.has(to) { continue }
    course = @courses.get(from) else return
    @courses[to] = match course {
      :through(phases) => course_of(followed(phases, [eased(design, from), eased(design, to)]))
      :lost => :lost
    }
  }
}

// A list of just the path at this Bend, which is empty if there's none or it doesn't close on the
// wall.
pub fn Choice.retraced(self, bend: Percent, wall: Wall, period: Period) -> Catalog {
  claim identical(result.wall, wall) and result.period == period and result.cycles.size <= 1

  var catalog = Catalog(wall, period)
  if @courses.get(bend) is some(:through(phases)) { catalog.propose(phases) }
  catalog
}
