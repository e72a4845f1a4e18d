// The closed paths: the list of those that were found, and the one that's chosen.
import worker
import ../rules/catalog { Catalog, share_a_card }
import ../rules/cycle { Cycle, is_same_path }
import ../rules/search { carried_over, search }
import ./play
import ./setup

pub const nudge_degrees = 1.0

// While a search is running, this is still the list for an earlier wall or period.
pub var found: Catalog? = none

// The chosen path is in a catalog of its own, so that it's retraced whenever the wall moves.
var pinned = Catalog(setup.wall, setup.period)

pub live chosen: Cycle? = @pinned.cycles.first()

pub live is_searching =
  not (@found is some(catalog) and is_current(catalog) and has_chosen(catalog))

fn is_current(catalog: Catalog) -> Bool {
  catalog.wall == setup.wall and catalog.period == setup.period
}

// A slide can bring a path that the last search of its wall missed.
fn has_chosen(catalog: Catalog) -> Bool {
  @chosen is none or catalog.cycles.any(cycle => is_chosen(cycle))
}

// Each search starts from the chosen path, so that it's never missing from the list.
task keep_up {
  loop {
    await until @is_searching and is_current(@pinned)
    start = @pinned
    @found = await worker.run(() => search(start)) else search(start)
  }
}

task follow_wall {
  restart on setup.wall, setup.period

  // A slide's path comes with its wall, and mustn't be moved.
  if not is_current(@pinned) { pin(@chosen) }
}

pub fn restore(pinned: Catalog) { @pinned = pinned }

fn pin(cycle: read Cycle?) {
  empty = Catalog(setup.wall, setup.period)
  @pinned = if cycle is some(earlier) { carried_over(empty, earlier) } else { empty }
}

// A search that began before the choice may have listed another member of the chosen path's family.
pub fn is_chosen(cycle: Cycle) -> Bool {
  @chosen is some(chosen)
    and (is_same_path(chosen.points, cycle.points) or share_a_card(chosen, cycle))
}

pub fn toggle(cycle: Cycle) {
  pin(if is_chosen(cycle) { none } else { cycle })
  shoot(0.0)
}

// Sends the ball along the chosen path, or this many degrees off it.
pub fn shoot(error: F64) {
  cycle = @chosen else return
  setup.aim(cycle.shot.nudged(error))
  play.restart()
}
