// The closed paths: the list of those that were found, and the one that's chosen.
import worker
import ../rules/catalog { Catalog, share_a_card }
import ../rules/choice { Choice }
import ../rules/cycle { Cycle, is_same_path }
import ../rules/search { search }
import ./play
import ./setup

pub const nudge_degrees = 1.0

// While a search is running, this is still the list for an earlier wall or period.
pub var found: Catalog? = none

// How often the scene had been replaced when that list's search began.
var replacements_at_search = 0

pub live chosen: Cycle? = setup.pinned.cycles.first()
pub live is_lost = setup.choice.is_made() and @chosen is none

pub live is_searching =
  not (@found is some(catalog) and is_current(catalog) and has_chosen(catalog))

fn is_current(catalog: Catalog) -> Bool {
  catalog.wall == setup.wall and catalog.period == setup.period
}

// A slide can bring a path that the last search of its wall missed.
fn has_chosen(catalog: Catalog) -> Bool {
  @chosen is none or catalog.cycles.any(cycle => is_chosen(cycle))
}

// Each search starts from the chosen path, so that it's never missing from the list.
task keep_up {
  loop {
    await until @is_searching
    (start, replacements) = (setup.pinned, setup.replacements)
    @found = await worker.run(() => search(start)) else search(start)
    @replacements_at_search = replacements
  }
}

// A search that began before the choice may have listed another member of the chosen path's family.
pub fn is_chosen(cycle: Cycle) -> Bool {
  @chosen is some(chosen)
    and (is_same_path(chosen.points, cycle.points) or share_a_card(chosen, cycle))
}

pub fn toggle(cycle: Cycle) {
  if is_chosen(cycle) { return setup.set_choice(Choice.unmade()) }

  // The list may be an earlier wall's, and its paths only carry on if that was bent into this one.
  listed = @found else return
  is_bent = listed.period == setup.period and @replacements_at_search == setup.replacements
  if not (is_current(listed) or is_bent) { return }
  setup.set_choice(Choice.carried(setup.bend, cycle.phases, [listed.wall, setup.wall]))
  shoot(0.0)
}

// Sends the ball along the chosen path, or this many degrees off it.
pub fn shoot(error: F64) {
  cycle = @chosen else return
  setup.aim(cycle.shot.nudged(error))
  play.restart()
}
