// The list of closed paths, which a worker keeps up with the wall.
import worker
import ../rules/catalog { Catalog }
import ../rules/search { search }
import ../rules/wall { Wall }
import ./chosen
import ./setup

// While a search is running, this is still the list for an earlier wall or period.
pub var found: Catalog? = none

// How often the scene had been replaced when that list's search began.
var replacements_at_search = 0

pub live is_searching =
  not (@found is some(catalog) and is_current(catalog) and has_chosen(catalog))

fn is_current(catalog: Catalog) -> Bool {
  catalog.wall == setup.wall and catalog.period == setup.period
}

// A slide can bring a path that the last search of its wall missed.
fn has_chosen(catalog: Catalog) -> Bool {
  chosen.path is none or catalog.cycles.any(cycle => chosen.matches(cycle))
}

// Each search starts from the chosen path, so that it's never missing from the list.
task keep_up {
  loop {
    await until @is_searching
    (start, replacements) = (chosen.catalog, setup.replacements)
    @found = await worker.run(() => search(start)) else search(start)
    @replacements_at_search = replacements
  }
}

// The list's own wall. If that's an earlier one, its paths only carry on if it was bent into the
// wall that's in play, and so there's none once it has been replaced.
pub fn wall_to_follow_from() -> Wall? {
  listed = try @found
  is_bent = listed.period == setup.period and @replacements_at_search == setup.replacements
  if is_current(listed) or is_bent { listed.wall } else { none }
}
