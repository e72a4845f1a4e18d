// The closed path that the person has chosen, if any.
import ./catalog { Catalog }
import ./cycle { Period }
import ./follow { followed }
import ./wall { Wall }

// Only its bounces are kept, so it can't be shown without being retraced. It has none once it's lost.
pub type Choice { pub readonly is_made: Bool = false, phases: List<F64>? = none }

pub fn Choice.unmade() -> Choice { Choice {} }

pub fn Choice.of(phases: List<F64>?) -> Choice { Choice { is_made: true, phases } }

pub fn Choice.follow(edit self, from: Wall, to: Wall) {
  if @phases is some(phases) { @phases = followed(phases, [from, to]) }
}

// A list of just the path, which is empty if there's none or it doesn't close on this wall.
pub fn Choice.retraced(self, wall: Wall, period: Period) -> Catalog {
  claim identical(result.wall, wall) and result.period == period and result.cycles.size <= 1

  var catalog = Catalog(wall, period)
  if @phases is some(phases) { catalog.propose(phases) }
  catalog
}
