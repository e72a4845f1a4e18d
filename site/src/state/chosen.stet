// The chosen closed path: what it is on the wall as it stands, and how it's chosen and shot along.
import ../rules/catalog { Catalog, share_a_card }
import ../rules/choice { Choice }
import ../rules/cycle { Cycle, is_same_path }
import ./closed
import ./play
import ./setup

pub const nudge_degrees = 1.0

// This is a value by itself, so that aiming the shot doesn't retrace the path.
live phases = setup.arrangement.choice.phases_at(setup.bend)

// The path is only ever read from a catalog, so it's retraced whenever the wall moves.
pub live catalog = Catalog.of_path(setup.wall, setup.period, @phases)

pub live path: Cycle? = @catalog.cycles.first()
pub live is_lost = setup.arrangement.choice.is_made() and @path is none

// Whether a listed path's card stands for the chosen one. A search that began before the choice may
// have listed another member of its family.
pub fn matches(listed: Cycle) -> Bool {
  @path is some(path) and (is_same_path(path.points, listed.points) or share_a_card(path, listed))
}

// Chooses a listed path, or puts it away if it's the chosen one.
pub fn toggle(listed: Cycle) {
  if matches(listed) { return setup.set_choice(Choice.unmade()) }
  from = closed.wall_to_follow_from() else return
  setup.set_choice(Choice.carried(setup.bend, listed.phases, [from, setup.wall]))
  shoot(0.0)
}

// Sends the ball along the path, or this many degrees off it.
pub fn shoot(error: F64) {
  cycle = @path else return
  setup.aim(cycle.shot.nudged(error))
  play.restart()
}
