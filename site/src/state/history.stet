// Undo and redo. A step ends when the scene comes to rest, so a drag or a held key makes just one.
// A change to the talk, or showing a slide, is a step by itself. Choosing a path isn't one.
import extra/undo
import ../rules/arrangement { Arrangement }
import ./drag
import ./setup
import ./slides { Change }

const rest = 400ms

// The scene at the end of a step, with the path that was last chosen on it, and what else that step
// did.
data Step { arrangement: Arrangement, change: Change? = none }

var latest = Step { arrangement: setup.arrangement }
var steps = undo.History<Step>.new(max_steps: 200)

// The slide whose caption the latest step is still taking keys for.
var typing_in: Int? = none

live is_mid_step = setup.scene != @latest.arrangement.scene

pub live can_undo = @steps.can_undo() or @is_mid_step
pub live can_redo = @steps.can_redo() and not @is_mid_step

task watch {
  run while drag.grip is none and not setup.dissolve.running
  restart on setup.scene

  await sleep(rest)
  end_step()
}

// Call this before a change that would wipe out a wall, since the wall may not have come to rest.
pub fn end_step() {
  if @is_mid_step {
    push(Step { arrangement: setup.arrangement })
  } else {
    @latest.arrangement = setup.arrangement
  }
}

// Gives the page's path to the latest step, unless that has another wall or number of bounces.
pub fn note_choice() {
  if @latest.arrangement.has_same_paths_as(setup.arrangement) {
    @latest.arrangement.set_choice(setup.arrangement.choice)
  }
}

fn push(step: Step) {
  end_typing()
  @steps.record(@latest)
  @latest = step
}

// Call this before the change's setting is put on the page.
pub fn record(change: Change) {
  if change.before == change.after { return }
  end_step()
  push(Step { arrangement: change.after.setting?.arrangement() else setup.arrangement, change })
}

// The keys of one caption make one step, unless something else comes between them.
pub fn record_typing(id: Int, change: Change) {
  if change.before == change.after { return }
  if @typing_in == id and edit @latest.change is some(begun) and begun.after == change.before {
    begun.after = change.after
  } else {
    record(change)
    @typing_in = id
  }
}

pub fn end_typing() { @typing_in = none }

pub fn go_back() {
  finish()
  undone = copy @latest.change
  if @steps.undo(edit @latest) and undone is some(change) {
    slides.retake(change.after, change.before)

    // Undoing a showing puts the page back from a setting, which has its path at only one Bend.
    // The step has it at every Bend that it reached, so here the step's path wins over the page's.
    // Otherwise a path that had merged or ceased on the way couldn't come back as itself.
    if change.before.setting is not none { return setup.restore(@latest.arrangement) }
  }

  return_to_latest()
}

pub fn go_forward() {
  finish()
  if @steps.redo(edit @latest) and @latest.change is some(change) {
    slides.retake(change.before, change.after)
  }

  return_to_latest()
}

// Undoing or redoing a change to just the shot or the talk leaves the page's path alone.
fn return_to_latest() {
  note_choice()
  setup.restore(@latest.arrangement)
}

fn finish() {
  drag.let_go()
  end_typing()
  end_step()
}
