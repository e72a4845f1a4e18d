// Undo and redo. A step ends when the scene comes to rest, so a drag or a held key makes just one.
import extra/undo
import ../rules/scene { Scene }
import ./drag
import ./setup

const rest = 400ms

// The scene as it was at the end of the latest step.
var settled = setup.scene
var steps = undo.History<Scene>.new(max_steps: 200)

pub live can_undo = @steps.can_undo() or setup.scene != @settled
pub live can_redo = @steps.can_redo() and setup.scene == @settled

task watch {
  run while drag.grip is none and not setup.dissolve.running
  restart on setup.scene

  await sleep(rest)
  end_step()
}

// Call this before a change that would wipe out a wall, since the wall may not have come to rest.
pub fn end_step() {
  if setup.scene == @settled { return }
  @steps.record(@settled)
  @settled = setup.scene
}

pub fn go_back() {
  drag.let_go()
  end_step()
  @steps.undo(edit @settled)
  setup.restore(@settled)
}

pub fn go_forward() {
  drag.let_go()
  end_step()
  @steps.redo(edit @settled)
  setup.restore(@settled)
}
