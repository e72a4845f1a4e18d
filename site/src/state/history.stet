// Undo and redo. A step ends when the scene comes to rest, so a drag or a held key makes just one.
// A change to the talk, or showing a slide, is a step by itself.
import extra/undo
import ../rules/choice { Choice }
import ../rules/scene { Scene }
import ./drag
import ./setup
import ./slides { Change }

const rest = 400ms

// The scene as it was at the end of a step, the path that was last chosen on it, and what else that
// step did.
data Step { scene: Scene, choice: Choice, change: Change? = none }

var latest = Step { scene: setup.scene, choice: setup.choice }
var steps = undo.History<Step>.new(max_steps: 200)

// The slide whose caption the latest step is still taking keys for.
var typing_in: Int? = none

pub live can_undo = @steps.can_undo() or setup.scene != @latest.scene
pub live can_redo = @steps.can_redo() and setup.scene == @latest.scene

task watch {
  run while drag.grip is none and not setup.dissolve.running
  restart on setup.scene

  await sleep(rest)
  end_step()
}

// Call this before a change that would wipe out a wall, since the wall may not have come to rest.
pub fn end_step() {
  if setup.scene != @latest.scene { push(Step { scene: setup.scene, choice: setup.choice }) }
  keep_choice()
}

// A choice of path belongs to the wall and the period, and isn't a step. So undoing a change to the
// shot or the talk leaves it alone.
pub fn keep_choice() {
  if Scene { ..setup.scene, shot: @latest.scene.shot } == @latest.scene {
    @latest.choice = setup.choice
  }
}

fn push(step: Step) {
  end_typing()
  @steps.record(@latest)
  @latest = step
}

// Call this before the change's setting is put on the page.
pub fn record(change: Change) {
  if change.before == change.after { return }
  end_step()
  shown = change.after.setting
  push(Step {
    scene: shown?.scene else setup.scene,
    choice: shown?.choice() else setup.choice,
    change,
  })
}

// The keys of one caption make one step, unless something else comes between them.
pub fn record_typing(id: Int, change: Change) {
  if change.before == change.after { return }
  if @typing_in == id and edit @latest.change is some(begun) and begun.after == change.before {
    begun.after = change.after
  } else {
    record(change)
    @typing_in = id
  }
}

pub fn end_typing() { @typing_in = none }

pub fn go_back() {
  finish()
  undone = copy @latest.change
  if @steps.undo(edit @latest) and undone is some(change) {
    slides.retake(change.after, change.before)
  }

  // What a slide replaced comes back whole, and a setting has its path at just one Bend.
  if undone?.before.setting is none { keep_choice() }
  setup.restore(@latest.scene, @latest.choice)
}

pub fn go_forward() {
  finish()
  if @steps.redo(edit @latest) and @latest.change is some(change) {
    slides.retake(change.before, change.after)
  }

  keep_choice()
  setup.restore(@latest.scene, @latest.choice)
}

fn finish() {
  drag.let_go()
  end_typing()
  end_step()
}
