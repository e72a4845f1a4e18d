// What a pointer is dragging, on the table or on the chart. Points are in the table's own units, or
// in the chart's.
import ../rules/aim
import ../rules/arrangement { Arrangement }
import ../rules/curve { Handle }
import ../rules/portrait { shot_at }
import ../rules/pulling { Grasp, Motion, Outcome }
import ../rules/vector { Vector }
import ./history
import ./setup

// This comes last, so that setup.stet starts before the files whose first values it gives.
import ./chosen

pub type Grip = ball | arrow | wall(Handle) | chart

// The offset leads from the pointer to the middle of what it holds, so that nothing jumps. Each
// move bends the wall afresh from how it was at the press, so a handle can be taken back.
data Hold { grip: Grip, pointer: Int, before: Arrangement, offset: Vector }

var hold: Hold? = none

// How the latest move of a wall's handle went.
pub var outcome = Outcome.bent

pub live grip = @hold?.grip
pub live holds_handle = @grip is some(:ball | :arrow | :wall(_))

// Takes hold of the nearest handle that's within `reach`. A press anywhere else aims the shot.
pub fn press_table(pointer: Int, point: Vector, reach: F64) {
  if @hold is not none { return }
  history.end_step()
  near = handles().filter(((_, place)) => place.distance_to(point) <= reach)
  if near.min_by(((grip, place)) => place.distance_to(point) + handicap(grip))
      is some((grip, place)) {
    take_hold(grip, pointer, offset: place - point)
  } else {
    take_hold(:arrow, pointer)
    move(pointer, point)
  }
}

fn take_hold(grip: Grip, pointer: Int, offset: Vector = Vector {}) {
  @hold = Hold { grip, pointer, before: setup.arrangement, offset }
}

// The ball is drawn over the wall's handles, so it wins a close call.
fn handicap(grip: Grip) -> F64 {
  if grip is :wall(_) { 0.025 } else { 0.0 }
}

fn handles() -> List<(Grip, Vector)> {
  var handles: List<(Grip, Vector)> = [
    (:ball, setup.shot.start(setup.wall).point),
    (:arrow, aim.arrow_tip(setup.wall, setup.shot)),
  ]
  for handle, point in setup.wall.handles { handles.push((:wall(handle), point)) }
  handles
}

pub fn press_chart(pointer: Int, point: Vector) {
  if @hold is not none { return }
  take_hold(:chart, pointer)
  move(pointer, point)
}

// With Shift held, a wall's handle only stretches the table.
pub fn motion_with(shift: Bool) -> Motion {
  if shift { :stretch } else { :pull }
}

pub fn move(pointer: Int, point: Vector, motion: Motion = :pull) {
  held = @hold else return
  if held.pointer != pointer { return }
  target = point + held.offset
  match held.grip {
    :ball => setup.aim(aim.slid_toward(setup.wall, setup.shot, target))
    :arrow => setup.aim(aim.aimed_at(setup.wall, setup.shot, target))
    :wall(handle) => move_handle(Grasp { wall: held.before.scene.wall(), handle, motion }, target)
    :chart => setup.aim(shot_at(target))
  }
}

pub fn step_handle(handle: Handle, step: Vector, motion: Motion) {
  // The eased wall is about to take the place of the one that was drawn.
  if setup.bend < 100 { history.end_step() }
  move_handle(Grasp { wall: setup.wall, handle, motion }, setup.wall.handles[handle] + step)
}

fn move_handle(grasp: Grasp, target: Vector) {
  // A mere click mustn't reset the Bend slider.
  if target.distance_to(setup.wall.handles[grasp.handle]) < 1e-9 { return }
  pulled = grasp.moved_to(target)
  setup.reshape(pulled.wall, grasp, chosen.catalog)
  report(pulled.outcome)
}

action report(outcome: Outcome) {
  restart if running

  @outcome = outcome
  await sleep(3s)
  @outcome = :bent
}

pub fn release(pointer: Int) {
  if @hold?.pointer == pointer { let_go() }
}

pub fn interrupt(pointer: Int) {
  if @hold?.pointer == pointer { cancel() }
}

pub fn let_go() { @hold = none }

// Ends the drag, and puts everything back as it was.
pub fn cancel() {
  if @hold.take() is some(held) { setup.restore(held.before) }
}
