// What a pointer is dragging, on the table or on the chart. Points are in the table's own units, or
// in the chart's.
import ../rules/aim
import ../rules/portrait { shot_at }
import ../rules/vector { Vector }
import ./setup

pub type Grip = ball | arrow | chart

// The offset leads from the pointer to the middle of what it holds, so that nothing jumps.
data Hold { grip: Grip, pointer: Int, offset: Vector = Vector {} }

var hold: Hold? = none

pub live grip = @hold?.grip

// Takes hold of the nearest handle that's within `reach`. A press anywhere else aims the shot.
pub fn press_table(pointer: Int, point: Vector, reach: F64) {
  if @hold is not none { return }
  near = handles().filter(((_, place)) => place.distance_to(point) <= reach)
  if near.min_by(((_, place)) => place.distance_to(point)) is some((grip, place)) {
    @hold = Hold { grip, pointer, offset: place - point }
  } else {
    @hold = Hold { grip: :arrow, pointer }
    move(pointer, point)
  }
}

fn handles() -> List<(Grip, Vector)> {
  [(:ball, setup.shot.start(setup.wall).point), (:arrow, aim.arrow_tip(setup.wall, setup.shot))]
}

pub fn press_chart(pointer: Int, point: Vector) {
  if @hold is not none { return }
  @hold = Hold { grip: :chart, pointer }
  move(pointer, point)
}

pub fn move(pointer: Int, point: Vector) {
  held = @hold else return
  if held.pointer != pointer { return }
  target = point + held.offset
  match held.grip {
    :ball => setup.aim(aim.slid_toward(setup.wall, setup.shot, target))
    :arrow => setup.aim(aim.aimed_at(setup.wall, setup.shot, target))
    :chart => setup.aim(shot_at(target))
  }
}

pub fn release(pointer: Int) {
  if @hold?.pointer == pointer { @hold = none }
}
