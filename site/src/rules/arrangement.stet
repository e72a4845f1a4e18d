// A scene with the path that's chosen on it. It's what Undo and Escape bring back, and each change
// to the scene says here what becomes of the path.
import ./bending { Percent }
import ./bounce { Shot }
import ./catalog { Catalog }
import ./choice { Choice }
import ./cycle { Period }
import ./follow { walls_along }
import ./pulling { Grasp }
import ./scene { Scene }
import ./wall { Wall }

pub type Arrangement { pub readonly scene: Scene, pub readonly choice: Choice }

// No path is chosen at first.
pub fn Arrangement.new(scene: Scene) -> Arrangement {
  Arrangement { scene, choice: Choice.unmade() }
}

pub fn Arrangement.set_choice(edit self, choice: Choice) { @choice = choice }

// A path doesn't depend on the shot, so two arrangements that differ only in that can share one.
pub fn Arrangement.has_same_paths_as(self, other: Arrangement) -> Bool {
  Scene { ..@scene, shot: other.scene.shot } == other.scene
}

pub fn Arrangement.aim(edit self, shot: Shot) { @scene.shot = shot }

pub fn Arrangement.set_period(edit self, period: Period) {
  if period != @scene.period { @choice = Choice.unmade() }
  @scene.period = period
}

pub fn Arrangement.set_bend(edit self, bend: Percent) {
  @choice.follow(@scene.design, bend)
  @scene.bend = bend
}

// Choosing the table that's already there only changes Bend.
pub fn Arrangement.choose_table(edit self, design: Wall) {
  if design == @scene.design { @choice.follow(design, 100) } else { @choice = Choice.unmade() }
  @scene = Scene { ..@scene, design, bend: 100 }
}

// A handle has moved to make this wall. `before` has the wall that was in play, and the chosen path
// on it. A path that was lost there stays lost, since the walls that it lasted on have gone.
pub fn Arrangement.reshape(edit self, design: Wall, grasp: Grasp, before: Catalog) {
  if before.cycles.first() is some(cycle) {
    @choice = Choice.carried(100, cycle.phases, walls_along(before.wall, design, grasp))
  } else if @choice.is_made() {
    @choice = Choice.lost(100)
  }

  @scene = Scene { ..@scene, design, bend: 100 }
}
