// What the person has chosen: the wall, the shot, how soon a path has to close, and which path.
import router
import ../rules/bending { Percent, eased }
import ../rules/bounce { Shot }
import ../rules/catalog { Catalog }
import ../rules/choice { Choice }
import ../rules/cycle { Period }
import ../rules/follow { walls_along }
import ../rules/pulling { Grasp }
import ../rules/scene { Scene }
import ../rules/wall { Wall }
import ./history

const dissolve_step = 120ms

pub var scene = Scene.read(router.query("scene") else "") else Scene.opening()

// Whatever changes the wall or the period also says what becomes of this.
pub var choice = Choice.unmade()

// How often the scene has been replaced, as by Undo or a ready-made table. Bending doesn't count.
pub var replacements = 0

pub live design = @scene.design
pub live bend = @scene.bend
pub live shot = @scene.shot
pub live period = @scene.period
pub live wall = eased(@design, @bend)

// The chosen path is in a catalog of its own, so that it's retraced whenever the wall moves.
pub live pinned = Catalog.of_path(@wall, @period, @choice.phases_at(@bend))

pub fn restore(scene: Scene, choice: Choice) {
  dissolve.stop()
  (@scene, @choice) = (scene, choice)
  @replacements += 1
}

pub fn choose(wall: Wall) {
  history.end_step()

  // Choosing the table that's already there only changes Bend.
  if wall == @design { @choice.follow(wall, 100) } else { @choice = Choice.unmade() }
  restore(Scene { ..@scene, design: wall, bend: 100 }, @choice)
}

// A handle has moved to make this wall.
pub fn reshape(wall: Wall, grasp: Grasp) {
  dissolve.stop()
  if @pinned.cycles.first() is some(cycle) {
    @choice = Choice.carried(100, cycle.phases, walls_along(@wall, wall, grasp))
  } else if @choice.is_made() {
    @choice = Choice.lost(100)
  }

  @scene = Scene { ..@scene, design: wall, bend: 100 }
}

pub fn set_bend(percent: Percent) {
  dissolve.stop()
  bend_to(percent)
}

fn bend_to(percent: Percent) {
  @choice.follow(@design, percent)
  @scene.bend = percent
}

pub fn aim(shot: Shot) { @scene.shot = shot }

pub fn set_period(period: Period) {
  if period != @period { @choice = Choice.unmade() }
  @scene.period = period
}

pub fn set_choice(choice: Choice) {
  @choice = choice
  history.keep_choice()
}

// Relaxes the wall into its ellipse, and then slowly brings its bends back.
pub action dissolve() {
  restart if running

  history.end_step()
  bend_to(0)
  await sleep(1s)
  while @scene.bend < 100 {
    bend_to(@scene.bend + 1)
    await sleep(dissolve_step)
  }
}

pub fn toggle_dissolve() {
  if dissolve.running { dissolve.stop() } else { dissolve() }
}
