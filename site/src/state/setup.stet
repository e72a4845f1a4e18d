// What the person has chosen: the wall, the shot, and how soon a path has to close.
import router
import ../rules/bending { Percent, eased }
import ../rules/bounce { Shot }
import ../rules/cycle { Period }
import ../rules/scene { Scene }
import ../rules/wall { Wall }
import ./history

const dissolve_step = 120ms

pub var scene = Scene.read(router.query("scene") else "") else Scene.opening()

// How often the scene has been replaced, as by Undo or a ready-made table. Bending doesn't count.
pub var replacements = 0

pub live design = @scene.design
pub live bend = @scene.bend
pub live shot = @scene.shot
pub live period = @scene.period
pub live wall = eased(@design, @bend)

pub fn restore(scene: Scene) {
  dissolve.stop()
  @scene = scene
  @replacements += 1
}

pub fn choose(wall: Wall) {
  history.end_step()
  restore(Scene { ..@scene, design: wall, bend: 100 })
}

pub fn reshape(wall: Wall) {
  @scene.design = wall
  set_bend(100)
}

pub fn set_bend(percent: Percent) {
  dissolve.stop()
  @scene.bend = percent
}

pub fn aim(shot: Shot) { @scene.shot = shot }

pub fn set_period(period: Period) { @scene.period = period }

// Relaxes the wall into its ellipse, and then slowly brings its bends back.
pub action dissolve() {
  restart if running

  history.end_step()
  @scene.bend = 0
  await sleep(1s)
  while @scene.bend < 100 {
    @scene.bend += 1
    await sleep(dissolve_step)
  }
}

pub fn toggle_dissolve() {
  if dissolve.running { dissolve.stop() } else { dissolve() }
}
