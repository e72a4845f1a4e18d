// The wall, the shot and the number of bounces, and all the ways that they change. The choice of a
// path is kept here with them, but chosen.stet is the place to read it or make it.
import router
import ../rules/arrangement { Arrangement }
import ../rules/bending { Percent, eased }
import ../rules/bounce { Shot }
import ../rules/catalog { Catalog }
import ../rules/choice { Choice }
import ../rules/cycle { Period }
import ../rules/pulling { Grasp }
import ../rules/scene { Scene }
import ../rules/wall { Wall }
import ./history

const dissolve_step = 120ms

pub var arrangement = Arrangement(Scene.read(router.query("scene") else "") else Scene.opening())

// How often the scene has been replaced, as by Undo or a ready-made table. Bending doesn't count.
pub var replacements = 0

pub live scene = @arrangement.scene
pub live design = @scene.design
pub live bend = @scene.bend
pub live shot = @scene.shot
pub live period = @scene.period
pub live wall = eased(@design, @bend)

pub fn restore(arrangement: Arrangement) {
  dissolve.stop()
  @arrangement = arrangement
  @replacements += 1
}

pub fn choose_table(wall: Wall) {
  history.end_step()
  dissolve.stop()
  @arrangement.choose_table(wall)
  @replacements += 1
}

pub fn reshape(wall: Wall, grasp: Grasp, before: Catalog) {
  dissolve.stop()
  @arrangement.reshape(wall, grasp, before)
}

pub fn set_bend(percent: Percent) {
  dissolve.stop()
  @arrangement.set_bend(percent)
}

pub fn aim(shot: Shot) { @arrangement.aim(shot) }
pub fn set_period(period: Period) { @arrangement.set_period(period) }

pub fn set_choice(choice: Choice) {
  @arrangement.set_choice(choice)
  history.note_choice()
}

// Relaxes the wall into its ellipse, and then slowly brings its bends back.
pub action dissolve() {
  restart if running

  history.end_step()
  @arrangement.set_bend(0)
  await sleep(1s)
  while @bend < 100 {
    @arrangement.set_bend(@bend + 1)
    await sleep(dissolve_step)
  }
}

pub fn toggle_dissolve() {
  if dissolve.running { dissolve.stop() } else { dissolve() }
}
