// What the person has chosen: the wall, the shot, and how soon a path has to close.
import ../rules/bending { Percent, eased }
import ../rules/bounce { Shot }
import ../rules/cycle { Period }
import ../rules/shapes { Shape }
import ../rules/wall { Wall }

const dissolve_step = 120ms

// The wall as it was drawn, and the share of its bends that are in play.
pub var design = Shape.pebble.wall()
pub var bend: Percent = 100
pub var shot = Shot { position: 0.6, degrees: 38.0 }
pub var period: Period = 5

pub live wall = eased(@design, @bend)

pub fn reshape(wall: Wall) {
  @design = wall
  set_bend(100)
}

pub fn set_bend(percent: Percent) {
  dissolve.stop()
  @bend = percent
}

pub fn aim(shot: Shot) { @shot = shot }

pub fn set_period(period: Period) { @period = period }

// Relaxes the wall into its ellipse, and then slowly brings its bends back.
pub action dissolve() {
  restart if running

  @bend = 0
  await sleep(1s)
  while @bend < 100 {
    @bend += 1
    await sleep(dissolve_step)
  }
}

pub fn toggle_dissolve() {
  if dissolve.running { dissolve.stop() } else { dissolve() }
}
