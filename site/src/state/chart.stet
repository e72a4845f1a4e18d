// The part of the chart that's in view, and its background, which a worker keeps up with the wall.
import worker
import ../rules/frame { Frame }
import ../rules/portrait { Orbit, point_of_shot, survey }
import ../rules/wall { Wall }
import ./setup

// A sketch is quick enough to follow a drag, and the rest is filled in once the wall is still.
const sketch_bounces = 300
const full_bounces = 1200
const pause_before_filling = 250ms

pub var frame = Frame.whole()
pub var orbits: List<Orbit> = []
var is_still = false

pub live chaotic_count = @orbits.count(orbit => orbit.is_chaotic)

pub fn zoom_by(factor: F64) {
  @frame = Frame.around(point_of_shot(setup.shot), @frame.zoom * factor)
}

pub fn set_frame(frame: Frame) { @frame = frame }

task notice_stillness {
  restart on setup.wall, @frame

  @is_still = false
  await sleep(pause_before_filling)
  @is_still = true
}

// This lets each survey finish, even if the wall has moved on. If it started over at every move,
// then nothing would be drawn during a drag.
task keep_up {
  loop { await catch_up(setup.wall, @frame) }
}

fn catch_up(wall: Wall, frame: Frame) {
  await draw(wall, frame, sketch_bounces)
  await until @is_still or not is_current(wall, frame)

  // Fewer of a shot's bounces fall in a small frame, so it's followed for longer.
  if is_current(wall, frame) {
    await draw(wall, frame, full_bounces * frame.zoom.to_int_clamped(1, 5))
  }

  await until not is_current(wall, frame)
}

fn is_current(wall: Wall, frame: Frame) -> Bool { wall == setup.wall and frame == @frame }

fn draw(wall: Wall, frame: Frame, bounces: Size) {
  @orbits = await worker.run(() => survey(wall, frame, bounces)) else survey(wall, frame, bounces)
}
