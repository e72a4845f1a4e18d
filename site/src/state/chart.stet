// The chart's background, which a worker keeps up with the wall.
import worker
import ../rules/portrait { Orbit, survey }
import ../rules/wall { Wall }
import ./setup

// A sketch is quick enough to follow a drag, and the rest is filled in once the wall is still.
const sketch_bounces = 300
const full_bounces = 1200
const pause_before_filling = 250ms

pub var orbits: List<Orbit> = []

pub live chaotic_count = @orbits.count(orbit => orbit.is_chaotic)

// This lets each survey finish, even if the wall has moved on. If it started over at every move,
// then nothing would be drawn during a drag.
task keep_up {
  loop {
    wall = setup.wall
    await draw(wall, sketch_bounces)
    if setup.wall == wall { await sleep(pause_before_filling) }
    if setup.wall == wall { await draw(wall, full_bounces) }
    await until setup.wall != wall
  }
}

fn draw(wall: Wall, bounces: Size) {
  @orbits = await worker.run(() => survey(wall, bounces)) else survey(wall, bounces)
}
