// The moving ball, and how much of its path is drawn.
import ../rules/bounce { Shot }
import ../rules/flight { Flight, longest_trail }
import ../rules/playback { Preview, Speed }
import ../rules/stability { Sensitivity }
import ./drag
import ./setup

// The twin is a second ball, whose shot is this many degrees off.
pub const twin_error = 0.01
const rest_before_restart = 1s

pub var is_playing = not Window.matches_media("(prefers-reduced-motion: reduce)")
pub var speed = Speed.normal
pub var preview = Preview.many
pub var has_twin = false
pub var flight = Flight(setup.wall, setup.shot)
pub var twin = Flight(setup.wall, twin_shot(setup.shot))

live forecast = setup.shot.start(setup.wall).path(setup.wall, longest_trail)
live previewed = @forecast[..=@preview.bounces].list()
live trail = @flight.trail

pub live sensitivity = Sensitivity.along(@forecast)
pub live count = @flight.count

// The bounces that both pictures show. The ball adds its own once it has passed the preview,
// unless it's adrift.
pub live path = if @count > @preview.bounces and not @flight.is_adrift {
  @trail
} else {
  @previewed
}

fn twin_shot(shot: Shot) -> Shot { shot.nudged(twin_error) }

pub fn restart() {
  @flight = Flight(setup.wall, setup.shot)
  @twin = Flight(setup.wall, twin_shot(setup.shot))
}

task follow_shot {
  restart on setup.shot

  restart()
}

task follow_dissolve {
  run while setup.dissolve.running

  restart()
}

// A wall that was replaced isn't being bent, even if it's the same wall. This ends in a restart
// whether it runs before `follow_bending` or after it.
task follow_replacement {
  restart on setup.replacements

  if @flight.is_adrift or @flight.wall != setup.wall { restart() }
}

task follow_bending {
  restart on setup.wall

  if @flight.wall == setup.wall { return }
  if not @is_playing { return restart() }
  @flight.move_onto(setup.wall)
  if @has_twin { @twin.move_onto(setup.wall) }
}

tested claim @flight.wall == setup.wall and (not @has_twin or @twin.wall == setup.wall)

task await_rest {
  run while @flight.is_adrift and not drag.holds_handle and not setup.dissolve.running
  restart on setup.wall

  await sleep(rest_before_restart)
  restart()
}

task fly {
  run while @is_playing

  var last_frame = await Window.next_frame()
  loop {
    now = await Window.next_frame()

    // A hidden tab gets no frames, so a long gap counts as a short one.
    distance = @speed.pace * min(now - last_frame, 100.0) / 1000.0
    last_frame = now
    @flight.advance(distance)
    if @has_twin { @twin.advance(distance) }
  }
}

pub fn toggle_playing() { @is_playing = not @is_playing }

pub fn step() {
  @is_playing = false
  if @has_twin { @twin.advance(@flight.distance_to_wall()) }
  @flight.step()
}

pub fn set_speed(speed: Speed) { @speed = speed }

pub fn set_preview(preview: Preview) {
  @preview = preview
  restart()
}

pub fn set_twin(has_twin: Bool) {
  @has_twin = has_twin
  restart()
}

pub fn restart_with(speed: Speed, preview: Preview, has_twin: Bool) {
  (@speed, @preview, @has_twin) = (speed, preview, has_twin)
  restart()
}
