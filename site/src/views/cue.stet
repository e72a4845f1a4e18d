// The starting shot: its arrow on the table, and its two numbers.
import ../rules/aim
import ../rules/bounce { Shot }
import ../state/setup
import ./picture

pub view Cue() {
  start = setup.shot.start(setup.wall)
  tip = aim.arrow_tip(setup.wall, setup.shot)
  (from, to) = (picture.place(start.point), picture.place(tip))
  barbs = [0.6, -0.6].map(angle => tip - start.heading.turned(angle) * 0.045 + start.heading * 0.02)
  shaft = picture.trace_through([start.point, tip])

  <g class="cue">
    <polyline class="shadow" points={shaft}/>
    <polyline class="shaft" points={shaft}/>
    <circle class="start" cx={from.x} cy={from.y} r="10"/>
    <circle class="tip" cx={to.x} cy={to.y} r="12"/>
    <polyline
      class="barbs"
      points={picture.trace_through([barbs[0], tip + start.heading * 0.02, barbs[1]])}
    />
  </g>
}

pub view ShotFields() {
  live percent = (setup.shot.position * 100.0).round_to(2)
  live degrees = setup.shot.degrees.round_to(2)

  <label class="inline">
    "Start at"
    <input
      type="number"
      aria-label="Start position"
      step="any"
      value={@percent}
      on.change={set_percent(value)}
    />
    "%"
  </label>
  <label class="inline">
    "aimed"
    <input
      type="number"
      aria-label="Start angle"
      step="any"
      value={@degrees}
      on.change={set_degrees(value)}
    />
    "°"
  </label>
}

fn set_percent(percent: F64) { setup.aim(Shot.near(percent / 100.0, setup.shot.degrees)) }
fn set_degrees(degrees: F64) { setup.aim(Shot.near(setup.shot.position, degrees)) }
