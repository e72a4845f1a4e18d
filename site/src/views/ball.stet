// The moving ball on the table, and the controls that play it.
import icons { Icon }
import ../rules/bounce { Bounce }
import ../rules/flight { Flight }
import ../rules/playback { Preview, Speed }
import ../rules/vector { Vector }
import ../state/play
import ./picture

pub view Balls() {
  <g class="balls">
    if not play.is_playing and play.flight.latest_angles() is not none {
      <Angles bounce={play.flight.latest()}/>
    }
    if play.has_twin { <g class="twin"><Ball flight={play.twin}/></g> }
    <g class="first"><Ball flight={play.flight}/></g>
  </g>
}

// Tails of several lengths lie over each other, so that together they fade away from the ball.
view Ball(flight: Flight) {
  for step in 1..=6 {
    <polyline class="tail" points={picture.trace_through(flight.tail(0.25 * F64(step)))}/>
  }

  at = picture.place(flight.ball())

  <circle class="ball" cx={at.x} cy={at.y} r="6.5"/>
}

// The two equal angles of a bounce, as wedges that lie against the tangent.
view Angles(bounce: Bounce) {
  (point, tangent) = (bounce.point, bounce.tangent)

  <polygon class="wedge" points={wedge(point, tangent, bounce.angle())}/>
  <polygon class="wedge" points={wedge(point, -tangent, -bounce.angle())}/>
  <polyline
    class="tangent"
    points={picture.trace_through([point - tangent * 0.42, point + tangent * 0.42])}
  />
}

// An angle of over 90 degrees is shown from its other side, or the two wedges would overlap.
fn wedge(point: Vector, edge: Vector, angle: F64) -> Text {
  sweep = angle.sin().asin()
  arc = List.filled_by(13, step => point + edge.turned(sweep * F64(step) / 12.0) * 0.3)
  picture.trace_through(arc + [point])
}

pub view PlayControls() {
  live toggle = if play.is_playing { "Pause" } else { "Play" }

  <div class="transport">
    <button
      class="icon small"
      aria-label={@toggle}
      data-tip={@toggle}
      on.click={play.toggle_playing()}
    >
      <Icon name={if play.is_playing { icons.pause } else { icons.play }}/>
    </button>
    <button
      class="icon small"
      aria-label="Next bounce"
      data-tip="Next bounce"
      on.click={play.step()}
    >
      <Icon name={icons.step_forward}/>
    </button>
    <button
      class="icon small"
      aria-label="Shoot again"
      data-tip="Shoot again"
      on.click={play.restart()}
    >
      <Icon name={icons.rotate_ccw}/>
    </button>
    <select aria-label="Speed" value={play.speed} on.change={play.set_speed(value)}>
      for speed in Speed.all { <option value={speed.name}>{speed.label}</option> }
    </select>
  </div>
}

pub view PathControls() {
  // A label's tip is for the pointer, and its control's is for the keyboard.
  preview_tip = "How many bounces are drawn before the ball gets to them"
  twin_tip = "A second ball, aimed just {play.twin_error}° off"

  <label class="inline" data-tip={preview_tip}>
    "Preview"
    <select
      aria-label="Preview"
      data-tip={preview_tip}
      value={play.preview}
      on.change={play.set_preview(value)}
    >
      for preview in Preview.all { <option value={preview.name}>{preview.label}</option> }
    </select>
  </label>
  <label class="inline" data-tip={twin_tip}>
    <input
      type="checkbox"
      role="switch"
      data-tip={twin_tip}
      checked={play.has_twin}
      on.change={play.set_twin(checked)}
    />
    "Twin"
  </label>
}
