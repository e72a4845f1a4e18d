// The billiard table, in layers: the cloth, the ball's trail, and then all that can be grabbed.
import ../rules/vector { Vector }
import ../rules/wall { Wall }
import ../state/chosen
import ../state/drag
import ../state/play
import ../state/setup
import ./ball { Balls }
import ./cue { Cue }
import ./figures { Placement, WithFigures }
import ./handles { Handles }
import ./picture
import ./route { Route }
import ./trail { Trail }

pub view Table(figures: Placement = :corners) {
  <WithFigures placement={figures}><Stage/></WithFigures>
}

view Stage() {
  live outline = picture.outline(setup.wall, 240)

  <div class="stage">
    <svg viewBox="0 0 {picture.width} {picture.height}" aria-hidden="true">
      <polygon class="cloth" points={@outline}/>
    </svg>
    <Trail path={play.path}/>
    <svg
      id="table"
      viewBox="0 0 {picture.width} {picture.height}"
      role="group"
      aria-label="The table"
      class.is-held={drag.grip is not none}
      on.pointerdown={
        if event.button == 0 {
          drag.press_table(event.id, picture.point_under(event), picture.reach_of(event))
        }
      }
      on.pointermove={drag.move(
        event.id,
        picture.point_under(event),
        motion: drag.motion_with(event.shift),
      )}
      on.pointerup={drag.release(event.id)}
      on.pointercancel={drag.interrupt(event.id)}
    >
      <polygon class="wall" points={@outline}/>
      <Ruler wall={setup.wall}/>
      if chosen.path is some(cycle) { <Route cycle={cycle}/> }
      <Handles/>
      <Cue/>
      <Balls/>
    </svg>
  </div>
}

// Marks along the wall, which match those along the bottom of the chart.
view Ruler(wall: Wall) {
  <g class="ruler">
    for step in 0..20 {
      spot = wall.spot_at(F64(step) / 20.0)
      outward = -spot.velocity.left() / spot.velocity.length()
      <polyline points={picture.trace_through([spot.point, spot.point + outward * 0.04])}/>
      if step % 5 == 0 {
        at = picture.place(spot.point + Vector { x: outward.x * 0.17, y: outward.y * 0.11 })
        <text x={at.x} y={at.y}>"{step * 5}%"</text>
      }
    }
  </g>
}
