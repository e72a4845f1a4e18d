// The chart of each bounce's position against its angle.
import extra/zoomable/buttons { Buttons }
import ../rules/flight { Flight }
import ../rules/frame { closest_zoom }
import ../rules/portrait { chart_point, point_of_shot, test_shots }
import ../rules/ticks { ticks_in }
import ../rules/vector { Vector }
import ../state/chart
import ../state/chosen
import ../state/drag
import ../state/play
import ../state/setup
import ./dots { Portrait, ShotDots }
import ./picture
import ./plot
import ./route { Marks }

pub view Chart() {
  <div class="stage">
    <svg viewBox="0 0 {picture.width} {picture.height}" aria-hidden="true"><Axes/></svg>
    <Portrait frame={chart.frame} orbits={chart.orbits}/>
    <ShotDots
      frame={chart.frame}
      points={play.path.map(bounce => chart_point(setup.wall, bounce))}
    />
    <svg
      id="chart"
      viewBox="0 0 {picture.width} {picture.height}"
      role="img"
      aria-label="Each bounce's position against its angle"
      on.pointerdown={
        if event.button == 0 {
          drag.press_chart(event.id, plot.point_under(chart.frame, event))
        }
      }
      on.pointermove={drag.move(event.id, plot.point_under(chart.frame, event))}
      on.pointerup={drag.release(event.id)}
      on.pointercancel={drag.interrupt(event.id)}
    >
      if chosen.path is some(cycle) { <Marks cycle={cycle}/> }
      if plot.place(chart.frame, point_of_shot(setup.shot)) is some(start) {
        <circle class="start" cx={start.x} cy={start.y} r="8"/>
      }
      if play.has_twin { <g class="twin"><LatestBounce flight={play.twin}/></g> }
      <LatestBounce flight={play.flight}/>
    </svg>
  </div>
}

view LatestBounce(flight: Flight) {
  at = plot.place(chart.frame, chart_point(setup.wall, flight.bounce_at_hand())) else return

  <circle class="latest" cx={at.x} cy={at.y} r="9"/>
}

view Axes() {
  bottom = plot.top + plot.height

  <rect class="paper" x={plot.left} y={plot.top} width={plot.width} height={plot.height}/>
  for tick in ticks_in(chart.frame, :position) {
    x = plot.place_of_shares(Vector { x: tick.share }).x
    <path class="tick" d="M {x} {bottom} v 6"/>
    <text class="position" x={x} y={bottom + 18.0}>"{tick.number}%"</text>
  }
  for tick in ticks_in(chart.frame, :angle) {
    y = plot.place_of_shares(Vector { y: tick.share }).y
    <path class="tick" d="M {plot.left} {y} h -6"/>
    <text class="angle" x={plot.left - 8.0} y={y}>"{tick.number}°"</text>
  }
  <text x={plot.left + plot.width / 2.0} y={bottom + 41.0}>"position along the wall"</text>
  <text transform="translate(10 {plot.top + plot.height / 2.0}) rotate(-90)">
    "angle to the wall"
  </text>
}

pub view Legend() {
  <ul class="legend">
    <li class="own">"your shot"</li>
    if not chart.orbits.is_empty() {
      <li class="orderly">"{test_shots - chart.chaotic_count} orderly shots"</li>
      <li class="chaotic">"{chart.chaotic_count} chaotic"</li>
    }
  </ul>
}

pub view ZoomButtons() {
  <div class="zoom">
    <Buttons
      can_zoom_in={chart.frame.zoom < closest_zoom}
      can_zoom_out={chart.frame.zoom > 1.0}
      on.zoom={chart.zoom_by(value)}
    />
  </div>
}
