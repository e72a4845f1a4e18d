// The chosen closed path, as it's marked on the table and on the chart.
import ../rules/cycle { Cycle }
import ../rules/portrait { chart_point }
import ../rules/vector { Vector }
import ../state/chart
import ../state/setup
import ./picture
import ./plot

pub view Route(cycle: Cycle) {
  points = picture.trace_through(cycle.points)

  <g class="chosen is-{cycle.stability().name}">
    <polygon class="halo" points={points}/>
    <polygon class="route" points={points}/>
  </g>
}

// Run backward, a path has the same positions and the opposite angles, so those are marked too.
pub view Marks(cycle: Cycle) {
  <g class="chosen is-{cycle.stability().name}">
    for step, bounce in cycle.shot.start(setup.wall).path(setup.wall, cycle.points.size - 1)
        key step {
      point = chart_point(setup.wall, bounce)
      <Mark point={point}/>
      <Mark point={Vector { x: point.x, y: 1.0 - point.y }}/>
    }
  </g>
}

view Mark(point: Vector) {
  at = plot.place(chart.frame, point) else return

  <path class="mark" d="M {at.x.to_fixed(0)} {at.y.to_fixed(0)} m 0 -8 l 8 8 l -8 8 l -8 -8 z"/>
}
