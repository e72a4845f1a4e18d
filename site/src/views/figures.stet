// The figures that go with the table: the count, the verdict, the twin's distance, and the notice
// of a lost path. figures.css lays them out, wherever they are.
import ../state/chosen
import ../state/play
import ../state/setup

// They're in the table's corners, unless it's presented. Then they have a strip below it.
pub type Placement = corners | strip | strip_beside_chart

// Puts the figures round the table's picture.
pub view WithFigures(placement: Placement, children: view()) {
  <div
    class={if placement == :corners { "in-corners" } else { "in-strip" }}
    class.beside-chart={placement == :strip_beside_chart}
  >
    <div class="picture">children()</div>
    <Readouts/>
    // A presentation says this in its footer, since it may have no table.
    if placement == :corners { <p class="loss-corner"><Loss/></p> }
  </div>
}

view Readouts() {
  <p class="readout count">
    <strong>"Bounce {play.count.with_commas()}"</strong>
    if not play.is_playing and play.flight.latest_angles() is some((arriving, leaving)) {
      <span class="angles">"in {arriving.to_fixed(1)}°, out {leaving.to_fixed(1)}°"</span>
    }
  </p>
  <p class="readout verdict">
    if setup.wall.is_ellipse() {
      <strong class="orderly">"Orderly"</strong>
      <span>"an ellipse has no chaos"</span>
    } else if play.sensitivity.is_chaotic() {
      <strong class="chaotic">"Looks chaotic"</strong>
      <span>"errors double in {play.sensitivity.bounces_to_double().to_fixed(1)} bounces"</span>
    } else {
      <strong class="orderly">"Looks orderly"</strong>
      <span>"errors grow slowly at most"</span>
    }
  </p>
  if play.has_twin {
    <p class="readout gap">
      <strong>"Twin"</strong>
      <span>"{play.flight.ball().distance_to(play.twin.ball()).to_fixed(4)} away"</span>
    </p>
  }
}

// It's always there, so that a screen reader hears it being filled.
pub view Loss() {
  <span class="loss" role="status">
    if chosen.is_lost { <strong>"The path was lost,"</strong> " so none is chosen." }
  </span>
}
