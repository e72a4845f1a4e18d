// A small picture of a wall and a closed path, for a path's card or a slide's.
import ../rules/cycle { Cycle }
import ../rules/vector { Vector }
import ../rules/wall { Wall }
import ./picture

// A list's cards all have one wall, so this is worked out apart from them, and just once.
pub type Outline { corners: Text, box: Text }

pub fn Outline.of(wall: Wall) -> Outline {
  Outline { corners: picture.outline(wall, 64), box: box_round(wall) }
}

pub view Miniature(outline: Outline, path: read Cycle?, ...svg) {
  <svg viewBox={outline.box} aria-hidden="true" ...>
    <polygon class="cloth" points={outline.corners}/>
    if path is some(cycle) {
      <polygon
        class="route is-{cycle.stability().name}"
        points={picture.trace_through(cycle.points)}
      />
    }
  </svg>
}

// The smallest `viewBox` that shows all of a wall, with a little room round it.
fn box_round(wall: Wall) -> Text {
  corners = wall.curve.sample(32).map(spot => picture.place(spot.point))
  var low = corners[0], high = corners[0]
  for corner in corners {
    low = Vector { x: min(low.x, corner.x), y: min(low.y, corner.y) }
    high = Vector { x: max(high.x, corner.x), y: max(high.y, corner.y) }
  }

  [low.x - 24.0, low.y - 24.0, high.x - low.x + 48.0, high.y - low.y + 48.0]
    .map(number => number.to_fixed(0))
    .join(" ")
}
