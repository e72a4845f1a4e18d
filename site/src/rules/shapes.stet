// The tables that are ready to choose, roughly from order to chaos.
import ./curve { Handles, handles_along }
import ./vector { Vector }
import ./wall { Wall }

pub table Shape | label: Str {
  circle        | "Circle"
  ellipse       | "Ellipse"
  egg           | "Egg"
  pebble        | "Pebble"
  plectrum      | "Plectrum"
  cushion       | "Cushion"
  racetrack     | "Racetrack"
}

pub fn Shape.wall(self) -> Wall {
  Wall.through(@handles()) else panic("every shape is playable")
}

pub fn Shape.handles(self) -> Handles { handles_along(phase => @point_at(phase)) }

fn Shape.point_at(self, phase: F64) -> Vector {
  match self {
    :circle => wheel(1.0, phase)
    :ellipse => wheel(1.25, phase) + wheel(0.25, -phase)
    :egg => wheel(1.2, phase) + wheel(0.14, -phase) + wheel(0.032, -2.0 * phase)
    :pebble => wheel(1.13, phase) + wheel(0.03, -phase) + wheel(0.05, 0.7 - 2.0 * phase)
    :plectrum => wheel(1.04, phase) + wheel(0.1, -2.0 * phase)
    :cushion => wheel(1.14, phase) - wheel(0.038, -3.0 * phase)
    :racetrack => Vector { x: 1.6 * phase.cos(), y: 1.02 * phase.sin() + 0.1 * (3.0 * phase).sin() }
  }
}

// The shapes are drawn as epicycles are, by wheels that ride on each other.
fn wheel(radius: F64, angle: F64) -> Vector { Vector { x: radius }.turned(angle) }
