// The chart's two canvases: the test shots' dots, and those of the person's own shot over them.
import browser
import ../rules/frame { Frame }
import ../rules/portrait { Orbit }
import ../rules/scatter { scattered }
import ../rules/vector { Vector }
import ./canvas
import ./plot

pub view Portrait(frame: Frame, orbits: List<Orbit>) {
  task paint {
    restart on frame, orbits

    await next_draw()
    pen = canvas.fresh_pen(document.element("canvas#portrait")) else return
    for index, orbit in orbits {
      pen.fill_style = color_of(orbit, index)
      draw_dots(pen, frame, orbit.points, 1.1)
    }
  }

  <canvas
    id="portrait"
    width={canvas.pixel_width}
    height={canvas.pixel_height}
    aria-hidden="true"
  ></canvas>
}

pub view ShotDots(frame: Frame, points: List<Vector>) {
  task paint {
    restart on frame, points

    await next_draw()
    pen = canvas.fresh_pen(document.element("canvas#shot-dots")) else return
    pen.fill_style = canvas.ball_color
    draw_dots(pen, frame, points, if points.size < 100 { 4.5 } else { 2.8 })
  }

  <canvas
    id="shot-dots"
    width={canvas.pixel_width}
    height={canvas.pixel_height}
    aria-hidden="true"
  ></canvas>
}

// Chaos has one warm color. Each ring has a cool one of its own, to tell it from its neighbors.
fn color_of(orbit: Orbit, index: Int) -> Text {
  if orbit.is_chaotic { return "rgb(240 110 130 / 0.5)" }
  "hsl({150.0 + 105.0 * scattered(7 * index).x} 75% 66% / 0.85)"
}

fn draw_dots(pen: CanvasRenderingContext2D, frame: Frame, points: [Vector], size: F64) {
  for point in points {
    at = plot.place(frame, point) else continue
    pen.fill_rect(at.x - size / 2.0, at.y - size / 2.0, size, size)
  }
}
