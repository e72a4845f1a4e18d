// The ball's path on the table. It's on a canvas, since it may have thousands of lines.
import browser
import ../rules/bounce { Bounce }
import ./canvas
import ./picture

pub view Trail(path: List<Bounce>) {
  task paint {
    restart on path

    await next_draw()
    draw(canvas.fresh_pen(document.element("canvas#trail")) else return, path)
  }

  <canvas
    id="trail"
    width={canvas.pixel_width}
    height={canvas.pixel_height}
    aria-hidden="true"
  ></canvas>
}

// Each line is faint and drawn by itself, so the table glows where they crowd together.
fn draw(pen: CanvasRenderingContext2D, path: [Bounce]) {
  pen.stroke_style = canvas.ball_color
  pen.line_width = 1.2
  pen.global_alpha = min(0.8, 12.0 / F64(path.size).pow(0.68))
  for index in 1..path.size {
    (from, to) = (picture.place(path[index - 1].point), picture.place(path[index].point))
    pen.begin_path()
    pen.move_to(from.x, from.y)
    pen.line_to(to.x, to.y)
    pen.stroke()
  }
}
