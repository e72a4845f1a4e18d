// What the page's canvases share. Each has two pixels to a unit of the picture that lies over it.
import browser
import ./picture

pub const pixel_width = 1560
pub const pixel_height = 1040
pub const ball_color = "#ffd98a"

// Wipes a canvas, and gives a pen that draws on it in the picture's units.
pub fn fresh_pen(canvas: HTMLCanvasElement?) -> CanvasRenderingContext2D? {
  pen = try (try canvas).get_context("2d")
  pen.reset()
  pen.scale(F64(pixel_width) / picture.width, F64(pixel_height) / picture.height)
  pen
}
