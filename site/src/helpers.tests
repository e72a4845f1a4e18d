// Ways for page tests to read the drawings back.
import test_tabs { BrowserTab, css }
import ./rules/vector { Vector }

// The corners of a polygon or a polyline, in its picture's units.
pub fn corners_of(tab: BrowserTab, selector: Str) -> List<Vector> {
  points = tab.attribute(css(selector), "points") else panic("it has no points")
  points.words().list().map(pair => {
    (x, y) = pair.cut(',')
    Vector { x: number_in(x), y: number_in(y else "") }
  })
}

pub fn number_in(text: Str) -> F64 { text.to_float() else panic("that isn't a number") }

// A canvas's color at a point that's given in its picture's units.
pub fn color_in(tab: BrowserTab, selector: Str, x: F64, y: F64) -> test_tabs.TestColor {
  scale = tab.bounding_box(css(selector)).width / 780.0
  tab.color_at(css(selector), x * scale, y * scale)
}
