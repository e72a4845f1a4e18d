// Ways for page tests to use the page and read its drawings back.
import test_tabs { BrowserTab, css, open_tab, wait }
import ./rules/vector { Vector }

// The corners of a polygon or a polyline, in its picture's units.
pub fn corners_of(tab: BrowserTab, selector: Str) -> List<Vector> {
  points = tab.attribute(css(selector), "points") else panic("it has no points")
  points.words().list().map(pair => {
    (x, y) = pair.cut(',')
    Vector { x: number_in(x), y: number_in(y else "") }
  })
}

pub fn number_in(text: Str) -> F64 { text.to_float() else panic("that isn't a number") }

// A canvas's color at a point that's given in its picture's units.
pub fn color_in(tab: BrowserTab, selector: Str, x: F64, y: F64) -> test_tabs.TestColor {
  scale = tab.bounding_box(css(selector)).width / 780.0
  tab.color_at(css(selector), x * scale, y * scale)
}

// Opens the page with the circle chosen, and types in a shot.
pub fn open_circle(percent: Str, degrees: Str) -> BrowserTab {
  tab = open_tab("/")
  tab.click("Circle")
  type_shot(tab, percent, degrees)
  tab
}

pub fn type_shot(tab: BrowserTab, percent: Str, degrees: Str) {
  tab.type("Start position", percent)
  tab.type("Start angle", degrees)
  tab.press("enter")
}

// The shot's position and angle, as its fields show them.
pub fn shot_of(tab: BrowserTab) -> (F64, F64) {
  (
    number_in(tab.value("Start position")).round_to(1),
    number_in(tab.value("Start angle")).round_to(1),
  )
}

pub fn drag(tab: BrowserTab, selector: Str, from: (F64, F64), to: (F64, F64)) {
  tab.point_at(css(selector), from.0, from.1)
  tab.pointer_down()
  tab.point_at(css(selector), to.0, to.1)
  tab.pointer_up()
}

// Where a wall's handle is drawn, to the nearest unit. They're numbered from 1.
pub fn handle_at(tab: BrowserTab, number: Int) -> (Int, Int) {
  center_of(tab, "Handle {number}, which the arrow keys move")
}

pub fn center_of(tab: BrowserTab, target: Str) -> (Int, Int) {
  (x, y) = (tab.attribute(target, "cx") else "", tab.attribute(target, "cy") else "")
  (number_in(x).round().to_int_clamped(), number_in(y).round().to_int_clamped())
}

pub fn ball_at(tab: BrowserTab) -> (Int, Int) { center_of(tab, css(".first .ball")) }

// Opens the page with its ball paused, which makes waits quick.
pub fn open_paused(address: Str = "/", browser: Str = "tab") -> BrowserTab {
  tab = open_tab(address, browser)
  tab.click("Pause")
  tab
}

// Chooses a closed path by its place in the list, once the search is over.
pub fn choose_path(tab: BrowserTab, place: Int) {
  wait(100ms)
  tab.click(css(".cards li:nth-of-type({place}) .path"))
}

// The cards of the closed paths, once the search is over.
pub fn listed_paths(tab: BrowserTab) -> List<Text> {
  wait(100ms)
  tab.texts(css(".path"))
}

// The current slide's number, and whether it's marked, as in "2 changed". It's "" if there's none.
pub fn current_slide(tab: BrowserTab) -> Text { tab.texts(css(".is-current .show")).join(",") }

pub fn chosen_shape(tab: BrowserTab) -> Text {
  tab.texts(css(".shapes [aria-pressed=true]")).join(",")
}

// The first slide of the ticket's cases: a nudge off the cushion's stable path, seen close up.
pub fn add_nudged_slide(tab: BrowserTab) {
  choose_path(tab, 1)
  for label in ["Nudge by 1°", "Zoom in", "Zoom in", "Twin", "Add slide"] { tab.click(label) }
}

// Adds a slide of each of these tables, with its name as the caption.
pub fn add_slides(tab: BrowserTab, shapes: [Str]) {
  for shape in shapes {
    tab.click(shape)
    tab.click("Add slide")
    tab.type(css(".is-current input"), shape)
  }
}

// The slides' captions, in their order.
pub fn captions(tab: BrowserTab) -> Text {
  List
    .filled_by(tab.count(css(".slide")), index => tab.value("Caption of slide {index + 1}"))
    .join(" ")
}

// Opens a ready-made table, chooses one of its closed paths and lets the page rest.
pub fn open_with_path(shape: Str, period: Int, place: Int) -> BrowserTab {
  tab = open_paused("/?scene={shape}~100~0.555~45~{period}")
  choose_path(tab, place)
  wait(1s)
  tab
}

// The pressed card and the trace, once the search is over. It's "" if no path is chosen.
pub fn chosen_path(tab: BrowserTab) -> Text {
  wait(100ms)
  (tab.texts(css(".path[aria-pressed=true]")) + tab.texts(css("dl div:nth-of-type(2) dd"))).join(
    ", "
  )
}

pub const eggs_path = "Stable length 6.855, 1.5789"

pub fn says_lost(tab: BrowserTab) -> Bool {
  tab.texts(css(".loss")) == ["The path was lost, so none is chosen."]
}

pub fn press_on_handle(tab: BrowserTab, number: Int, key: Str) {
  tab.press_in("Handle {number}, which the arrow keys move", key)
}
