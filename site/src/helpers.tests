// Ways for page tests to use the page and read it back. Points are in their picture's own units.
import test_tabs { BrowserTab, css, open_tab, wait }
import ./rules/scene { Scene }
import ./rules/vector { Vector }

// Opening the page.

pub const circle_link = "/?scene=circle~100~0.3~60~3"
pub const egg_link = "/?scene=egg~100~0.3~60~3"

// Its ball is paused, which makes waits quick.
pub fn open_paused(address: Str = "/", browser: Str = "tab") -> BrowserTab {
  tab = open_tab(address, browser)
  tab.click("Pause")
  tab
}

// Opens a wall, as a link writes it, and waits for its closed paths to be listed.
pub fn open_table(wall: Str, period: Int, bend: Int = 100) -> BrowserTab {
  tab = open_paused("/?scene={wall}~{bend}~0.555~45~{period}")
  wait_for_search()
  tab
}

// Opens a wall, chooses one of its closed paths and lets the page rest.
pub fn open_with_path(wall: Str, period: Int, place: Int) -> BrowserTab {
  tab = open_table(wall, period)
  tab.click(card(place))
  wait(1s)
  tab
}

// Opens the page with the circle chosen and the ball playing, and types in a shot.
pub fn open_circle(percent: Str, degrees: Str) -> BrowserTab {
  tab = open_tab("/")
  tab.click("Circle")
  type_shot(tab, percent, degrees)
  tab
}

// The scene that the address holds.
pub fn linked_scene(tab: BrowserTab) -> Scene {
  Scene.read(tab.address().cut('=').1 else "") else panic("the address is damaged")
}

// Reading the pictures.

pub fn number_in(text: Str) -> F64 { text.to_float() else panic("that isn't a number") }

// The corners of a polygon or a polyline.
pub fn corners_of(tab: BrowserTab, selector: Str) -> List<Vector> {
  points = tab.attribute(css(selector), "points") else panic("it has no points")
  points.words().list().map(pair => {
    (x, y) = pair.cut(',')
    Vector { x: number_in(x), y: number_in(y else "") }
  })
}

// The middle of a circle, to the nearest unit.
pub fn center_of(tab: BrowserTab, target: Str) -> (Int, Int) {
  (x, y) = (tab.attribute(target, "cx") else "", tab.attribute(target, "cy") else "")
  (number_in(x).round().to_int_clamped(), number_in(y).round().to_int_clamped())
}

// A canvas's color at a point.
pub fn color_in(tab: BrowserTab, selector: Str, x: F64, y: F64) -> test_tabs.TestColor {
  scale = tab.bounding_box(css(selector)).width / 780.0
  tab.color_at(css(selector), x * scale, y * scale)
}

// The wall and the shot.

pub fn chosen_shape(tab: BrowserTab) -> Text {
  tab.texts(css(".shapes [aria-pressed=true]")).join(",")
}

pub fn drag(tab: BrowserTab, selector: Str, from: (F64, F64), to: (F64, F64)) {
  drag_and_hold(tab, selector, from, to)
  tab.pointer_up()
}

pub fn drag_and_hold(tab: BrowserTab, selector: Str, from: (F64, F64), to: (F64, F64)) {
  tab.point_at(css(selector), from.0, from.1)
  tab.pointer_down()
  tab.point_at(css(selector), to.0, to.1)
}

// The wall's handles are numbered counterclockwise, so 1 is the rightmost and 3 is the top one.
fn handle(number: Int) -> Text { "Handle {number}, which the arrow keys move" }

pub fn handle_at(tab: BrowserTab, number: Int) -> (Int, Int) { center_of(tab, handle(number)) }

pub fn press_on_handle(tab: BrowserTab, number: Int, key: Str) { tab.press_in(handle(number), key) }

pub fn drag_handle(tab: BrowserTab, number: Int, right: F64, down: F64) {
  drag_and_hold_handle(tab, number, right, down)
  tab.pointer_up()
}

pub fn drag_and_hold_handle(tab: BrowserTab, number: Int, right: F64, down: F64) {
  (x, y) = handle_at(tab, number)
  drag_and_hold(tab, "#table", (F64(x), F64(y)), (F64(x) + right, F64(y) + down))
}

pub fn type_shot(tab: BrowserTab, percent: Str, degrees: Str) {
  tab.type("Start position", percent)
  tab.type("Start angle", degrees)
  tab.press("enter")
}

// The shot's position and angle, as its fields show them.
pub fn shot_of(tab: BrowserTab) -> (F64, F64) {
  (
    number_in(tab.value("Start position")).round_to(1),
    number_in(tab.value("Start angle")).round_to(1),
  )
}

pub fn ball_at(tab: BrowserTab) -> (Int, Int) { center_of(tab, css(".first .ball")) }

// The closed paths.

pub fn wait_for_search() { wait(100ms) }

pub fn chosen_period(tab: BrowserTab) -> Text {
  tab.texts(css(".periods [aria-pressed=true]")).join(",")
}

// A closed path's card, by its place in the list.
pub fn card(place: Int) -> Text { css(".cards li:nth-of-type({place}) .path") }

pub fn choose_path(tab: BrowserTab, place: Int) {
  wait_for_search()
  tab.click(card(place))
}

pub fn listed_paths(tab: BrowserTab) -> List<Text> {
  wait_for_search()
  tab.texts(css(".path"))
}

pub fn pressed_cards(tab: BrowserTab) -> List<Text> { tab.texts(css(".path[aria-pressed=true]")) }

// A figure from the account of the chosen path, by its heading. There's none if no path is chosen.
fn figure_of(tab: BrowserTab, heading: Str) -> Text? {
  index = try tab.texts(css("dt")).find_where(text => text == heading)
  tab.texts(css("dd"))[index]
}

pub fn rotation_of(tab: BrowserTab) -> Text { figure_of(tab, "Rotation") else panic("it has none") }
pub fn trace_of(tab: BrowserTab) -> Text { figure_of(tab, "Trace") else panic("it has none") }

// The pressed card and the trace, once the search is over. It's "" if no path is chosen.
pub fn chosen_path(tab: BrowserTab) -> Text {
  wait_for_search()
  var parts = pressed_cards(tab)
  if figure_of(tab, "Trace") is some(trace) { parts.push(trace) }
  parts.join(", ")
}

// The corners of the path that's drawn on the table or in a slide, from its shot's bounce onward.
pub fn route(tab: BrowserTab, picture: Str = "#table") -> List<(F64, F64)> {
  corners_of(tab, "{picture} .route").map(corner => (corner.x, corner.y))
}

pub fn says_lost(tab: BrowserTab) -> Bool {
  tab.texts(css(".loss")) == ["The path was lost, so none is chosen."]
}

// The talk.

// Adds a slide of each of these tables, with its name as the caption.
pub fn add_slides(tab: BrowserTab, shapes: [Str]) {
  for shape in shapes {
    tab.click(shape)
    tab.click("Add slide")
    tab.type(css(".is-current input"), shape)
  }
}

// Adds a slide of a shot that's just off the first closed path, with the twin and a zoomed chart.
pub fn add_nudged_slide(tab: BrowserTab) {
  choose_path(tab, 1)
  for label in ["Nudge by 1°", "Zoom in", "Zoom in", "Twin", "Add slide"] { tab.click(label) }
}

// The current slide's number, and whether it's marked, as in "2 changed". It's "" if there's none.
pub fn current_slide(tab: BrowserTab) -> Text { tab.texts(css(".is-current .show")).join(",") }

// The slides' captions, in their order.
pub fn captions(tab: BrowserTab) -> Text {
  List
    .filled_by(tab.count(css(".slide")), index => tab.value("Caption of slide {index + 1}"))
    .join(" ")
}
