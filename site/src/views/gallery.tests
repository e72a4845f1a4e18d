import test_tabs { BrowserTab, css, open_tab, wait }
import ../helpers { center_of, corners_of, drag, shot_of }

with test_tabs

fn open_paths(shape: Str, period: Int) -> BrowserTab {
  tab = open_tab("/")
  tab.click("Pause")
  tab.click(shape)
  tab.click("{period} bounces")
  wait(100ms)
  tab
}

fn card(place: Int) -> Text { css(".cards li:nth-of-type({place}) .path") }

fn route(tab: BrowserTab) -> List<(F64, F64)> {
  corners_of(tab, "#table .route").map(corner => (corner.x, corner.y)).sorted()
}

test "an ellipse lists its two axes, each once, with the right labels" {
  tab = open_paths("Ellipse", 2)
  expect tab.texts(css(".path")) == ["Stable length 4.000", "Unstable length 6.000"]
  expect tab.texts(css(".summary")) == ["2 found: 1 stable, 1 unstable"]
  expect corners_of(tab, ".is-unstable .route").all(corner => corner.y == 260.0)
}

test "a circle lists its pentagon and its pentagram, and no repeats of shorter paths" {
  tab = open_paths("Circle", 5)
  expect tab.texts(css(".path")) == ["Neutral length 5.878", "Neutral length 9.511"]
  tab.click(card(2))
  expect tab.texts(css("dd"))[..2] == ["2/5", "2.0000"]
  tab.click("6 bounces")
  wait(100ms)
  expect tab.texts(css(".path")) == ["Neutral length 6.000"]
  expect tab.count(css(".chosen")) == 0
}

test "choosing a path draws it, explains it and sends the ball along it" {
  tab = open_paths("Ellipse", 2)
  tab.click(card(2))
  expect route(tab) == [(90.0, 260.0), (690.0, 260.0)] and shot_of(tab).1 == 90.0
  expect tab.has_text(css(".account"), "Unstable. A near miss grows 47.0 times on every lap")
  expect tab.texts(css("dd"))[..2] == ["1/2", "47.0000"]
  expect tab.texts(css(".path[aria-pressed=true]")) == ["Unstable length 6.000"]

  tab.click(card(1))
  expect route(tab) == [(390.0, 60.0), (390.0, 460.0)]
  expect tab.has_text(css(".account"), "once in 2.2 laps") and tab.texts(css("dd"))[1] == "-1.9506"
  tab.click(card(1))
  expect tab.count(css(".chosen")) == 0 and tab.count(css(".account")) == 0
}

test "the chart marks the chosen path's bounces, in both directions" {
  // The plectrum's shorter triangle meets the middles of its sides at 60 degrees.
  tab = open_paths("Plectrum", 3)
  tab.click(card(1))
  expect tab.count(css(".mark")) == 6
  for x in [181, 411, 641] {
    for y in [164, 314] { expect tab.count(css(".mark[d^='M {x} {y} ']")) == 1 }
  }
}

test "the ball comes back round a listed path, and a nudge can be taken back" {
  tab = open_paths("Pebble", 5)
  tab.click(card(1))
  (start, shot) = (center_of(tab, css(".ball")), shot_of(tab))
  for _ in 0..5 { tab.click("Next bounce") }
  expect center_of(tab, css(".ball")) == start
  tab.click("Nudge by 1°")
  tab.click("Nudge by 1°")
  expect (shot_of(tab).1 - shot.1).abs().is_near(1.0, 1e-9) and tab.is_visible("Bounce 0")
  tab.click("Shoot along it")
  expect shot_of(tab) == shot
}

test "the chosen path and the list follow the wall" {
  tab = open_paths("Ellipse", 2)
  tab.click(card(1))
  drag(tab, "#table", (690.0, 260.0), (700.0, 260.0))
  drag(tab, "#table", (90.0, 260.0), (80.0, 260.0))
  expect route(tab) == [(390.0, 60.0), (390.0, 460.0)]
  wait(100ms)
  expect tab.texts(css(".path")).has("Unstable length 6.200")
  expect tab.texts(css(".path[aria-pressed=true]")) == ["Stable length 4.000"]
}

test "after a flurry of changes, the list is the last one's" {
  tab = open_tab("/")
  for label in ["Racetrack", "4 bounces", "Egg", "3 bounces", "Circle"] { tab.click(label) }
  wait(100ms)
  expect tab.texts(css(".path")) == ["Neutral length 5.196"]
  expect tab.attribute(css(".gallery"), "aria-busy") != "true"
}

test "a long list is cut short until it's asked for" {
  tab = open_paths("Racetrack", 7)
  total = tab.texts(css(".summary"))[0].cut(' ').0.to_int() else 0
  expect tab.count(css(".path")) == 24
  tab.click("Show all {total}")
  expect tab.count(css(".path")) == total
}

test "an unstable path's figures agree with each other" {
  // This runs between the cushion's corners, where the mirrors' formula gives a trace of 19.4716.
  tab = open_paths("Cushion", 2)
  tab.click(card(3))
  expect tab.texts(css("dd"))[1] == "19.4716"
  expect tab.has_text(css(".account"), "grows 19.4 times")
  expect (tab.texts(css("dd sup"))[0].to_int() else 0) <= -12
}
