import test_tabs { css, open_tab }
import ../helpers {
  card, center_of, corners_of, listed_paths, open_table, pressed_cards, rotation_of, route, shot_of,
  trace_of, wait_for_search,
}
import ../rules/search { found }
import ../rules/shapes { Shape }

with test_tabs

test "an ellipse lists its two axes, each once, with the right labels" {
  tab = open_table("ellipse", 2)
  expect listed_paths(tab) == ["Stable length 4.000", "Unstable length 6.000"]
  expect tab.texts(css(".summary")) == ["2 found: 1 stable, 1 unstable"]
  expect corners_of(tab, ".is-unstable .route").all(corner => corner.y == 260.0)
}

test "a circle lists its pentagon and its pentagram, and no repeats of shorter paths" {
  tab = open_table("circle", 5)
  expect listed_paths(tab) == ["Neutral length 5.878", "Neutral length 9.511"]
  tab.click(card(2))
  expect rotation_of(tab) == "2/5" and trace_of(tab) == "2.0000"
  tab.click("6 bounces")
  expect listed_paths(tab) == ["Neutral length 6.000"]
  expect tab.count(css(".chosen")) == 0
}

test "choosing a path draws it, explains it and sends the ball along it" {
  tab = open_table("ellipse", 2)
  tab.click(card(2))
  expect route(tab).sorted() == [(90.0, 260.0), (690.0, 260.0)] and shot_of(tab).1 == 90.0
  expect tab.has_text(css(".account"), "Unstable. A near miss grows 47.0 times on every lap")
  expect rotation_of(tab) == "1/2" and trace_of(tab) == "47.0000"
  expect pressed_cards(tab) == ["Unstable length 6.000"]

  tab.click(card(1))
  expect route(tab).sorted() == [(390.0, 60.0), (390.0, 460.0)]
  expect tab.has_text(css(".account"), "once in 2.2 laps") and trace_of(tab) == "-1.9506"
  tab.click(card(1))
  expect tab.count(css(".chosen")) == 0 and tab.count(css(".account")) == 0
}

test "the chart marks the chosen path's bounces, in both directions" {
  // The plectrum's shorter triangle meets the middles of its sides at 60 degrees.
  tab = open_table("plectrum", 3)
  tab.click(card(1))
  expect tab.count(css(".mark")) == 6
  for x in [181, 411, 641] {
    for y in [164, 314] { expect tab.count(css(".mark[d^='M {x} {y} ']")) == 1 }
  }
}

test "the ball comes back round a listed path, and a nudge can be taken back" {
  tab = open_table("pebble", 5)
  tab.click(card(1))
  (start, shot) = (center_of(tab, css(".ball")), shot_of(tab))
  for _ in 0..5 { tab.click("Next bounce") }
  expect center_of(tab, css(".ball")) == start
  tab.click("Nudge by 1°")
  tab.click("Nudge by 1°")
  expect (shot_of(tab).1 - shot.1).abs().is_near(1.0, 1e-9) and tab.is_visible("Bounce 0")
  tab.click("Shoot along it")
  expect shot_of(tab) == shot
}

test "after a flurry of changes, the list is the last one's" {
  tab = open_tab("/")
  for label in ["Racetrack", "4 bounces", "Egg", "3 bounces", "Circle"] { tab.click(label) }
  expect listed_paths(tab) == ["Neutral length 5.196"]
  expect tab.attribute(css(".gallery"), "aria-busy") != "true"
}

test "a long list is cut short until it's asked for" {
  tab = open_table("racetrack", 7)
  total = tab.texts(css(".summary"))[0].cut(' ').0.to_int() else 0
  expect tab.count(css(".path")) == 24
  tab.click("Show all {total}")
  expect tab.count(css(".path")) == total
}

test "an unstable path's figures agree with each other" {
  // This runs between the cushion's corners, where the mirrors' formula gives a trace of 19.4716.
  tab = open_table("cushion", 2)
  tab.click(card(3))
  expect trace_of(tab) == "19.4716"
  expect tab.has_text(css(".account"), "grows 19.4 times")
  expect (tab.texts(css("dd sup"))[0].to_int() else 0) <= -12
}

test "the power of ten that's shown is never less than the miss" {
  expect [0.0, 2e-15, 9e-13, 1.1e-12, 1e-6].map(power_above) == [-15, -14, -12, -11, -6]
}

test "the account gives each path's own worst miss" {
  misses = found(Shape.ellipse.wall(), 11).map(cycle => cycle.worst_miss)
  expect misses.any(miss => miss > 1e-12)
  tab = open_table("ellipse", 11)
  for index, miss in misses {
    tab.click(card(index + 1))
    expect tab.texts(css("dd sup")) == ["{power_above(miss)}"]
  }
}

fn neutral_cards(lengths: Str) -> List<Text> {
  lengths.words().list().map(length => "Neutral length {length}")
}

test "an ellipse lists each family of eleven bounces once, as neutral" {
  tab = open_table("ellipse", 11)
  expect tab.texts(css(".summary")) == ["5 found: 5 neutral"]
  expect listed_paths(tab) == neutral_cards("7.832 15.078 21.260 26.269 30.764")
  for turns in 1..=5 {
    tab.click(card(turns))
    expect tab.has_text(css(".account"), "Neutral.")
    expect rotation_of(tab) == "{turns}/11" and trace_of(tab) == "2.0000"
  }
}

test "a wall that's relaxed into an ellipse lists each family once" {
  tab = open_table("racetrack", 2)
  tab.type("Bend", "0")
  tab.click("11 bounces")
  wait_for_search()
  expect tab.texts(css(".summary")) == ["5 found: 5 neutral"]
  expect listed_paths(tab) == neutral_cards("8.228 15.851 22.390 27.787 32.735")
}

// A circle's triangle meets it at 60 degrees, and at 120 when it's run backward.
test "the chart marks a chosen path on the wall in play, when Bend has eased it" {
  tab = open_table("cushion", 3, bend: 0)
  tab.click(card(1))
  for y in [164, 314] { expect tab.count(css(".mark[d*=' {y} m ']")) == 3 }
}

// These have half-axes of 1.8 and 0.6, and of 1.8 and 0.3.
const long_ellipse = "1.8_0_1.2727922061357857_0.4242640687119285_0_0.6_-1.2727922061357857_0.4242640687119285_-1.8_0_-1.2727922061357857_-0.4242640687119285_0_-0.6_1.2727922061357857_-0.4242640687119285"
const thin_ellipse = "1.8_0_1.2727922061357857_0.21213203435596426_0_0.3_-1.2727922061357857_0.21213203435596426_-1.8_0_-1.2727922061357857_-0.21213203435596426_0_-0.3_1.2727922061357857_-0.21213203435596426"

test "a long ellipse from a link lists each family once" {
  (wall, period, summary, lengths) = each(
    (long_ellipse, 7, "3 found: 3 neutral", "7.854 15.007 21.806"),
    (thin_ellipse, 5, "2 found: 2 neutral", "7.341 14.450"),
  )

  tab = open_table(wall, period)
  expect tab.is_visible("an ellipse has no chaos") and tab.texts(css(".summary")) == [summary]
  expect listed_paths(tab) == neutral_cards(lengths)
}

test "two families of an ellipse are kept apart, though their lengths look the same" {
  tab = open_table("ellipse", 12)
  expect tab.texts(css(".summary")) == ["3 found: 3 neutral"]
  expect listed_paths(tab) == neutral_cards("7.848 31.528 31.528")
  for index, rotation in ["1/12", "5/12", "6/12"] {
    tab.click(card(index + 1))
    expect rotation_of(tab) == rotation
  }
}

test "the slightest bend breaks the families into stable and unstable paths" {
  set_time_limit(120s)
  tab = open_table("racetrack", 11, bend: 1)
  expect tab.texts(css(".summary")) == ["18 found: 6 stable, 12 unstable"]
  cards = listed_paths(tab)
  for label in ["Stable", "Unstable"] {
    expect cards.count(text => text == "{label} length 8.229") == 2
  }
}

// The plectrum has three corners alike, so each of its four kinds of octagon comes three times.
test "a slightly bent plectrum lists each of its paths of eight bounces once" {
  tab = open_table("plectrum", 8, bend: 15)
  expect tab.texts(css(".summary")) == ["12 found: 6 stable, 6 unstable"]
}

test "a trace that's barely under 2 is shown as under 2" {
  tab = open_table("plectrum", 8, bend: 15)
  tab.click(card(1))
  expect tab.has_text(css(".account"), "Stable.") and trace_of(tab) == "1.9999999"
}
