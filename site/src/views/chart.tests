import test_tabs { css, open_tab, wait }
import ../helpers { center_of, color_in, drag, shot_of }

with test_tabs

test "the chart counts no chaos in an ellipse, and plenty in a racetrack" {
  tab = open_tab("/")
  tab.click("Ellipse")
  wait(1s)
  expect tab.texts(css(".legend li")) == ["your shot", "100 orderly shots", "0 chaotic"]
  tab.click("Racetrack")
  wait(1s)
  expect (tab.texts(css(".legend .chaotic"))[0].cut(' ').0.to_int() else 0) > 60
}

test "in a circle, the shot's dots lie on the level line of its angle" {
  tab = open_tab("/?scene=circle~100~0.6~38~3")

  // The shot is at 60% and 38 degrees, so each bounce is 76 degrees further round.
  for position in [0.6, 0.6 + 76.0 / 360.0, 0.6 + 152.0 / 360.0 - 1.0] {
    expect color_in(tab, "#shot-dots", 66.0 + 690.0 * position, 464.0 - 2.5 * 38.0).a == 255
    expect color_in(tab, "#shot-dots", 66.0 + 690.0 * position, 14.0 + 2.5 * 38.0).a == 0
  }
}

test "zooming in centers on the shot, and the axes, the dots and a press all follow" {
  tab = open_tab("/?scene=circle~100~0.3~60~3")
  tab.click("Zoom in")
  tab.click("Zoom in")
  expect tab.texts(css(".position")) == ["17.5%", "23.8%", "30.0%", "36.3%", "42.5%"]
  expect tab.texts(css(".angle")) == ["37.5°", "48.8°", "60.0°", "71.3°", "82.5°"]
  expect center_of(tab, css("#chart .start")) == (411, 239)
  expect color_in(tab, "#shot-dots", 411.0, 239.0).a == 255
  drag(tab, "#chart", (135.0, 139.0), (135.0, 139.0))
  expect shot_of(tab) == (20.0, 70.0)
  for _ in 0..2 { tab.click("Zoom out") }
  expect tab.texts(css(".angle")) == ["0°", "45°", "90°", "135°", "180°"]
}

test "a test shot's dots are cool in an ellipse, and warm where there's chaos" {
  // The second test shot starts at 0.976% and 115.14 degrees.
  (x, y) = (66.0 + 6.9 * 0.976, 464.0 - 2.5 * 115.14)
  tab = open_tab("/?scene=ellipse~100~0.3~60~3")
  wait(100ms)
  cool = color_in(tab, "#portrait", x, y)
  tab.click("Racetrack")
  wait(100ms)
  warm = color_in(tab, "#portrait", x, y)
  expect cool.a > 0 and cool.b > cool.r
  expect warm.a > 0 and warm.r > warm.b
}
