import test_tabs { css, open_tab, wait }
import ../helpers { color_in }

with test_tabs

test "the chart counts no chaos in an ellipse, and plenty in a stadium" {
  tab = open_tab("/")
  tab.click("Ellipse")
  wait(1s)
  expect tab.texts(css(".legend li")) == ["your shot", "100 orderly shots", "0 chaotic"]
  tab.click("Stadium")
  wait(1s)
  expect (tab.texts(css(".legend .chaotic"))[0].cut(' ').0.to_int() else 0) > 60
}

test "in a circle, the shot's dots lie on the level line of its angle" {
  tab = open_tab("/")
  tab.click("Circle")

  // The shot is at 60% and 38 degrees, so each bounce is 76 degrees further round.
  for position in [0.6, 0.6 + 76.0 / 360.0, 0.6 + 152.0 / 360.0 - 1.0] {
    expect color_in(tab, "#shot-dots", 66.0 + 690.0 * position, 464.0 - 2.5 * 38.0).a == 255
    expect color_in(tab, "#shot-dots", 66.0 + 690.0 * position, 14.0 + 2.5 * 38.0).a == 0
  }
}
