import test_tabs { css, open_tab }
import ../helpers { chosen_shape, color_in, corners_of, number_in }

with test_tabs

test "choosing a shape draws its wall" {
  tab = open_tab("/")
  tab.click("Ellipse")
  expect chosen_shape(tab) == "Ellipse"
  for corner in corners_of(tab, "#table .wall") {
    expect ((corner.x - 390.0) / 300.0).hypot((corner.y - 260.0) / 200.0).is_near(1.0, 0.001)
  }
}

test "in a circle, the trail leaves the middle clear" {
  tab = open_tab("/?scene=circle~100~0.6~38~3")
  expect color_in(tab, "#trail", 390.0, 260.0).a == 0
  expect color_in(tab, "#trail", 390.0, 100.0).a > 0
}

test "the marks round the wall count counterclockwise from the right" {
  tab = open_tab("/?scene=circle~100~0.6~38~3")
  for (label, x, y) in [("0%", 624.0, 260.0), ("25%", 390.0, 38.0), ("75%", 390.0, 482.0)] {
    mark = css(".ruler text", text: label)
    expect number_in(tab.attribute(mark, "x") else "").is_near(x, 0.01)
    expect number_in(tab.attribute(mark, "y") else "").is_near(y, 0.01)
  }
}
