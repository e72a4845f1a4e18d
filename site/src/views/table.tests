import test_tabs { css, open_tab }
import ../helpers { color_in, corners_of }

with test_tabs

test "choosing a shape draws its wall" {
  tab = open_tab("/")
  tab.click("Ellipse")
  expect tab.texts(css(".shapes [aria-pressed=true]")) == ["Ellipse"]
  for corner in corners_of(tab, "#table .wall") {
    expect ((corner.x - 390.0) / 300.0).hypot((corner.y - 260.0) / 200.0).is_near(1.0, 0.001)
  }
}

test "in a circle, the trail leaves the middle clear" {
  tab = open_tab("/?scene=circle~100~0.6~38~3")
  expect color_in(tab, "#trail", 390.0, 260.0).a == 0
  expect color_in(tab, "#trail", 390.0, 100.0).a > 0
}
