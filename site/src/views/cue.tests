import test_tabs { css, open_tab }
import ../helpers { corners_of, drag, open_circle, shot_of }
import ../rules/vector { Vector }

with test_tabs

test "the arrow is drawn where the numbers say" {
  tab = open_circle("25", "90")
  expect corners_of(tab, ".shaft") == [Vector { x: 390.0, y: 60.0 }, Vector { x: 390.0, y: 170.0 }]
}

test "dragging the gold ball slides the shot along the wall" {
  tab = open_circle("12.5", "90")
  drag(tab, "#table", (531.4, 118.6), (290.0, 360.0))
  expect shot_of(tab) == (62.5, 90.0)
}

test "dragging the arrow turns the shot, as far as the wall allows" {
  tab = open_circle("25", "90")
  drag(tab, "#table", (390.0, 170.0), (190.0, 260.0))
  expect shot_of(tab) == (25.0, 45.0)
  drag(tab, "#table", (400.0, 300.0), (700.0, 10.0))
  expect shot_of(tab) == (25.0, 179.0)
}

test "a press on the chart takes the shot from there, and a drag stops at the chart's edge" {
  tab = open_tab("/")
  drag(tab, "#chart", (273.0, 314.0), (273.0, 314.0))
  expect shot_of(tab) == (30.0, 60.0)
  drag(tab, "#chart", (273.0, 314.0), (10.0, 5.0))
  expect shot_of(tab) == (0.0, 179.0)
  drag(tab, "#chart", (273.0, 314.0), (775.0, 500.0))
  expect shot_of(tab) == (100.0, 1.0)
}

test "the pointer moves nothing once it has let go" {
  tab = open_circle("25", "90")
  drag(tab, "#table", (390.0, 170.0), (190.0, 260.0))
  tab.point_at(css("#table"), 500.0, 300.0)
  expect shot_of(tab) == (25.0, 45.0)
}

test "a second finger doesn't steal the shot" {
  tab = open_circle("25", "90")
  tab.finger_down(css("#table"), 390.0, 170.0)
  tab.finger_down(css("#chart"), 273.0, 314.0, finger: 2)
  tab.finger_move(css("#chart"), 300.0, 200.0, finger: 2)
  tab.finger_up(finger: 2)
  tab.finger_move(css("#table"), 190.0, 260.0)
  tab.finger_up()
  expect shot_of(tab) == (25.0, 45.0)
}

test "a number that's out of range is brought into it, and a blank one changes nothing" {
  tab = open_circle("130", "400")
  expect shot_of(tab) == (30.0, 179.0)
  tab.type("Start angle", "999")
  tab.press("enter")
  expect shot_of(tab) == (30.0, 179.0)
  tab.type("Start position", "")
  tab.focus("Circle")
  expect shot_of(tab) == (30.0, 179.0)
}

test "a number that's too large to hold changes nothing" {
  tab = open_circle("30", "60")
  tab.type("Start position", "1e999")
  tab.focus("Circle")
  expect shot_of(tab) == (30.0, 60.0)
}
