import test_tabs { BrowserTab, css, open_tab, wait }
import ../helpers {
  center_of, choose_path, circle_link, color_in, drag, number_in, open_paused, shot_of,
}

with test_tabs

test "the chart counts no chaos in an ellipse, and plenty in a racetrack" {
  tab = open_tab("/")
  tab.click("Ellipse")
  wait(1s)
  expect tab.texts(css(".legend li")) == ["your shot", "100 orderly shots", "0 chaotic"]
  tab.click("Racetrack")
  wait(1s)
  expect (tab.texts(css(".legend .chaotic"))[0].cut(' ').0.to_int() else 0) > 60
}

test "in a circle, the shot's dots lie on the level line of its angle" {
  tab = open_tab("/?scene=circle~100~0.6~38~3")

  // The shot is at 60% and 38 degrees, so each bounce is 76 degrees further round.
  for position in [0.6, 0.6 + 76.0 / 360.0, 0.6 + 152.0 / 360.0 - 1.0] {
    expect color_in(tab, "#shot-dots", 66.0 + 690.0 * position, 464.0 - 2.5 * 38.0).a == 255
    expect color_in(tab, "#shot-dots", 66.0 + 690.0 * position, 14.0 + 2.5 * 38.0).a == 0
  }
}

test "zooming in centers on the shot, and the axes, the dots and a press all follow" {
  tab = open_tab(circle_link)
  tab.click("Zoom in")
  tab.click("Zoom in")
  expect tab.texts(css(".position")) == ["20%", "25%", "30%", "35%", "40%"]
  expect tab.texts(css(".angle")) == ["40°", "50°", "60°", "70°", "80°"]
  expect center_of(tab, css("#chart .start")) == (411, 239)
  expect color_in(tab, "#shot-dots", 411.0, 239.0).a == 255
  drag(tab, "#chart", (135.0, 139.0), (135.0, 139.0))
  expect shot_of(tab) == (20.0, 70.0)
  for _ in 0..2 { tab.click("Zoom out") }
  expect tab.texts(css(".angle")) == ["0°", "45°", "90°", "135°", "180°"]
}

fn expect_ticks_to_be_clear(tab: BrowserTab) {
  whole = tab.bounding_box(css("#chart"))
  names = ["angle to the wall", "position along the wall"].map(
    name => tab.bounding_box(css("text", text: name))
  )
  for label in tab.bounding_boxes(css(".position, .angle")) {
    expect not names.any(name => name.overlaps(label))
    expect whole.x <= label.x and label.x + label.width <= whole.x + whole.width
    expect whole.y <= label.y and label.y + label.height <= whole.y + whole.height
  }
}

test "a zoomed chart's ticks are round, in their true places, and clear of the names on a phone" {
  tab = open_paused()
  choose_path(tab, 1)
  for label in ["Nudge by 1°", "Zoom in", "Zoom in"] { tab.click(label) }
  expect tab.texts(css(".position")) == ["0%", "5%", "10%", "15%", "20%", "25%"]
  expect tab.texts(css(".angle")) == ["30°", "40°", "50°", "60°"]

  // The chart shows 0% to 25% across its 690 units, and 23.5° to 68.5° up its 450.
  expect number_in(tab.attribute(css(".position", text: "20%"), "x") else "").is_near(618.0, 0.01)
  expect number_in(tab.attribute(css(".angle", text: "60°"), "y") else "").is_near(99.0, 0.01)
  tab.resize(390, 800)
  expect_ticks_to_be_clear(tab)
  tab.click("Show all")
  expect tab.texts(css(".position")) == ["0%", "25%", "50%", "75%", "100%"]
  expect tab.texts(css(".angle")) == ["0°", "45°", "90°", "135°", "180°"]
  expect_ticks_to_be_clear(tab)
}

test "an angle of three digits is clear of its axis's name, in any window" {
  tab = open_paused("/?scene=circle~100~1~160~3")
  for _ in 0..3 { tab.click("Zoom in") }
  expect tab.texts(css(".angle")) == ["150°", "155°", "160°", "165°", "170°"]
  for width in [320, 390, 480, 500, 900, 1280] {
    tab.resize(width, 800)
    expect_ticks_to_be_clear(tab)
  }
}

test "a test shot's dots are cool in an ellipse, and warm where there's chaos" {
  // The second test shot starts at 0.976% and 115.14 degrees.
  (x, y) = (66.0 + 6.9 * 0.976, 464.0 - 2.5 * 115.14)
  tab = open_tab("/?scene=ellipse~100~0.3~60~3")
  wait(100ms)
  cool = color_in(tab, "#portrait", x, y)
  tab.click("Racetrack")
  wait(100ms)
  warm = color_in(tab, "#portrait", x, y)
  expect cool.a > 0 and cool.b > cool.r
  expect warm.a > 0 and warm.r > warm.b
}
