import test_tabs { BrowserTab, css, open_tab, wait }
import ../helpers { corners_of, drag, drag_and_hold, handle_at, open_circle, press_on_handle }

with test_tabs

fn hint(tab: BrowserTab) -> Text { tab.texts(css(".hint"))[0] }

fn is_drawn_convex(tab: BrowserTab) -> Bool {
  corners = corners_of(tab, "#table .wall")
  for index in 0..corners.size by 6 {
    (from, to) = (corners[index], corners[(index + 6) % corners.size])
    if corners.any(corner => (to - from).cross(corner - from) / from.distance_to(to) > 1.5) {
      return false
    }
  }

  true
}

test "a dragged handle takes the wall with it, and the others stay put" {
  tab = open_circle("30", "60")
  drag(tab, "#table", (594.0, 260.0), (614.0, 250.0))
  expect handle_at(tab, 1) == (610, 250) and handle_at(tab, 3) == (390, 60)
  expect corners_of(tab, "#table .wall")[0].x.is_near(610.0, 0.2)
  expect tab.count(css(".shapes [aria-pressed=true]")) == 0
}

test "the wall stays convex however far a handle is pushed, and the page says why" {
  tab = open_circle("30", "60")
  drag_and_hold(tab, "#table", (590.0, 260.0), (470.0, 260.0))
  expect hint(tab) == "The whole table stretches, so that the wall stays convex."
  expect handle_at(tab, 1) == (470, 260) and is_drawn_convex(tab)
  tab.point_at(css("#table"), 20.0, 100.0)
  expect hint(tab) == "The wall can't go any further that way." and is_drawn_convex(tab)

  // Nothing of that is left once the handle is brought back.
  tab.point_at(css("#table"), 590.0, 260.0)
  tab.pointer_up()
  expect handle_at(tab, 1) == (590, 260) and handle_at(tab, 2) == (531, 119)
  expect hint(tab).starts_with("Drag the white handles")
}

test "with Shift held, a circle stretches into an ellipse" {
  tab = open_circle("30", "60")
  tab.key_down("shift")
  drag(tab, "#table", (590.0, 260.0), (630.0, 260.0))
  tab.key_up("shift")
  expect handle_at(tab, 1) == (630, 260) and handle_at(tab, 3) == (410, 60)
  expect tab.is_disabled("Order to chaos") and tab.is_disabled("Bend") and tab.value("Bend") == "0"
}

test "the arrow keys move a handle" {
  tab = open_circle("30", "60")
  press_on_handle(tab, 3, "up")
  tab.press("left")
  expect handle_at(tab, 3) == (386, 56)
}

test "the Bend slider relaxes the wall, and a drag carries on from what's shown" {
  tab = open_tab("/")
  tab.click("Plectrum")
  expect handle_at(tab, 1) == (618, 260)
  tab.type("Bend", "25")
  expect handle_at(tab, 1) == (603, 260)
  drag(tab, "#table", (603.0, 260.0), (603.0, 260.0))
  expect tab.value("Bend") == "25"
  drag(tab, "#table", (603.0, 260.0), (608.0, 260.0))
  expect tab.value("Bend") == "100" and handle_at(tab, 5) == (187, 260)
}

test "Order to chaos starts from no chaos, and can be held or interrupted" {
  tab = open_tab("/")
  tab.click("Order to chaos")
  wait(900ms)
  expect tab.value("Bend") == "0" and tab.is_visible("0 chaotic")
  wait(400ms)
  tab.click("Hold it there")
  wait(1s)
  expect tab.value("Bend") == "3"

  tab.click("Order to chaos")
  tab.click("Egg")
  wait(2s)
  expect tab.value("Bend") == "100" and tab.is_visible("Order to chaos")
}
