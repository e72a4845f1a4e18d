import test_tabs { BrowserTab, css, open_blank_tab, open_tab, wait }
import ../helpers {
  ball_at, center_of, color_in, corners_of, number_in, open_circle, open_paused, type_shot,
}
import ../rules/hard_walls { awkward_links }

with test_tabs

test "the ball runs at its speed, pauses, and can be shot again" {
  // Each crossing of the circle is 2 long, and the normal pace is 3.5.
  tab = open_circle("0", "90")
  wait(2s)
  expect tab.is_visible("Bounce 3")
  tab.click("Pause")
  stopped_at = ball_at(tab)
  wait(1s)
  expect ball_at(tab) == stopped_at
  tab.click("Shoot again")
  expect tab.is_visible("Bounce 0") and ball_at(tab) == (590, 260)
  tab.type("Speed", "Fast")
  tab.click("Play")
  wait(520ms)
  expect tab.is_visible("Bounce 7")
}

// The picture's y points down, so the table is on the right of each side of its outline.
fn is_on_cloth(outline: [Vector], point: Vector) -> Bool {
  for index, corner in outline {
    side = outline[(index + 1) % outline.size] - corner
    if not (side.cross(point - corner) / side.length() < 0.5) { return false }
  }

  true
}

test "both balls and their tails are drawn inside the wall that's drawn" {
  set_time_limit(120s)
  tab = open_tab("/?scene={each(awkward_links)}")
  is_bending = each(false, true)
  tab.click("Twin")
  for step in 0..20 {
    wait(50ms)
    if is_bending { tab.type("Bend", "{step * 37 % 100}") }
    outline = corners_of(tab, "#table .wall")
    for ball in [".first", ".twin"] {
      (x, y) = center_of(tab, css("#table {ball} .ball"))
      tail = corners_of(tab, "#table {ball} .tail:nth-of-type(6)")
      expect tail[0].distance_to(Vector { x: F64(x), y: F64(y) }) < 1.0
      expect tail.all(point => is_on_cloth(outline, point))
    }
  }

  expect not tab.is_visible("Bounce 0")
}

test "stepping stops at each bounce, on the table and the chart, and shows its angles" {
  tab = open_circle("0", "45")
  tab.click("Next bounce")
  expect ball_at(tab) == (390, 60)
  tab.click("Next bounce")
  wait(1s)
  expect ball_at(tab) == (190, 260) and center_of(tab, css("#chart .latest")) == (411, 352)
  expect tab.texts(css(".count")) == ["Bounce 2 in 45.0°, out 45.0°"]
  expect corners_of(tab, ".tangent").map(end => (end.x, end.y)) == [(190.0, 176.0), (190.0, 344.0)]

  // Each wedge's arc ends on one of the ball's two lines.
  expect corners_of(tab, ".wedge:nth-of-type(1)")[12] == Vector { x: 232.4, y: 302.4 }
  expect corners_of(tab, ".wedge:nth-of-type(2)")[12] == Vector { x: 232.4, y: 217.6 }
}

test "a clockwise bounce shows its acute angles, and the twin is ringed at the same bounce" {
  tab = open_circle("0", "135")
  tab.click("Twin")
  tab.click("Next bounce")
  expect tab.texts(css(".angles")) == ["in 45.0°, out 45.0°"]
  expect 583 <= center_of(tab, css("#chart .twin .latest")).0 <= 584
}

test "a new wall or shot sends the ball back to its start, even while it's paused" {
  tab = open_circle("0", "45")
  tab.click("Next bounce")
  tab.click("Ellipse")
  expect tab.is_visible("Bounce 0") and ball_at(tab) == (690, 260)
  tab.click("Next bounce")
  type_shot(tab, "50", "45")
  expect tab.is_visible("Bounce 0") and ball_at(tab) == (90, 260)
}

test "the balls and the trail keep to the wall in play, when Bend has eased it" {
  // With none of its bends, the plectrum is a circle of radius 1.04, which is 208 in the picture.
  bend_in_link = each(0, 100)
  tab = open_blank_tab()
  tab.set_reduced_motion(true)
  tab.visit("/?scene=plectrum~{bend_in_link}~0~45~3")
  if bend_in_link != 0 { tab.type("Bend", "0") }
  middle = Vector { x: 390.0, y: 260.0 }
  expect corners_of(tab, "#table .wall").all(at => at.distance_to(middle).is_near(208.0, 0.1))
  expect ball_at(tab) == (598, 260)
  expect color_in(tab, "#trail", 494.0, 156.0).a > 0
    and color_in(tab, "#trail", 610.0, 252.0).a == 0
  tab.click("Twin")
  tab.click("Next bounce")
  expect ball_at(tab) == (390, 52) and center_of(tab, css("#table .twin .ball")) == (390, 52)
}

test "with no preview, the path is drawn only as the ball gets there" {
  tab = open_circle("0", "45")
  tab.click("Pause")
  expect color_in(tab, "#trail", 490.0, 160.0).a > 0
  tab.type("Preview", "none")
  expect color_in(tab, "#trail", 490.0, 160.0).a == 0
  tab.click("Next bounce")
  expect color_in(tab, "#trail", 490.0, 160.0).a > 0
  expect color_in(tab, "#trail", 290.0, 160.0).a == 0
}

fn gap_after_30_bounces(tab: BrowserTab) -> F64 {
  for _ in 0..30 { tab.click("Next bounce") }
  number_in(tab.texts(css(".gap span"))[0].cut(' ').0)
}

test "the twin stays close in an orderly table, and is lost in a chaotic one" {
  tab = open_paused()
  tab.click("Twin")
  tab.click("Egg")
  type_shot(tab, "10", "8")
  expect tab.is_visible("Looks orderly") and 0.0 < gap_after_30_bounces(tab) < 0.02
  tab.click("Racetrack")
  type_shot(tab, "10", "70")
  expect tab.is_visible("Looks chaotic") and gap_after_30_bounces(tab) > 0.2
  expect center_of(tab, css("#chart .twin .latest")) != center_of(tab, css("#chart > .latest"))
}

test "the ball waits for Play if the device asks for less motion" {
  tab = open_blank_tab()
  tab.set_reduced_motion(true)
  tab.visit("/")
  wait(1s)
  expect tab.is_visible("Play") and tab.is_visible("Bounce 0")
}

test "the twin keeps pace while the ball plays" {
  tab = open_circle("10", "70")
  tab.click("Twin")
  wait(2s)
  expect 0.0 < number_in(tab.texts(css(".gap span"))[0].cut(' ').0) < 0.002
}

test "a preview of ten draws ten bounces" {
  // Each bounce is 20 degrees further round.
  tab = open_circle("0", "10")
  tab.click("Pause")
  tab.type("Preview", "10")
  expect color_in(tab, "#shot-dots", 66.0 + 690.0 * 200.0 / 360.0, 439.0).a == 255
  expect color_in(tab, "#shot-dots", 66.0 + 690.0 * 220.0 / 360.0, 439.0).a == 0
}
