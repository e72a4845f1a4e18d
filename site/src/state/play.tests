import test_tabs { BrowserTab, becomes_true, css, open_tab, wait }
import ../helpers { ball_at, center_of, color_in, corners_of, number_in, open_circle }
import ../rules/vector { Vector }

with test_tabs

fn count_of(tab: BrowserTab) -> Int {
  figure = tab.texts(css(".count strong"))[0].cut(' ').1 else ""
  figure.replace(",", "").to_int() else panic("that isn't a count")
}

fn wait_for_bounce(tab: BrowserTab, bounce: Int) {
  expect becomes_true(10s, () => count_of(tab) == bounce)
}

// Waits for this many tenths of a second, and expects that the count never goes down.
fn watch_count(tab: BrowserTab, tenths: Int) {
  for _ in 0..tenths {
    before = count_of(tab)
    wait(100ms)
    expect count_of(tab) >= before
  }
}

fn angles_of_steps(tab: BrowserTab, steps: Size) -> List<Text> {
  List.filled_by(steps, _ => {
    tab.click("Next bounce")
    tab.texts(css(".angles"))[0]
  })
}

test "the ball bounces all through Order to chaos, and is shot again once, a second later" {
  set_time_limit(120s)
  tab = open_tab("/")
  tab.set_frame_rate(20)
  tab.press("o")
  watch_count(tab, 60)
  expect tab.value("Bend") == "42" and count_of(tab) >= 7
  watch_count(tab, 60)
  expect count_of(tab) >= 15
  watch_count(tab, 9)
  expect tab.value("Bend") == "100"
  watch_count(tab, 10)
  wait(200ms)
  expect count_of(tab) == 0
  watch_count(tab, 30)
  expect count_of(tab) >= 4
}

test "the ball bounces off a handle that's held, and is shot again once it's let go" {
  set_time_limit(120s)
  tab = open_circle("0", "90")
  tab.type("Speed", "Slow")
  tab.click("Shoot again")
  wait(500ms)
  before = ball_at(tab)
  tab.point_at(css("#table"), 190.0, 260.0)
  tab.pointer_down()
  tab.point_at(css("#table"), 170.0, 260.0)
  expect ball_at(tab) == before

  // The ball is now 2.05 and then 2.15 along a crossing of 2.1, give or take a frame.
  wait(1550ms)
  expect count_of(tab) == 0 and 176 <= ball_at(tab).0 <= 184
  wait(100ms)
  expect count_of(tab) == 1
    and corners_of(tab, ".tail:nth-of-type(6)")[1] == Vector { x: 170.0, y: 260.0 }
  wait(4850ms)
  expect count_of(tab) == 3
  tab.pointer_up()
  watch_count(tab, 9)
  wait(200ms)
  expect count_of(tab) == 0 and 566 <= ball_at(tab).0 <= 574
}

test "both balls run on while Bend is taken down step by step" {
  set_time_limit(120s)
  tab = open_tab("/")
  tab.click("Twin")
  wait_for_bounce(tab, 5)
  balls = [css("#table .first .ball"), css("#table .twin .ball")]
  for percent in reverse 90..100 {
    earlier = balls.map(ball => center_of(tab, ball))
    watch_count(tab, 3)
    places = balls.map(ball => center_of(tab, ball))
    expect places[0] != earlier[0] and places[1] != earlier[1]
    tab.type("Bend", "{percent}")
    expect balls.map(ball => center_of(tab, ball)) == places
  }

  expect count_of(tab) >= 9
  watch_count(tab, 9)
  wait(200ms)
  expect count_of(tab) == 0 and tab.texts(css(".gap span")) == ["0.0001 away"]
}

test "after bending, the bounces are the new wall's own, and a paused ball goes back at once" {
  tab = open_tab("/")
  start = ball_at(tab)
  wait(1s)
  tab.type("Bend", "60")
  wait(2s)
  for label in ["Pause", "Shoot again"] { tab.click(label) }
  expect angles_of_steps(tab, 3)
    == ["in 37.1°, out 37.1°", "in 37.2°, out 37.2°", "in 45.2°, out 45.2°"]
  tab.type("Bend", "100")
  expect count_of(tab) == 0 and ball_at(tab) == start
  expect angles_of_steps(tab, 3)
    == ["in 34.2°, out 34.2°", "in 41.3°, out 41.3°", "in 53.1°, out 53.1°"]
  wait(2s)
  expect count_of(tab) == 3
}

test "choosing a slide shoots the ball at once, and no second restart follows" {
  set_time_limit(120s)
  tab = open_tab("/")
  tab.click("Add slide")
  wait_for_bounce(tab, 5)
  tab.type("Bend", "90")
  expect count_of(tab) >= 5
  wait(500ms)
  tab.click("Show slide 1")
  expect count_of(tab) == 0 and tab.value("Bend") == "100"
  watch_count(tab, 50)
  expect count_of(tab) >= 7
}

// Whether the table's trail passes through the ball, and whether the chart has its latest bounce.
fn marks_of_ball(tab: BrowserTab) -> (Bool, Bool) {
  tail = corners_of(tab, ".tail:nth-of-type(6)")
  (x, y) = center_of(tab, css("#chart .latest"))
  (
    color_in(tab, "#trail", tail[2].x, tail[2].y).a > 0,
    color_in(tab, "#shot-dots", F64(x), F64(y)).a > 0,
  )
}

test "in a presentation, the ball has its tail but no trail until it's shot again" {
  set_time_limit(120s)
  tab = open_tab("/")
  tab.set_frame_rate(20)
  tab.type("Preview", "none")
  for label in ["Add slide", "Present"] { tab.click(label) }
  tab.press("o")
  wait(6s)
  expect count_of(tab) >= 7
  wait_for_bounce(tab, count_of(tab) + 1)
  expect marks_of_ball(tab) == (false, false)
  wait_for_bounce(tab, 2)
  expect marks_of_ball(tab) == (true, true)
}
