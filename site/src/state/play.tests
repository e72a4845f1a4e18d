import test_tabs { BrowserTab, becomes_true, css, open_tab, wait }
import ../helpers {
  ball_at, center_of, choose_path, color_in, corners_of, drag_and_hold, drag_handle, open_circle,
  open_paused, press_on_handle, type_shot,
}
import ../rules/vector { Vector }

with test_tabs

fn count_of(tab: BrowserTab) -> Int {
  figure = tab.texts(css(".count strong"))[0].cut(' ').1 else ""
  figure.replace(",", "").to_int() else panic("that isn't a count")
}

fn wait_for_bounce(tab: BrowserTab, bounce: Int) {
  expect becomes_true(10s, () => count_of(tab) == bounce)
}

// Waits for this many tenths of a second, and expects that the count never goes down.
fn watch_count(tab: BrowserTab, tenths: Int) {
  for _ in 0..tenths {
    before = count_of(tab)
    wait(100ms)
    expect count_of(tab) >= before
  }
}

fn angles_of_steps(tab: BrowserTab, steps: Size) -> List<Text> {
  List.filled_by(steps, _ => {
    tab.click("Next bounce")
    tab.texts(css(".angles"))[0]
  })
}

test "the ball bounces all through Order to chaos, and is shot again once, a second later" {
  set_time_limit(480s)
  tab = open_tab("/")
  tab.set_frame_rate(20)
  tab.press("o")
  watch_count(tab, 60)
  expect tab.value("Bend") == "42" and count_of(tab) >= 7
  watch_count(tab, 60)
  expect count_of(tab) >= 15
  watch_count(tab, 9)
  expect tab.value("Bend") == "100"
  watch_count(tab, 10)
  wait(200ms)
  expect count_of(tab) == 0
  watch_count(tab, 30)
  expect count_of(tab) >= 4
}

test "the ball bounces off a handle that's held, and is shot again once it's let go" {
  set_time_limit(120s)
  tab = open_circle("0", "90")
  tab.type("Speed", "Slow")
  tab.click("Shoot again")
  wait(500ms)
  before = ball_at(tab)
  drag_and_hold(tab, "#table", (190.0, 260.0), (170.0, 260.0))
  expect ball_at(tab) == before

  // The ball is now 2.05 and then 2.15 along a crossing of 2.1, give or take a frame.
  wait(1550ms)
  expect count_of(tab) == 0 and 176 <= ball_at(tab).0 <= 184
  wait(100ms)
  expect count_of(tab) == 1
    and corners_of(tab, ".tail:nth-of-type(6)")[1] == Vector { x: 170.0, y: 260.0 }
  wait(4850ms)
  expect count_of(tab) == 3
  tab.pointer_up()
  watch_count(tab, 9)
  wait(200ms)
  expect count_of(tab) == 0 and 566 <= ball_at(tab).0 <= 574
}

test "both balls run on while Bend is taken down step by step" {
  set_time_limit(120s)
  tab = open_tab("/")
  tab.click("Twin")
  wait_for_bounce(tab, 5)
  balls = [css("#table .first .ball"), css("#table .twin .ball")]
  for percent in reverse 90..100 {
    earlier = balls.map(ball => center_of(tab, ball))
    watch_count(tab, 3)
    places = balls.map(ball => center_of(tab, ball))
    expect places[0] != earlier[0] and places[1] != earlier[1]
    tab.type("Bend", "{percent}")
    expect balls.map(ball => center_of(tab, ball)) == places
  }

  expect count_of(tab) >= 9
  watch_count(tab, 9)
  wait(200ms)
  expect count_of(tab) == 0 and tab.texts(css(".gap span")) == ["0.0001 away"]
}

test "after bending, the bounces are the new wall's own, and a paused ball goes back at once" {
  tab = open_tab("/")
  start = ball_at(tab)
  wait(1s)
  tab.type("Bend", "60")
  wait(2s)
  for label in ["Pause", "Shoot again"] { tab.click(label) }
  expect angles_of_steps(tab, 3)
    == ["in 37.1°, out 37.1°", "in 37.2°, out 37.2°", "in 45.2°, out 45.2°"]
  tab.type("Bend", "100")
  expect count_of(tab) == 0 and ball_at(tab) == start
  expect angles_of_steps(tab, 3)
    == ["in 34.2°, out 34.2°", "in 41.3°, out 41.3°", "in 53.1°, out 53.1°"]
  wait(2s)
  expect count_of(tab) == 3
}

test "choosing a slide shoots the ball at once, and no second restart follows" {
  set_time_limit(120s)
  tab = open_tab("/")
  tab.click("Add slide")
  wait_for_bounce(tab, 5)
  tab.type("Bend", "90")
  expect count_of(tab) >= 5
  wait(500ms)
  tab.click("Show slide 1")
  expect count_of(tab) == 0 and tab.value("Bend") == "100"
  watch_count(tab, 50)
  expect count_of(tab) >= 7
}

// Whether the table's trail is under the ball's tail, and whether the chart has its latest bounce.
fn marks_of_ball(tab: BrowserTab) -> (Bool, Bool) {
  tail = corners_of(tab, ".tail:nth-of-type(6)")
  (x, y) = center_of(tab, css("#chart .latest"))
  (
    color_in(tab, "#trail", tail[2].x, tail[2].y).a > 0,
    color_in(tab, "#shot-dots", F64(x), F64(y)).a > 0,
  )
}

test "in a presentation, the ball has its tail but no trail until it's shot again" {
  set_time_limit(480s)
  tab = open_tab("/")
  tab.set_frame_rate(20)
  tab.type("Preview", "none")
  for label in ["Add slide", "Present"] { tab.click(label) }
  tab.press("o")
  wait(6s)
  expect count_of(tab) >= 7
  wait_for_bounce(tab, count_of(tab) + 1)
  expect marks_of_ball(tab) == (false, false)
  wait_for_bounce(tab, 2)
  expect marks_of_ball(tab) == (true, true)
}

// In this circle the ball bounces every 0.2 seconds, so a restart soon shows in the count.
fn open_brisk() -> BrowserTab {
  tab = open_tab("/?scene=circle~100~0.3~20~3")
  tab.set_frame_rate(10)
  wait(1s)
  tab
}

test "each arrow key puts off the restart for another second" {
  tab = open_brisk()
  for key in ["up", "up", "shift+up"] {
    before = count_of(tab)
    press_on_handle(tab, 3, key)
    expect count_of(tab) == before
    watch_count(tab, 9)
    expect count_of(tab) > before
  }

  wait(150ms)
  expect count_of(tab) == 0
}

type Reset = aim | choose_table | choose_path | undo | shoot_again | twin | preview

test "whatever else shoots the ball does so at once, and just once" {
  set_time_limit(120s)
  tab = open_brisk()
  press_on_handle(tab, 3, "up")
  watch_count(tab, 5)
  expect count_of(tab) >= 5
  match each(Reset.all) {
    :aim => type_shot(tab, "30", "21")
    :choose_table => tab.click("Egg")
    :choose_path => choose_path(tab, 1)
    :undo => tab.click("Undo")
    :shoot_again => tab.click("Shoot again")
    :twin => tab.click("Twin")
    :preview => tab.type("Preview", "10")
  }

  expect count_of(tab) == 0
  wait(400ms)
  tab.click("Next bounce")
  watch_count(tab, 12)
  expect count_of(tab) > 0
}

test "choosing the table that's in play only shoots a ball that's adrift" {
  tab = open_tab("/?scene=egg~100~0.3~20~3")
  wait(1s)
  tab.click("Egg")
  for percent in ["90", "100"] { tab.type("Bend", percent) }
  expect count_of(tab) >= 3
  tab.click("Egg")
  expect count_of(tab) == 0
}

test "starting Order to chaos shoots the ball at once, and holding it does a second later" {
  tab = open_tab("/?scene=egg~{each(0, 100)}~0.3~20~3")
  tab.set_frame_rate(10)
  wait(1s)
  tab.click("Order to chaos")
  expect count_of(tab) == 0
  watch_count(tab, 15)
  tab.click("Hold it there")
  watch_count(tab, 9)
  expect count_of(tab) >= 8
  wait(150ms)
  expect count_of(tab) == 0
}

test "giving up a drag shoots the ball at once, and just once" {
  tab = open_brisk()
  drag_and_hold(tab, "#table", (590.0, 260.0), (600.0, 260.0))
  expect count_of(tab) >= 4
  tab.press("escape")
  expect count_of(tab) == 0
  tab.pointer_up()
  watch_count(tab, 15)
}

test "a gold handle that's held puts off the restart too" {
  tab = open_brisk()
  press_on_handle(tab, 3, "up")
  (x, y) = center_of(tab, css(".cue .tip"))
  tab.point_at(css("#table"), F64(x), F64(y))
  tab.pointer_down()
  watch_count(tab, 15)
  tab.pointer_up()
  wait(1050ms)
  expect count_of(tab) == 0
}

test "a ball that's paused adrift has angles only for a bounce on this wall, and is shot again" {
  tab = open_brisk()
  press_on_handle(tab, 3, "up")
  tab.click("Pause")
  expect count_of(tab) >= 4 and tab.count(css(".angles, .wedge")) == 0
  tab.click("Next bounce")
  expect tab.count(css(".angles, .wedge")) == 3
  wait(1s)
  expect count_of(tab) == 0
}

test "the preview follows the wall while the ball is adrift" {
  // With none of its bends, the plectrum is a circle, and this shot draws a square in it.
  tab = open_tab("/?scene=plectrum~100~0~45~3")
  tab.type("Preview", "10")
  tab.type("Speed", "Fast")
  wait(1s)
  tab.type("Bend", "0")
  expect count_of(tab) > 10 and tab.is_visible("Orderly")
  expect color_in(tab, "#trail", 494.0, 156.0).a > 0
  expect color_in(tab, "#shot-dots", 238.5, 351.5).a == 255
}

test "once it's shot again, a chaotic ball makes just the bounces that the link gives" {
  set_time_limit(120s)
  tab = open_tab("/?scene=racetrack~100~0.1~70~3")
  tab.set_frame_rate(10)
  tab.press("o")
  wait(1500ms)
  tab.type("Bend", "93")
  drag_handle(tab, 1, -7.0, 3.0)
  wait(300ms)
  press_on_handle(tab, 3, "up")
  tab.type("Bend", "97")
  wait(1050ms)
  expect count_of(tab) == 0 and tab.is_visible("Looks chaotic")

  // By the end, a difference in the last digit would have grown to whole degrees.
  angles = angles_of_steps(tab, 100)
  expect angles == angles_of_steps(open_paused(tab.address(), "other"), 100)
}

test "both balls run on at the most bounces that a shot and a speed can give" {
  set_time_limit(120s)
  tab = open_tab("/?scene=racetrack~100~0.1~1~12")
  tab.set_frame_rate(10)
  tab.type("Speed", "Blur")
  tab.type("Preview", "2,000")
  tab.click("Twin")
  tab.press("o")
  watch_count(tab, 15)
  for percent in ["100", "0", "100"] {
    tab.type("Bend", percent)
    before = count_of(tab)
    watch_count(tab, 2)
    expect count_of(tab) > before
  }

  expect count_of(tab) > 10_000
}
