import test_tabs { BrowserTab, css, open_blank_tab, wait }
import ../helpers {
  add_nudged_slide, choose_path, chosen_path, chosen_period, chosen_shape, current_slide, egg_link,
  listed_paths, open_paused, press_on_handle, pressed_cards, rotation_of, route, shot_of, trace_of,
}

with test_tabs

fn axes(tab: BrowserTab) -> List<Text> { tab.texts(css(".position, .angle")) }

test "a slide brings back the path, the nudged shot, the zoom and the twin" {
  tab = open_paused()
  add_nudged_slide(tab)
  (zoomed, nudged) = (axes(tab), shot_of(tab))
  for label in ["Circle", "Show all", "Twin", "5 bounces"] { tab.click(label) }
  tab.type("Preview", "10")
  tab.type("Speed", "Fast")
  expect current_slide(tab) == "1 changed" and axes(tab) != zoomed
  tab.click("Show slide 1")
  expect chosen_shape(tab) == "Cushion" and chosen_period(tab) == "4"
  expect listed_paths(tab) == ["Stable length 6.234", "Unstable length 6.664"]
  expect pressed_cards(tab) == ["Stable length 6.234"]
  expect rotation_of(tab) == "1/4" and trace_of(tab) == "1.7786"
  expect axes(tab) == zoomed and tab.is_checked("Twin")
  expect tab.value("Preview") == "many" and tab.value("Speed") == "normal"
  expect shot_of(tab) == nudged and nudged.1 == 46.0 and current_slide(tab) == "1"
  expect route(tab, ".slide") == route(tab)
}

test "a slide is marked changed by all that it holds, and choosing it again brings it back" {
  tab = open_paused()
  choose_path(tab, 1)
  tab.click("Add slide")
  tab.click("Next bounce")
  expect current_slide(tab) == "1"
  match each(0..9) {
    0 => press_on_handle(tab, 3, "down")
    1 => tab.type("Bend", "99")
    2 => tab.click("Nudge by 1°")
    3 => tab.click("2 bounces")
    4 => choose_path(tab, 1)
    5 => tab.click("Zoom in")
    6 => tab.click("Twin")
    7 => tab.type("Preview", "10")
    else => tab.type("Speed", "Slow")
  }

  expect current_slide(tab) == "1 changed"
  tab.click("Show slide 1")
  expect current_slide(tab) == "1" and tab.is_visible("Bounce 0")
}

test "a slide isn't marked once the page is put back by hand" {
  tab = open_paused("/?scene=pebble~100~0.3~60~3")
  choose_path(tab, 1)
  tab.click("Add slide")
  for percent in ["90", "100"] { tab.type("Bend", percent) }
  expect current_slide(tab) == "1"
}

test "after a reload, each slide brings back its own path and not its mirror image" {
  tab = open_paused("/?scene=egg~100~0.3~60~4")
  expect listed_paths(tab)[..2] == ["Stable length 6.855", "Stable length 6.855"]
  var routes = List<List<(F64, F64)>>()
  for place in [1, 2, 2] {
    if routes.size == 2 {
      tab.click("Ellipse")
      tab.click("5 bounces")
    }

    choose_path(tab, place)
    routes.push(route(tab))
    tab.click("Add slide")
  }

  expect routes[0] != routes[1]
  tab.reload()
  expect current_slide(tab) == ""
  for index, count in [4, 4, 2] {
    tab.click("Show slide {index + 1}")
    expect listed_paths(tab).size == count and route(tab) == routes[index]
    expect pressed_cards(tab).size == 1 and current_slide(tab) == "{index + 1}"
  }

  expect pressed_cards(tab) == ["Neutral length 12.763"]
  expect rotation_of(tab) == "2/5"
}

test "a link leaves the talk alone" {
  tab = open_paused()
  tab.click("Add slide")
  saved = tab.stored(:local, "talk")
  tab.visit(egg_link)
  expect chosen_shape(tab) == "Egg" and current_slide(tab) == ""
  expect tab.stored(:local, "talk") == saved
  tab.click("Show slide 1")
  wait(500ms)
  expect tab.address() == "/?scene=cushion~100~0.555~45~4"
}

test "a forty-first slide is refused" {
  set_time_limit(120s)
  tab = open_paused()
  for _ in 0..40 { tab.click("Add slide") }
  saved = tab.stored(:local, "talk")
  tab.click("Add slide")
  expect tab.is_visible("A talk can't have more than 40 slides.")
  expect tab.count(css(".slide")) == 40 and current_slide(tab) == "40"
  expect tab.stored(:local, "talk") == saved
}

test "the page says when the browser won't keep the talk, which still works" {
  tab = open_paused()
  tab.click("Add slide")
  expect tab.count(css(".notice")) == 0
  tab.set_storage_full(true)
  for label in ["Egg", "Add slide", "Circle", "Add slide", "Show slide 2"] { tab.click(label) }
  expect tab.has_text(css(".notice"), "won't keep the talk") and chosen_shape(tab) == "Egg"
  tab.set_storage_full(false)
  tab.click("Add slide")
  expect tab.count(css(".notice")) == 0
  tab.reload()
  expect tab.count(css(".slide")) == 4
}

test "the page says when the kept talk is damaged, and doesn't erase it" {
  tab = open_blank_tab()
  tab.store(:local, "talk", "[1, 2")
  tab.visit("/")
  expect tab.is_visible("The talk that this browser kept can't be read.")
  tab.click("Add slide")
  expect tab.stored(:local, "talk.unread") == "[1, 2"
}

fn add_bends(tab: BrowserTab) {
  choose_path(tab, 1)
  tab.click("Add slide")
  tab.type("Bend", "40")
  tab.click("Add slide")
  tab.type("Bend", "60")
  choose_path(tab, 1)
  tab.click("Add slide")
}

test "Page Down and Page Up go through the slides, and stop Order to chaos" {
  set_time_limit(120s)
  tab = open_paused()
  add_bends(tab)
  tab.click("Show slide 1")
  tab.press("pagedown")
  expect chosen_path(tab) == "Stable length 6.363, -1.7155"
  tab.press("pagedown")
  expect listed_paths(tab) == ["Stable length 6.320", "Unstable length 6.578"]
  expect tab.count(css(".chosen")) == 0 and current_slide(tab) == "3"
  tab.click("Next bounce")
  tab.press("pagedown")
  expect tab.is_visible("Bounce 1") and current_slide(tab) == "3"
  tab.press("o")
  wait(1500ms)
  expect tab.is_visible("Hold it there")
  tab.press("pageup")
  wait(1s)
  expect tab.value("Bend") == "40" and current_slide(tab) == "2"
}

test "the clicker works from any field, and leaves the field alone past the ends" {
  set_time_limit(120s)
  tab = open_paused()
  add_bends(tab)
  tab.click("Show slide 1")
  for field in ["Bend", "Start angle", "Caption of slide 2", "Layout of slide 2"] {
    for index, key in ["pageup", "pagedown", "pagedown", "pagedown", "pageup", "pageup"] {
      tab.press_in(field, key)
      expect current_slide(tab) == ["1", "2", "3", "3", "2", "1"][index]
    }
  }
}

test "with none current, either key shows the first slide" {
  tab = open_paused()
  for label in ["Egg", "Add slide", "Circle", "Add slide"] { tab.click(label) }
  tab.reload()
  tab.press(each("pagedown", "pageup"))
  expect current_slide(tab) == "1" and chosen_shape(tab) == "Egg"
}

test "with no slides, the keys still move the slider" {
  tab = open_paused()
  _ = tab.bounding_box("Bend")  // Only Chromium moves a slider by these keys.
  tab.press_in("Bend", "pagedown")
  expect tab.value("Bend") == "90"
}

test "a number that's half typed doesn't get into the next slide" {
  tab = open_paused()
  for label in ["Add slide", "Egg", "Add slide"] { tab.click(label) }
  tab.type("Start angle", "7")
  tab.press("pageup")
  expect tab.value("Start angle") == "45"
  tab.click("Next bounce")
  expect current_slide(tab) == "1"
}

test "a slide ends a drag" {
  tab = open_paused()
  for label in ["Circle", "Add slide", "Egg", "Add slide"] { tab.click(label) }
  tab.point_at(css("#chart"), 300.0, 200.0)
  tab.pointer_down()
  tab.press("pageup")
  tab.point_at(css("#chart"), 320.0, 220.0)
  tab.pointer_up()
  expect current_slide(tab) == "1" and shot_of(tab) == (55.5, 45.0)
}

fn is_in_row(tab: BrowserTab, target: Str) -> Bool {
  (row, box) = (tab.bounding_box(css(".slides")), tab.bounding_box(target))
  row.x <= box.x and box.x + box.width <= row.x + row.width
}

test "the row scrolls to the slide that's added, shown or moved" {
  tab = open_paused()
  for _ in 0..6 { tab.click("Add slide") }
  expect is_in_row(tab, "Show slide 6") and not is_in_row(tab, "Show slide 1")
  for _ in 0..5 { tab.press("pageup") }
  expect is_in_row(tab, "Show slide 1")
  tab.press_in("Move slide 4 later", "enter")
  tab.press("enter")
  expect is_in_row(tab, "Show slide 6")
}

test "the talk and both pictures fit the window, and the page fits a phone" {
  tab = open_paused()
  for _ in 0..6 { tab.click("Add slide") }
  for part in ["#table", "#chart", ".talk"] {
    box = tab.bounding_box(css(part))
    expect box.y >= 0.0 and box.y + box.height <= 800.0
  }

  for width in [360, 900, 1180, 1280] {
    tab.resize(width, 800)
    expect not tab.overflows_horizontally(css("html"))
  }
}
