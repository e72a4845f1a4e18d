import test_tabs { BrowserTab, css, wait }
import ../helpers {
  add_slides, choose_path, chosen_shape, color_in, current_slide, drag, drag_and_hold, handle_at,
  open_paused, says_lost, shot_of, type_shot,
}

with test_tabs

fn heading(tab: BrowserTab) -> List<Text> { tab.texts(css(".caption, .place")) }

fn expect_all_in_window(tab: BrowserTab, width: Int, height: Int) {
  parts = tab.bounding_boxes(css(".presentation :is(header, .figure, footer)"))
  for index, part in parts {
    expect not parts[..index].any(earlier => earlier.overlaps(part))
  }

  for box in parts + tab.bounding_boxes(css("html, .presentation :is(button, input)")) {
    expect box.x >= 0.0 and box.x + box.width <= F64(width)
    expect box.y >= 0.0 and box.y + box.height <= F64(height)
  }

  expect not tab.overflows_horizontally(css("html, .presentation"))
}

test "each picture alone is a third wider, and can be aimed on" {
  set_time_limit(120s)
  tab = open_paused()
  expect tab.is_disabled("Present")
  ordinary = tab.bounding_box(css("#table")).width
  add_slides(tab, ["Egg", "Pebble"])
  tab.type("Layout of slide 1", "Table")
  tab.type("Layout of slide 2", "Chart")
  tab.click("Show slide 1")
  tab.click("Present")
  expect heading(tab) == ["Egg", "1 / 2"] and tab.count(css("#chart")) == 0
  expect tab.bounding_box(css("#table")).width >= ordinary * 4.0 / 3.0
  expect_all_in_window(tab, 1280, 800)

  tab.press("pagedown")
  expect heading(tab) == ["Pebble", "2 / 2"] and tab.count(css("#table")) == 0
  expect tab.bounding_box(css("#chart")).width >= ordinary * 4.0 / 3.0
  expect_all_in_window(tab, 1280, 800)
  drag(tab, "#chart", (238.5, 239.0), (238.5, 239.0))
  expect color_in(tab, "#shot-dots", 238.5, 239.0).a == 255
  tab.press("escape")
  expect shot_of(tab) == (25.0, 90.0) and current_slide(tab) == "2 changed"
  expect tab.is_focused("Present")
}

test "both pictures and the longest caption fit any window" {
  tab = open_paused()
  choose_path(tab, 1)
  tab.click("Add slide")
  caption = "<b>Poncelet</b> & θ ".repeat(5)
  tab.paste("Caption of slide 1", caption)
  tab.click("Present")
  expect heading(tab) == [caption.trim(), "1 / 1"] and tab.count(css(".figure")) == 2
  for (width, height) in [(1280, 800), (1920, 1080), (1024, 768), (360, 740), (740, 360)] {
    tab.resize(width, height)
    expect_all_in_window(tab, width, height)
  }
}

test "Present keeps what's been improvised, and with none current shows the first slide" {
  set_time_limit(120s)
  tab = open_paused()
  add_slides(tab, ["Egg", "Pebble"])
  for label in ["Circle", "Present"] { tab.click(label) }
  expect heading(tab) == ["Pebble", "2 / 2"] and tab.is_disabled("Next slide")
  tab.click("Leave")
  expect chosen_shape(tab) == "Circle"
  tab.reload()
  tab.click("Present")
  expect heading(tab) == ["Egg", "1 / 2"] and tab.is_disabled("Previous slide")
  for label in ["Next slide", "Previous slide", "Leave"] { tab.click(label) }
  expect chosen_shape(tab) == "Egg" and current_slide(tab) == "1"
}

test "the chosen path's figures follow Bend, and the keys still work" {
  set_time_limit(120s)
  tab = open_paused()
  choose_path(tab, 1)
  for label in ["Add slide", "Present"] { tab.click(label) }
  expect tab.texts(css(".facts")) == ["Stable, rotation 1/4, trace 1.7786"]
  tab.type("Bend", "40")
  expect tab.texts(css(".facts")) == ["Stable, rotation 1/4, trace -1.7155"]
  tab.press("n")
  tab.click("Next bounce")
  expect tab.is_visible("Bounce 2")

  // One Escape leaves, wherever the pointer rests.
  tab.hover("Shoot again")
  wait(1s)
  tab.press("escape")
  expect current_slide(tab) == "1 changed"
}

test "during a drag, Escape only gives up the drag, even if it's held" {
  tab = open_paused()
  for label in ["Circle", "Add slide", "Present"] { tab.click(label) }
  drag_and_hold(tab, "#table", (590.0, 260.0), (620.0, 260.0))
  expect handle_at(tab, 1) == (620, 260)
  tab.key_down("escape")
  tab.key_repeat("escape")
  tab.key_up("escape")
  tab.pointer_up()
  expect handle_at(tab, 1) == (590, 260) and tab.is_visible("1 / 1")
  tab.press("escape")
  expect current_slide(tab) == "1"
}

test "a drag that's under way when Leave is pressed doesn't hold up the next" {
  tab = open_paused()
  for label in ["Circle", "Add slide", "Present"] { tab.click(label) }
  tab.finger_down(css("#table"), 590.0, 260.0)
  tab.press_in("Leave", "enter")
  tab.finger_up()
  drag(tab, "#table", (590.0, 260.0), (610.0, 260.0))
  expect handle_at(tab, 1) == (610, 260)
}

test "presenting goes on if the current slide is deleted, and ends with the last" {
  set_time_limit(120s)
  (hall, other) = (open_paused(), open_paused())
  add_slides(hall, ["Egg", "Pebble"])
  hall.click("Present")
  other.click("Delete slide 2")
  expect hall.is_visible("– / 1")
  other.click("Delete slide 1")
  other.click("Add slide")
  expect hall.is_enabled("Present")
}

test "a projector of 1,024 by 768 shows the figures beside both pictures" {
  tab = open_paused()
  tab.resize(1024, 768)
  tab.click("Egg")
  type_shot(tab, "55.5", "46")
  for label in ["Twin", "Add slide", "Present", "Next bounce"] { tab.click(label) }
  for figure in ["Bounce 1", "in 35.5°, out 35.5°", "Looks chaotic", css(".gap span")] {
    expect tab.is_visible(figure)
  }

  expect tab.texts(css(".gap")) == ["Twin 0.0003 away"]
  expect_all_in_window(tab, 1024, 768)
}

// The wall and its marks can reach anywhere in the table's picture, so the figures keep out of it.
fn expect_clear_figures(tab: BrowserTab, width: Int, height: Int) {
  figures = tab.bounding_boxes(css(".readout > *"))
  others = tab.bounding_boxes(css(".stage, .presentation :is(header, footer)"))
  expect figures.size == 6
  for index, figure in figures {
    // That's the height of a line of 14-pixel text.
    expect figure.height >= 18.0 and figure.width > figure.height
    expect figure.x >= 0.0 and figure.x + figure.width <= F64(width)
    expect figure.y >= 0.0 and figure.y + figure.height <= F64(height)
    expect not (others + figures[..index]).any(other => other.overlaps(figure))
  }
}

test "in any window of 1,024 by 768 or more, the figures are clear and don't move the table" {
  set_time_limit(120s)
  tab = open_paused("/?scene=pebble~100~0.3~140~4")
  choose_path(tab, 2)
  type_shot(tab, "30", "140")
  tab.click("Add slide")
  tab.paste("Caption of slide 1", "Wide words ".repeat(9))
  tab.type("Layout of slide 1", each("Both", "Table"))
  tab.click("Present")
  for (width, height) in [(1024, 768), (1240, 768), (1920, 1080), (3440, 768), (1024, 1366)] {
    tab.resize(width, height)
    tab.press_in("Shoot again", "enter")
    table = tab.bounding_box(css("#table"))
    for key in ["t", "n"] { tab.press(key) }
    expect_clear_figures(tab, width, height)
    expect_all_in_window(tab, width, height)
    tab.type("Bend", "50")
    expect says_lost(tab) and tab.bounding_box(css("#table")) == table
    tab.press_in("Shoot again", "t")
    tab.type("Bend", "100")
  }
}
