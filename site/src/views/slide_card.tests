import test_tabs { BrowserTab }
import ../helpers { add_slides, captions, chosen_shape, current_slide, open_paused }

with test_tabs

test "a slide is added after the current one, and any slide can be moved or deleted" {
  tab = open_paused()
  add_slides(tab, ["Circle", "Egg", "Pebble"])
  expect tab.is_disabled("Move slide 1 earlier") and tab.is_disabled("Move slide 3 later")
  tab.click("Show slide 1")
  add_slides(tab, ["Ellipse"])
  expect captions(tab) == "Circle Ellipse Egg Pebble"
  tab.press_in("Move slide 2 later", "enter")
  expect captions(tab) == "Circle Egg Ellipse Pebble" and tab.is_focused("Move slide 3 later")
  tab.click("Move slide 4 earlier")
  tab.click("Delete slide 1")
  expect captions(tab) == "Egg Pebble Ellipse" and current_slide(tab) == "3"
}

test "a slide can be dragged by its handle" {
  tab = open_paused()
  add_slides(tab, ["Circle", "Egg", "Pebble"])
  tab.drag("Move slide 1", "Move slide 3")
  expect captions(tab) == "Egg Pebble Circle" and current_slide(tab) == "2"
}

test "deleting the current slide leaves the table, and the next slide goes last" {
  tab = open_paused()
  add_slides(tab, ["Circle", "Egg", "Pebble"])
  tab.click("Show slide 1")
  tab.click("Delete slide 1")
  expect current_slide(tab) == "" and chosen_shape(tab) == "Circle"
  add_slides(tab, ["Ellipse"])
  expect captions(tab) == "Egg Pebble Ellipse"
}

test "Update takes the page, and keeps the caption and the layout" {
  tab = open_paused()
  add_slides(tab, ["Circle", "Egg"])
  tab.type("Layout of slide 2", "Chart")
  tab.click("Pebble")
  expect current_slide(tab) == "2 changed"
  tab.click("Update slide 2")
  expect current_slide(tab) == "2"
  tab.reload()
  for index, shape in ["Circle", "Pebble"] {
    tab.click("Show slide {index + 1}")
    expect chosen_shape(tab) == shape
    expect tab.value("Layout of slide {index + 1}") == ["both", "chart_only"][index]
  }

  expect captions(tab) == "Circle Egg"
}

test "a caption or a layout doesn't take what's been improvised into the slide" {
  tab = open_paused()
  add_slides(tab, ["Circle"])
  tab.click("Egg")
  tab.type("Caption of slide 1", "Round")
  tab.type("Layout of slide 1", "Table")
  expect current_slide(tab) == "1 changed"
  tab.click("Show slide 1")
  expect chosen_shape(tab) == "Circle"
}

test "a caption has up to 100 characters, however many bytes they take" {
  tab = open_paused()
  tab.click("Add slide")
  caption = "𝜃é".repeat(50)
  tab.paste("Caption of slide 1", caption)
  tab.press("x")
  expect tab.is_visible("A caption can't have more than 100 characters.")
  expect captions(tab) == caption
  tab.reload()
  expect captions(tab) == caption
}

test "two tabs keep each other's slides and captions" {
  (first, second) = (open_paused(), open_paused())
  add_slides(first, ["Circle"])
  add_slides(second, ["Egg"])
  add_slides(first, ["Pebble"])
  expect captions(second) == "Circle Pebble Egg" and current_slide(second) == "3"
  first.click("Delete slide 3")
  expect captions(second) == "Circle Pebble" and current_slide(second) == ""
  expect chosen_shape(second) == "Egg"
}

test "a tab that missed another's save doesn't erase it" {
  tab = open_paused()
  add_slides(tab, ["Circle"])
  elsewhere = open_paused("/", browser: "other")
  add_slides(elsewhere, ["Ellipse", "Egg"])
  tab.store(:local, "talk", elsewhere.stored(:local, "talk"), is_heard: false)
  tab.click("Update slide 1")
  expect captions(tab) == "Ellipse Egg"
}

test "Ctrl+Z in the angle's field leaves a caption alone" {
  (tab, other) = (open_paused(), open_paused())
  tab.click("Add slide")
  type_keys(tab, "Caption of slide 1", "rings")
  for label in ["Egg", "Add slide", "Start angle"] { tab.click(label) }
  tab.press("up")
  expect tab.value("Start angle") == "46"
  tab.press("ctrl+z")
  expect captions(tab) == "rings " and captions(other) == "rings "
  expect tab.value("Start angle") is "45" | "46" and tab.is_focused("Start angle")
  tab.reload()
  expect captions(tab) == "rings "
}

// Only Chromium keeps its own history of what's typed, and measuring a field moves the test there.
fn type_keys(tab: BrowserTab, field: Str, keys: Str) {
  _ = tab.bounding_box(field)
  for key in keys.chars { tab.press_in(field, "{key}") }
}

test "no key for undo or redo changes a caption from anywhere else, when Undo and Redo wouldn't" {
  set_time_limit(120s)
  tab = open_paused()
  for _ in 0..3 { tab.click("Add slide") }

  // A field can undo its own typing. That leaves the browser one caption to undo, and one to redo.
  type_keys(tab, "Caption of slide 1", "ab")
  type_keys(tab, "Caption of slide 2", "c")
  tab.press("ctrl+z")
  tab.click("Egg")
  expect captions(tab) == "ab  "
  saved = tab.stored(:local, "talk")
  places = [
    "Start position", "Start angle", "Caption of slide 3", "Layout of slide 3", "Speed", "Preview",
    "Bend", "Twin", "Guide", "Present",
  ]

  for place in places {
    tab.focus(place)
    if place is "Guide" | "Present" { tab.press("enter") }
    for key in ["ctrl+y", "ctrl+shift+z", "ctrl+z", "ctrl+y", "ctrl+shift+z"] {
      tab.press(key)
      expect tab.stored(:local, "talk") == saved
    }

    tab.press("escape")
  }

  expect captions(tab) == "ab  "
}
