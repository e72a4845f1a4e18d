import random
import test_tabs { BrowserTab, css, open_tab, wait }
import ../helpers {
  add_nudged_slide, add_slides, captions, chosen_shape, circle_link, current_slide, drag_and_hold,
  drag_handle, egg_link, handle_at, linked_scene, open_paused, press_on_handle, shot_of, trace_of,
  type_shot,
}
import ../rules/wall { Wall }
import ./moves { Move, make }

with test_tabs

test "a slow drag is one step to undo and redo" {
  tab = open_tab(circle_link)
  expect tab.is_disabled("Undo") and tab.is_disabled("Redo")
  drag_and_hold(tab, "#table", (590.0, 260.0), (600.0, 260.0))
  wait(1s)
  tab.point_at(css("#table"), 610.0, 260.0)
  tab.pointer_up()
  tab.click("Undo")
  expect handle_at(tab, 1) == (590, 260) and tab.is_disabled("Undo")
  tab.click("Redo")
  expect handle_at(tab, 1) == (610, 260) and tab.is_disabled("Redo")
}

test "steps are undone in order, and a new change ends the chance to redo" {
  tab = open_tab(circle_link)
  tab.click("Ellipse")
  wait(500ms)
  type_shot(tab, "70", "20")
  wait(500ms)
  tab.click("Undo")
  expect shot_of(tab) == (30.0, 60.0) and handle_at(tab, 1) == (690, 260)
  wait(500ms)
  expect tab.is_enabled("Redo")
  tab.click("Egg")
  expect tab.is_disabled("Redo")
}

test "Undo stops Order to chaos, and goes back to before it" {
  tab = open_tab("/?scene=egg~70~0.3~60~3")
  tab.click("Order to chaos")
  wait(1200ms)
  tab.click("Undo")
  wait(500ms)
  expect tab.value("Bend") == "70" and tab.is_disabled("Undo")
}

test "a wall that's bent just before Order to chaos can be got back" {
  tab = open_tab(circle_link)
  press_on_handle(tab, 3, "down")
  wait(200ms)
  tab.press("o")
  wait(1500ms)
  tab.click("Egg")
  tab.click("Undo")
  tab.type("Bend", "100")
  expect handle_at(tab, 3) == (390, 64)
}

test "Undo leads back to a wall that was drawn, however soon it was replaced" {
  set_time_limit(120s)
  drawing = each(Move.tap, Move.drag)
  replacing = each<List<Move>>(
    [:choose_shape],
    [:drag],
    [:ease, :tap],
    [:ease, :drag],
    [:dissolve, :tap],
    [:dissolve, :rest, :choose_shape],
  )

  tab = open_paused(egg_link)
  make(tab, drawing)
  make(tab, :copy_link)
  drawn = linked_scene(tab).design
  for move in replacing { make(tab, move) }
  var designs = List<Wall>()
  while tab.is_enabled("Undo") {
    make(tab, :undo)
    make(tab, :copy_link)
    designs.push(linked_scene(tab).design)
  }

  expect designs.any(design => design == drawn)
}

test "Undo goes back 200 steps, and no further" {
  set_time_limit(120s)
  tab = open_paused()
  for count in 0..205 {
    tab.click(if count % 2 == 0 { "Ellipse" } else { "Circle" })
  }

  for _ in 0..200 {
    expect tab.is_enabled("Undo")
    tab.click("Undo")
  }

  expect tab.is_disabled("Undo") and chosen_shape(tab) == "Ellipse"
}

fn slide_pictures(tab: BrowserTab) -> List<Text?> {
  List.filled_by(
    tab.count(css(".slide")),
    index => tab.attribute(css(".slides li:nth-of-type({index + 1}) .cloth"), "points"),
  )
}

test "Undo takes back a deletion and a move, and a wall that a slide replaced" {
  tab = open_paused()
  add_slides(tab, ["Egg", "Pebble", "Circle"])
  tab.click("Show slide 1")
  tab.click("Add slide")
  tab.type("Caption of slide 2", "Again")
  tab.click("Move slide 2 later")
  tab.click("Delete slide 2")
  expect captions(tab) == "Egg Again Circle"
  for _ in 0..2 { tab.click("Undo") }
  expect captions(tab) == "Egg Again Pebble Circle" and current_slide(tab) == "2"

  (pictures, (x, y)) = (slide_pictures(tab), handle_at(tab, 1))
  drag_handle(tab, 1, -9.0, 0.0)
  tab.click("Show slide 4")
  tab.click("Undo")
  expect handle_at(tab, 1) == (x - 9, y) and current_slide(tab) == "2 changed"
  expect slide_pictures(tab) == pictures
  for number in [1, 2] {
    tab.click("Show slide {number}")
    expect handle_at(tab, 1) == (x, y)
  }
}

test "undoing a showing brings back the path, the zoom and the twin that it replaced" {
  tab = open_paused()
  tab.click("Add slide")
  add_nudged_slide(tab)
  tab.click("Show slide 1")
  expect not tab.is_checked("Twin") and tab.is_disabled("Zoom out")
  tab.click("Undo")
  expect current_slide(tab) == "2" and trace_of(tab) == "1.7786"
  expect tab.is_checked("Twin") and tab.is_enabled("Zoom out")
  tab.click("Redo")
  expect current_slide(tab) == "1" and tab.count(css(".chosen")) == 0
}

test "undoing anything else leaves the zoom and the twin alone" {
  tab = open_paused()
  for label in ["Add slide", "Egg", "Zoom in", "Twin", "Undo", "Undo"] { tab.click(label) }
  expect tab.count(css(".slide")) == 0 and chosen_shape(tab) == "Cushion"
  expect tab.is_checked("Twin") and tab.is_enabled("Zoom out") and tab.is_disabled("Undo")
}

test "a caption is one step each time that its field is entered" {
  tab = open_paused()
  tab.click("Add slide")
  for caption in ["Rings", "Chaos"] {
    tab.type("Caption of slide 1", caption)
    tab.focus("Guide")
  }

  for caption in ["Rings", ""] {
    tab.click("Undo")
    expect captions(tab) == caption and current_slide(tab) == "1"
  }
}

test "what changes nothing isn't a step" {
  tab = open_paused()
  for label in ["Add slide", "Show slide 1", "Update slide 1", "Undo"] { tab.click(label) }
  expect tab.is_disabled("Undo")
}

test "Undo and Redo never erase another tab's slide, and still bring back a wall" {
  (first, second) = (open_paused(), open_paused())
  for label in ["Egg", "Add slide", "Circle", "Add slide"] { first.click(label) }
  first.click("Undo")
  add_slides(second, ["Pebble"])
  saved = second.stored(:local, "talk")
  first.click("Redo")
  expect first.has_text(css(".toasts"), "Another tab has changed the talk")
  for _ in 0..3 { first.press_in("Guide", "ctrl+z") }
  expect chosen_shape(first) == "Egg" and second.stored(:local, "talk") == saved

  // What this tab does afterward can be undone.
  first.click("Delete slide 2")
  first.click("Undo")
  expect captions(second) == " Pebble"
}

// Each move is one step, so long as it changes something.
fn make_move(tab: BrowserTab, edit dice: random.Rng, count: Int) {
  size = tab.count(css(".slide"))
  number = 1 + dice.below(max(size, 1))
  match if size < 2 { 0 } else { dice.below(7) } {
    0 => tab.click("Add slide")
    1 => tab.click("Delete slide {number}")
    2 => tab.click(if number == 1 { "Move slide 1 later" } else { "Move slide {number} earlier" })
    3 => tab.type("Caption of slide {number}", "c{count}")
    4 => tab.click("Show slide {number}")
    5 => tab.click("Update slide {number}")
    else => tab.click(["Egg", "Pebble", "Circle"][count % 3])
  }
}

fn all_of(tab: BrowserTab) -> (Text, Text, Text, List<Text?>) {
  (captions(tab), current_slide(tab), chosen_shape(tab), slide_pictures(tab))
}

test "Undo and Redo retrace any run of moves, a step at a time" {
  set_time_limit(120s)
  var dice = random.new(each(1, 2))
  tab = open_paused()
  var states: List<(Text, Text, Text, List<Text?>)> = [all_of(tab)]
  for count in 0..16 {
    make_move(tab, edit dice, count)
    if all_of(tab) != states[states.size - 1] { states.push(all_of(tab)) }
  }

  for state in states[..states.size - 1].reversed() {
    tab.click("Undo")
    expect all_of(tab) == state
  }

  expect tab.is_disabled("Undo")
  for state in states[1..] {
    tab.click("Redo")
    expect all_of(tab) == state
  }
}
