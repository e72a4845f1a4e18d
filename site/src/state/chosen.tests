import random
import test_tabs { BrowserTab, css, wait }
import ../helpers {
  card, choose_path, chosen_path, chosen_period, chosen_shape, current_slide, drag,
  drag_and_hold_handle, drag_handle, listed_paths, open_table, open_with_path, press_on_handle,
  pressed_cards, rotation_of, route, says_lost, shot_of, trace_of, wait_for_search,
}

with test_tabs

// Three paths of four bounces, as `chosen_path` gives them.
const cushions_square = "Stable length 6.234, 1.7786"
const eggs_path = "Stable length 6.855, 1.5789"
const pebbles_path = "Stable length 6.452, 0.8500"

fn path_at_bend(tab: BrowserTab, percent: Int) -> Text {
  tab.type("Bend", "{percent}")
  chosen_path(tab)
}

test "the chosen path follows a handle's step, and follows it back" {
  tab = open_with_path("egg", 4, 1)
  first = route(tab).sorted()
  expect chosen_path(tab) == eggs_path
  press_on_handle(tab, 1, "left")
  expect chosen_path(tab) == "Stable length 6.828, 1.3163" and not says_lost(tab)
  press_on_handle(tab, 1, "right")
  expect chosen_path(tab) == eggs_path and route(tab).sorted() == first
}

test "Bend takes the chosen path to one place, at once or 1% at a time" {
  set_time_limit(120s)
  (period, place, bend, expected) =
    each((4, 1, 50, "Stable length 6.840, 1.9371"), (7, 3, 52, "Stable length 13.280, 1.3875"))

  tab = open_with_path("egg", period, place)
  for percent in reverse bend..each(bend + 1, 100) { tab.type("Bend", "{percent}") }
  expect chosen_path(tab) == expected
}

test "a path that ceases to exist isn't replaced, and the page says so until another is chosen" {
  tab = open_with_path("egg", 4, 1)
  press_on_handle(tab, 3, "down")
  expect listed_paths(tab) == ["Stable length 6.837", "Unstable length 6.861"]
  expect chosen_path(tab) == "" and tab.count(css(".chosen")) == 0 and says_lost(tab)
  press_on_handle(tab, 3, "down")
  expect says_lost(tab)
  choose_path(tab, 1)
  expect not says_lost(tab)
}

test "a presentation says that the path was lost, whatever its layout" {
  tab = open_with_path("pebble", 4, 2)
  tab.click("Add slide")
  tab.type("Layout of slide 1", each("Table", "Chart", "Both"))
  tab.click("Present")
  tab.type("Bend", "67")
  expect tab.has_text(css(".facts"), "rotation 1/4") and not says_lost(tab)
  tab.type("Bend", "66")
  expect not tab.has_text(css(".facts"), "rotation") and says_lost(tab)
}

test "another table or number of bounces simply leaves none chosen" {
  tab = open_with_path("ellipse", 2, 1)
  for label in ["Ellipse", "2 bounces"] { tab.click(label) }
  expect chosen_path(tab) == "Stable length 4.000, -1.9506"
  tab.click(each("Egg", "3 bounces"))
  expect chosen_path(tab) == "" and not says_lost(tab)
}

test "a card that's pressed during a search is followed from a bent wall, but not another table" {
  tab = open_table("egg", 4)
  for expected in ["Stable length 6.828, 1.3163", ""] {
    if expected == "" { tab.click("Pebble") } else { press_on_handle(tab, 1, "left") }
    expect tab.attribute(css(".gallery"), "aria-busy") == "true"
    tab.click(card(1))
    expect chosen_path(tab) == expected and not says_lost(tab)
  }
}

test "the chosen path and the list follow the wall" {
  tab = open_table("ellipse", 2)
  tab.click(card(1))
  drag(tab, "#table", (690.0, 260.0), (700.0, 260.0))
  drag(tab, "#table", (90.0, 260.0), (80.0, 260.0))
  expect route(tab).sorted() == [(390.0, 60.0), (390.0, 460.0)]
  expect listed_paths(tab).has("Unstable length 6.200")
  expect pressed_cards(tab) == ["Stable length 4.000"]
}

test "a chosen path that follows the wall into an ellipse becomes its family's card" {
  set_time_limit(120s)
  tab = open_table("racetrack", 11, bend: 1)
  tab.click(card(5))
  expect pressed_cards(tab) == ["Stable length 22.393"]
  tab.type("Bend", "0")
  expect listed_paths(tab)
    == ["8.228", "15.851", "22.390", "27.787", "32.735"].map(length => "Neutral length {length}")
  expect pressed_cards(tab) == ["Neutral length 22.390"]
  expect tab.has_text(css(".account"), "Neutral.")
  expect rotation_of(tab) == "3/11" and trace_of(tab) == "2.0000"
}

test "a path that's chosen from the last wall's list, during a search, marks its family's card" {
  tab = open_table("racetrack", 3, bend: 1)
  tab.type("Bend", "0")
  expect tab.attribute(css(".gallery"), "aria-busy") == "true"
  tab.click(card(1))
  wait_for_search()
  expect tab.has_text(css(".account"), "Neutral.") and tab.count(css(".path")) == 1
  expect pressed_cards(tab).size == 1
}

test "a triangle stays chosen at a Bend of 0%, and comes back as itself" {
  tab = open_with_path("cushion", 3, each(1, 3))
  (first, corners) = (chosen_path(tab), route(tab).sorted())
  expect first.starts_with("Unstable length 5.939")
  expect path_at_bend(tab, 1) == "Stable length 5.924, 1.999996"
  expect path_at_bend(tab, 0) == "Neutral length 5.924, 2.0000"
  expect path_at_bend(tab, 1) == "Stable length 5.924, 1.999996"
  expect path_at_bend(tab, 100) == first and route(tab).sorted() == corners
}

test "Order to chaos brings back the very path that a slide had" {
  set_time_limit(600s)
  (shape, period, place, expected) = each(
    ("racetrack", 4, 1, "Stable length 7.532, 0.5213"),
    ("cushion", 5, 10, "Unstable length 10.877, -12.5959"),
  )

  tab = open_with_path(shape, period, place)
  corners = route(tab).sorted()
  for label in ["Add slide", "Present"] { tab.click(label) }
  tab.press("o")
  expect tab.has_text(css(".facts"), "Neutral")
  wait(14s)
  expect tab.value("Bend") == "100" and route(tab).sorted() == corners
  tab.press("escape")
  expect chosen_path(tab) == expected and current_slide(tab) == "1"
}

test "a path that ceased on the way down comes back on the way up" {
  tab = open_with_path("pebble", 4, 2)
  (first, last) = (chosen_path(tab), path_at_bend(tab, 67))
  expect path_at_bend(tab, 0) == "" and says_lost(tab)
  expect path_at_bend(tab, 67) == last and not says_lost(tab)
  expect path_at_bend(tab, 100) == first
}

// The chosen path's corners and its trace, or else what the page says.
fn shown_path(tab: BrowserTab) -> Text {
  if says_lost(tab) {
    "lost"
  } else {
    "{route(tab).sorted().map(((x, y)) => "{x},{y}").join(" ")} {trace_of(tab)}"
  }
}

test "while only Bend changes, each Bend always has the same path" {
  set_time_limit(120s)
  (shape, period) = each(("racetrack", 4), ("racetrack", 6), ("cushion", 5), ("plectrum", 7))
  var dice = random.new(period)
  bends = [0, 1, 30, 55, 80, 100]
  tab = open_table(shape, period)
  for home in [100, 80, 0] {
    _ = path_at_bend(tab, home)
    place = 1 + dice.below(tab.count(css(".path")))
    choose_path(tab, place)
    if chosen_path(tab) == "" { choose_path(tab, place) }
    var seen = Map.of([home], bend => (bend, shown_path(tab)))
    for bend in List.filled_by(10, _ => bends[dice.below(bends.size)]) + [0, home] {
      tab.type("Bend", "{bend}")
      shown = shown_path(tab)
      expect seen.get_or_insert(bend, shown) == shown
    }
  }
}

test "giving up a drag, undoing it or redoing it brings back that wall's path" {
  tab = open_with_path("cushion", 4, 1)
  tab.click("Add slide")
  drag_and_hold_handle(tab, 3, 35.0, 0.0)
  moved = chosen_path(tab)
  expect moved.starts_with("Stable length 6.230") and current_slide(tab) == "1 changed"
  tab.press("escape")
  tab.pointer_up()
  expect chosen_path(tab) == cushions_square and current_slide(tab) == "1"
  drag_handle(tab, 3, 35.0, 0.0)
  tab.click("Undo")
  expect chosen_path(tab) == cushions_square and current_slide(tab) == "1"
  tab.click("Redo")
  expect chosen_path(tab) == moved
}

test "Escape brings back a path that ceased during the drag" {
  tab = open_with_path("egg", 4, 1)
  tab.click("Add slide")
  drag_and_hold_handle(tab, 3, 0.0, 30.0)
  expect says_lost(tab)
  tab.press("escape")
  expect chosen_path(tab) == eggs_path and current_slide(tab) == "1" and not says_lost(tab)
}

test "Undo brings back a path that ceased, or that another table put away" {
  tab = open_with_path("egg", 4, 1)
  is_bent = each(true, false)
  if is_bent { press_on_handle(tab, 3, "down") } else { tab.click("Circle") }
  tab.click("Undo")
  expect chosen_shape(tab) == "Egg" and chosen_path(tab) == eggs_path
  tab.click("Redo")
  expect chosen_path(tab) == "" and says_lost(tab) == is_bent
}

// The wall, and the path that's shown on it.
fn table_of(tab: BrowserTab) -> (Text?, Text) {
  (
    tab.attribute(css("#table .wall"), "points"),
    if tab.count(css(".account")) == 0 and not says_lost(tab) { "none" } else { shown_path(tab) },
  )
}

// A path is chosen or put away, and the wall changes before the page has rested.
fn choose_and_bend(tab: BrowserTab, edit dice: random.Rng) -> (Text?, Text) {
  for _ in 0..dice.below(3) { choose_path(tab, 1 + dice.below(2)) }
  left = table_of(tab)
  match dice.below(4) {
    0 => tab.type("Bend", if tab.value("Bend") == "20" { "70" } else { "20" })
    1 => tab.click(if chosen_shape(tab) == "Egg" { "Racetrack" } else { "Egg" })
    else => press_on_handle(tab, 1 + dice.below(8), ["left", "down"][dice.below(2)])
  }

  wait(500ms)
  left
}

test "Undo and Redo come to each wall with the path that it last had" {
  set_time_limit(120s)
  var dice = random.new(each(1, 2, 3))
  tab = open_with_path("egg", 4, 1)
  var tables = List<(Text?, Text)>()
  for _ in 0..10 { tables.push(choose_and_bend(tab, edit dice)) }
  tables.push(table_of(tab))
  for (label, order) in [("Undo", tables.reversed()), ("Redo", tables)] {
    var met: List<(Text?, Text)> = [table_of(tab)]
    while tab.is_enabled(label) {
      tab.click(label)
      if table_of(tab) != met[met.size - 1] { met.push(table_of(tab)) }
    }

    expect met == order
  }
}

test "undoing a showing brings back a path's whole course, and redoing it brings the slide's" {
  tab = open_with_path("racetrack", 4, 1)
  first = shown_path(tab)
  tab.click("Add slide")
  choose_path(tab, 2)
  second = shown_path(tab)
  tab.type("Bend", "20")
  for label in ["Show slide 1", "Undo", "Redo"] { tab.click(label) }
  expect shown_path(tab) == first and current_slide(tab) == "1"
  tab.click("Undo")
  tab.type("Bend", "100")
  expect shown_path(tab) == second and second != first
}

// Presses a control, and lets the page rest so that the change is a step by itself.
fn click_and_rest(tab: BrowserTab, label: Str) {
  tab.click(label)
  wait(1s)
}

fn lose_pebbles_path() -> BrowserTab {
  tab = open_with_path("pebble", 4, 2)
  expect chosen_path(tab) == pebbles_path
  expect path_at_bend(tab, 60) == "" and says_lost(tab)
  wait(1s)
  tab
}

test "choosing the table that's already there brings back a path that Bend lost" {
  tab = lose_pebbles_path()
  click_and_rest(tab, "Pebble")
  expect tab.value("Bend") == "100" and chosen_path(tab) == pebbles_path and not says_lost(tab)
}

test "a slide that's added while the path is lost has no path, at any Bend" {
  tab = lose_pebbles_path()
  click_and_rest(tab, "Add slide")
  expect current_slide(tab) == "1"
  expect path_at_bend(tab, 100) == pebbles_path and current_slide(tab) == "1 changed"
  wait(1s)
  click_and_rest(tab, "Show slide 1")
  expect chosen_path(tab) == "" and not says_lost(tab)
  expect path_at_bend(tab, 100) == "" and not says_lost(tab)
}

test "undoing the shot along a path leaves that path chosen" {
  tab = open_with_path("cushion", 4, 1)
  expect shot_of(tab).0 == 0.0
  choose_path(tab, 2)
  wait(1s)
  expect chosen_path(tab) == "Unstable length 6.664, 377.1429" and shot_of(tab).0 == 12.5
  click_and_rest(tab, "Undo")
  expect chosen_path(tab) == "Unstable length 6.664, 377.1429" and shot_of(tab).0 == 0.0
}

test "Undo brings back the notice of a lost path, and then the path" {
  tab = open_with_path("egg", 4, 1)
  press_on_handle(tab, 3, "down")
  wait(1s)
  expect says_lost(tab)
  click_and_rest(tab, "5 bounces")
  expect not says_lost(tab)
  click_and_rest(tab, "Undo")
  expect chosen_period(tab) == "4" and says_lost(tab)
  click_and_rest(tab, "Undo")
  expect chosen_shape(tab) == "Egg" and chosen_path(tab) == eggs_path and not says_lost(tab)
}

test "a handle takes the path on from an eased wall, and Undo brings back its course at each Bend" {
  tab = open_with_path("cushion", 4, 1)
  expect path_at_bend(tab, 40) == "Stable length 6.363, -1.7155"
  wait(1s)
  press_on_handle(tab, 1, "right")
  wait(1s)
  expect tab.value("Bend") == "100" and chosen_path(tab) == "Unstable length 6.391, -2.0227"
  click_and_rest(tab, "Undo")
  expect tab.value("Bend") == "40" and chosen_path(tab) == "Stable length 6.363, -1.7155"
  expect path_at_bend(tab, 100) == cushions_square
}

test "an ellipse's long axis stays chosen as the ellipse is stretched" {
  tab = open_with_path("ellipse", 2, 2)
  expect chosen_path(tab) == "Unstable length 6.000, 47.0000"
  press_on_handle(tab, 1, "shift+right")
  wait(1s)
  expect chosen_path(tab) == "Unstable length 6.040, 48.7001" and tab.is_visible("Orderly")
}
