import test_tabs { css, open_tab, role, wait }
import ./helpers {
  add_slides, choose_path, chosen_path, circle_link, drag, open_paused, rotation_of, route,
  trace_of,
}

test "the page has its title" with test_tabs {
  tab = open_tab("/")
  expect tab.texts(css("h1")) == ["Billiards in Any Oval"]
  expect tab.title() == "Billiards in Any Oval"
}

test "README.md's first experiment runs as it's shown" with test_tabs {
  set_time_limit(240s)
  tab = open_paused()
  tab.click("Egg")
  choose_path(tab, 1)
  corners = route(tab)
  expect chosen_path(tab) == "Stable length 6.855, 1.5789" and rotation_of(tab) == "1/4"
  tab.type("Bend", "50")
  expect chosen_path(tab) == "Stable length 6.840, 1.9371"
  tab.type("Bend", "0")
  expect chosen_path(tab).starts_with("Neutral") and trace_of(tab) == "2.0000"
  tab.click("Order to chaos")
  wait(14s)
  expect chosen_path(tab) == "Stable length 6.855, 1.5789" and route(tab) == corners
}

test "the keys play the ball, but not from inside a field" with test_tabs {
  tab = open_tab("/")
  tab.press("n")
  tab.press("n")
  expect tab.is_visible("Bounce 2") and tab.is_visible("Play")
  tab.press_in("Start angle", "r")
  expect tab.is_visible("Bounce 2")
  tab.press_in("Play", "r")
  expect tab.is_visible("Bounce 0")
  tab.press("t")
  tab.press("p")
  tab.press("o")
  expect tab.is_checked("Twin") and tab.is_visible("Pause") and tab.value("Bend") == "0"
  tab.press("ctrl+z")
  expect tab.value("Bend") == "100"
  tab.press("ctrl+shift+z")
  expect tab.value("Bend") == "0"
}

test "the guide opens and closes" with test_tabs {
  tab = open_tab("/")
  tab.click("Guide")
  expect tab.is_visible("Things to try") and tab.is_visible("Play or pause")
  tab.click("Close")
  expect not tab.is_visible("Things to try")
  tab.press("?")
  expect tab.is_visible("Things to try")
  tab.press("escape")
  expect not tab.is_visible("Things to try")
}

test "the guide explains talks, and lists their keys" with test_tabs {
  tab = open_tab("/")
  tab.click("Guide")
  expect tab.is_visible("Talks") and tab.is_visible("Show the next slide")
}

test "the guide says why the ball is shot again after bending" with test_tabs {
  tab = open_tab("/")
  tab.click("Guide")
  expect tab.has_text(css(".guide"), "While the wall bends, the ball runs on")
}

test "the keyboard brings up the twin's tip, as the mouse does" with test_tabs {
  tab = open_tab("/")
  tab.focus("Preview")
  tab.press("tab")
  wait(500ms)
  expect tab.texts(role(:tooltip)) == ["A second ball, aimed just 0.01° off"]
}

test "every tip is on something that the keyboard can reach" with test_tabs {
  tab = open_tab("/?scene={each("egg", "ellipse")}~100~0.3~60~2")
  choose_path(tab, 1)
  control = ":is(button, input, select, [tabindex='0'])"
  expect tab.count(css("[data-tip]")) > 10
  expect tab.texts(css("[data-tip]:not({control}, :has({control}[data-tip]:enabled))")).is_empty()
}

test "the page fits, and the table stays still when its hint changes" with test_tabs {
  tab = open_tab(circle_link)
  tab.resize(each(360, 900, 1180, 1280), 800)
  expect not tab.overflows_horizontally(css("html"))
  expect not tab.bounding_box("Bend").overlaps(tab.bounding_box("Order to chaos"))
  before = tab.bounding_box(css("#table"))
  drag(tab, "#table", (590.0, 260.0), (20.0, 260.0))
  expect tab.is_visible("The wall can't go any further that way.")
  expect tab.bounding_box(css("#table")) == before
}

test "nothing breaks under random use" with test_tabs {
  set_time_limit(120s)
  tab = open_tab("/")
  tab.set_frame_rate(4)
  tab.run_random_steps(40)
}

test "nothing breaks under random use of a talk" with test_tabs {
  set_time_limit(120s)
  tab = open_tab("/")
  tab.set_frame_rate(4)
  add_slides(tab, ["Egg", "Circle", "Pebble"])
  tab.click(each("Show slide 1", "Present"))
  tab.run_random_steps(40)
}
