import test_tabs { css, open_tab }
import ./helpers { handle_at }

test "the page has its title" with test_tabs {
  tab = open_tab("/")
  expect tab.texts(css("h1")) == ["Billiards in Any Oval"]
  expect tab.title() == "Billiards in Any Oval"
}

test "the keys play the ball, but not from inside a field" with test_tabs {
  tab = open_tab("/")
  tab.press("n")
  tab.press("n")
  expect tab.is_visible("Bounce 2") and tab.is_visible("Play")
  tab.press_in("Start angle", "r")
  expect tab.is_visible("Bounce 2")
  tab.press_in("Play", "r")
  expect tab.is_visible("Bounce 0")
  tab.press("t")
  tab.press("p")
  tab.press("o")
  expect tab.is_checked("Twin") and tab.is_visible("Pause") and tab.value("Bend") == "0"
  tab.press("ctrl+z")
  expect tab.value("Bend") == "100"
  tab.press("ctrl+shift+z")
  expect tab.value("Bend") == "0"
}

test "Escape or Undo in the middle of a drag ends it, and puts the wall back" with test_tabs {
  tab = open_tab("/?scene=circle~100~0.3~60~3")
  tab.point_at(css("#table"), 590.0, 260.0)
  tab.pointer_down()
  tab.point_at(css("#table"), 620.0, 260.0)
  tab.press(each("escape", "ctrl+z"))
  tab.point_at(css("#table"), 630.0, 260.0)
  tab.pointer_up()
  expect handle_at(tab, 1) == (590, 260)
}

test "the guide opens and closes" with test_tabs {
  tab = open_tab("/")
  tab.click("Guide")
  expect tab.is_visible("Things to try") and tab.is_visible("Play or pause")
  tab.click("Close")
  expect not tab.is_visible("Things to try")
  tab.press("?")
  expect tab.is_visible("Things to try")
  tab.press("escape")
  expect not tab.is_visible("Things to try")
}
