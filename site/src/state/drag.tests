import test_tabs { css, open_tab }
import ../helpers { circle_link, drag_and_hold, handle_at }

with test_tabs

test "Escape or Undo in the middle of a drag ends it, and puts the wall back" {
  tab = open_tab(circle_link)
  drag_and_hold(tab, "#table", (590.0, 260.0), (620.0, 260.0))
  tab.press(each("escape", "ctrl+z"))
  tab.point_at(css("#table"), 630.0, 260.0)
  tab.pointer_up()
  expect handle_at(tab, 1) == (590, 260)
}

test "a touch that's interrupted puts the wall back" {
  tab = open_tab("/?scene=plectrum~25~0.3~60~3")
  tab.finger_down(css("#table"), 603.0, 260.0)
  tab.finger_move(css("#table"), 630.0, 260.0)
  expect handle_at(tab, 1) == (630, 260)
  tab.cancel_touch()
  expect handle_at(tab, 1) == (603, 260) and tab.value("Bend") == "25"
}
