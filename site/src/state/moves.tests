// Things that a person may do in any order, for the tests of Undo and of the address.
import test_tabs { BrowserTab, css, wait }
import ../helpers { drag_handle, press_on_handle }

pub type Move =
  | tap
  | drag
  | choose_shape
  | ease
  | dissolve
  | choose_period
  | copy_link
  | undo
  | rest

pub fn make(tab: BrowserTab, move: Move) {
  match move {
    :tap => press_on_handle(tab, 3, "down")
    :drag => drag_handle(tab, 1, -9.0, 0.0)
    :choose_shape => tab.click("Pebble")
    :ease => tab.type("Bend", "40")
    :dissolve => tab.click(css(".dissolve"))
    :choose_period => tab.click("2 bounces")
    :copy_link => tab.click("Copy a link")
    :undo => tab.press_in("Guide", "ctrl+z")
    :rest => wait(1100ms)
  }
}
