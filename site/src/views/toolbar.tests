import test_tabs { css, open_tab, wait }
import ../helpers { drag, handle_at, shot_of, type_shot }

with test_tabs

const circle = "/?scene=circle~100~0.3~60~3"

test "a slow drag is one step to undo and redo" {
  tab = open_tab(circle)
  expect tab.is_disabled("Undo") and tab.is_disabled("Redo")
  tab.point_at(css("#table"), 590.0, 260.0)
  tab.pointer_down()
  tab.point_at(css("#table"), 600.0, 260.0)
  wait(1s)
  tab.point_at(css("#table"), 610.0, 260.0)
  tab.pointer_up()
  tab.click("Undo")
  expect handle_at(tab, 1) == (590, 260) and tab.is_disabled("Undo")
  tab.click("Redo")
  expect handle_at(tab, 1) == (610, 260) and tab.is_disabled("Redo")
}

test "steps are undone in order, and a new change ends the chance to redo" {
  tab = open_tab(circle)
  tab.click("Ellipse")
  wait(500ms)
  type_shot(tab, "70", "20")
  wait(500ms)
  tab.click("Undo")
  expect shot_of(tab) == (30.0, 60.0) and handle_at(tab, 1) == (690, 260)
  wait(500ms)
  expect tab.is_enabled("Redo")
  tab.click("Egg")
  expect tab.is_disabled("Redo")
}

test "Undo stops Order to chaos, and goes back to before it" {
  tab = open_tab("/?scene=egg~70~0.3~60~3")
  tab.click("Order to chaos")
  wait(1200ms)
  tab.click("Undo")
  wait(500ms)
  expect tab.value("Bend") == "70" and tab.is_disabled("Undo")
}

test "a touch that's interrupted puts the wall back" {
  tab = open_tab("/?scene=plectrum~25~0.3~60~3")
  tab.finger_down(css("#table"), 603.0, 260.0)
  tab.finger_move(css("#table"), 630.0, 260.0)
  expect handle_at(tab, 1) == (630, 260)
  tab.cancel_touch()
  expect handle_at(tab, 1) == (603, 260) and tab.value("Bend") == "25"
}

test "a bent wall survives a reload" {
  tab = open_tab(circle)
  drag(tab, "#table", (590.0, 260.0), (610.0, 250.0))
  tab.click("7 bounces")
  wait(500ms)
  tab.reload()
  expect handle_at(tab, 1) == (610, 250) and shot_of(tab) == (30.0, 60.0)
  expect tab.texts(css(".periods [aria-pressed=true]")) == ["7"]
}

test "a copied link has the very latest change" {
  tab = open_tab(circle)
  tab.click("Egg")
  tab.click("Copy a link")
  expect (tab.copied() else "").ends_with("/?scene=egg~100~0.3~60~3")
  expect tab.is_visible("Copied a link to this table and shot.")
}

test "a damaged link says so, and opens the usual table" {
  tab = open_tab("/?scene=circle~100")
  expect tab.is_visible("That link is damaged, so this is the usual table.")
  expect tab.texts(css(".shapes [aria-pressed=true]")) == ["Cushion"]
}

test "the address stays plain until something is changed" {
  tab = open_tab("/")
  wait(1s)
  expect tab.address() == "/"
}

test "the address goes on following the page after a link is copied" {
  tab = open_tab(circle)
  tab.click("Egg")
  tab.click("Copy a link")
  tab.click("Undo")
  wait(500ms)
  expect tab.address() == circle
}

test "a change that's made during Order to chaos survives a reload" {
  tab = open_tab("/?scene=egg~100~0.3~60~3")
  tab.click("Order to chaos")
  wait(1200ms)
  tab.click("2 bounces")
  wait(500ms)
  tab.reload()
  expect tab.texts(css(".periods [aria-pressed=true]")) == ["2"]
}

test "a damaged link stays in the address, so that it can be mended" {
  tab = open_tab("/?scene=circle~100")
  wait(1s)
  expect tab.address() == "/?scene=circle~100"
}
