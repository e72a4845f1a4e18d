import random
import test_tabs { BrowserTab, css, open_tab, wait }
import ../helpers {
  chosen_period, chosen_shape, drag, drag_and_hold, drag_handle, handle_at, linked_scene, number_in,
  open_paused, press_on_handle, shot_of, type_shot,
}
import ../rules/bending { Percent, eased }
import ../rules/wall { Wall }
import ./picture

with test_tabs

const circle = "/?scene=circle~100~0.3~60~3"
const egg = "/?scene=egg~100~0.3~60~3"

test "a slow drag is one step to undo and redo" {
  tab = open_tab(circle)
  expect tab.is_disabled("Undo") and tab.is_disabled("Redo")
  drag_and_hold(tab, "#table", (590.0, 260.0), (600.0, 260.0))
  wait(1s)
  tab.point_at(css("#table"), 610.0, 260.0)
  tab.pointer_up()
  tab.click("Undo")
  expect handle_at(tab, 1) == (590, 260) and tab.is_disabled("Undo")
  tab.click("Redo")
  expect handle_at(tab, 1) == (610, 260) and tab.is_disabled("Redo")
}

test "steps are undone in order, and a new change ends the chance to redo" {
  tab = open_tab(circle)
  tab.click("Ellipse")
  wait(500ms)
  type_shot(tab, "70", "20")
  wait(500ms)
  tab.click("Undo")
  expect shot_of(tab) == (30.0, 60.0) and handle_at(tab, 1) == (690, 260)
  wait(500ms)
  expect tab.is_enabled("Redo")
  tab.click("Egg")
  expect tab.is_disabled("Redo")
}

test "Undo stops Order to chaos, and goes back to before it" {
  tab = open_tab("/?scene=egg~70~0.3~60~3")
  tab.click("Order to chaos")
  wait(1200ms)
  tab.click("Undo")
  wait(500ms)
  expect tab.value("Bend") == "70" and tab.is_disabled("Undo")
}

test "a wall that's bent just before Order to chaos can be got back" {
  tab = open_tab(circle)
  press_on_handle(tab, 3, "down")
  wait(200ms)
  tab.press("o")
  wait(1500ms)
  tab.click("Egg")
  tab.click("Undo")
  tab.type("Bend", "100")
  expect handle_at(tab, 3) == (390, 64)
}

test "a touch that's interrupted puts the wall back" {
  tab = open_tab("/?scene=plectrum~25~0.3~60~3")
  tab.finger_down(css("#table"), 603.0, 260.0)
  tab.finger_move(css("#table"), 630.0, 260.0)
  expect handle_at(tab, 1) == (630, 260)
  tab.cancel_touch()
  expect handle_at(tab, 1) == (603, 260) and tab.value("Bend") == "25"
}

test "a bent wall survives a reload" {
  tab = open_tab(circle)
  drag(tab, "#table", (590.0, 260.0), (610.0, 250.0))
  tab.click("7 bounces")
  wait(500ms)
  tab.reload()
  expect handle_at(tab, 1) == (610, 250) and shot_of(tab) == (30.0, 60.0)
  expect chosen_period(tab) == "7"
}

test "a copied link has the very latest change" {
  tab = open_tab(circle)
  tab.click("Egg")
  tab.click("Copy a link")
  expect (tab.copied() else "").ends_with("/?scene=egg~100~0.3~60~3")
  expect tab.is_visible("Copied a link to this table and shot.")
}

test "a damaged link says so, and opens the usual table" {
  tab = open_tab("/?scene=circle~100")
  expect tab.is_visible("That link is damaged, so this is the usual table.")
  expect chosen_shape(tab) == "Cushion"
}

test "the address stays plain until something is changed" {
  tab = open_tab("/")
  wait(1s)
  expect tab.address() == "/"
}

test "the address goes on following the page after a link is copied" {
  tab = open_tab(circle)
  tab.click("Egg")
  tab.click("Copy a link")
  tab.click("Undo")
  wait(500ms)
  expect tab.address() == circle
}

test "a change that's made during Order to chaos survives a reload" {
  tab = open_tab(egg)
  tab.click("Order to chaos")
  wait(1200ms)
  tab.click("2 bounces")
  wait(500ms)
  tab.reload()
  expect chosen_period(tab) == "2"
}

test "a damaged link stays in the address, so that it can be mended" {
  tab = open_tab("/?scene=circle~100")
  wait(1s)
  expect tab.address() == "/?scene=circle~100"
}

type Move = tap | drag | choose_shape | ease | dissolve | choose_period | copy_link | undo | rest

fn make(tab: BrowserTab, move: Move) {
  match move {
    :tap => press_on_handle(tab, 3, "down")
    :drag => drag_handle(tab, 1, -9.0, 0.0)
    :choose_shape => tab.click("Pebble")
    :ease => tab.type("Bend", "40")
    :dissolve => tab.click(css(".dissolve"))
    :choose_period => tab.click("2 bounces")
    :copy_link => tab.click("Copy a link")
    :undo => tab.press_in("Guide", "ctrl+z")
    :rest => wait(1100ms)
  }
}

test "half a second after any moves, the address holds what the page shows" {
  set_time_limit(120s)
  var dice = random.new(each(1, 2, 3, 4))
  tab = open_paused(egg)
  for _ in 0..6 {
    for _ in 0..3 {
      move = Move.all[dice.below(Move.all.size)]
      if move is not (:ease | :dissolve) or tab.is_enabled("Bend") { make(tab, move) }
    }

    wait(500ms)
    expect_address_to_match(tab)
  }
}

fn expect_address_to_match(tab: BrowserTab) {
  scene = linked_scene(tab)
  expect chosen_period(tab) == "{scene.period}"

  // Order to chaos adds 4% in half a second. An ellipse's slider shows 0 whatever the scene has.
  bend = number_in(tab.value("Bend")).to_int_clamped(0, 100)
  lag = if tab.is_visible("Hold it there") { 4 } else { 0 }
  expect tab.is_disabled("Bend") or 0 <= bend - scene.bend <= lag
  for handle, point in eased(scene.design, Percent(bend)).handles {
    at = picture.place(point)
    expect handle_at(tab, handle + 1)
      == (at.x.round().to_int_clamped(), at.y.round().to_int_clamped())
  }
}

test "Undo leads back to a wall that was drawn, however soon it was replaced" {
  set_time_limit(120s)
  drawing = each(Move.tap, Move.drag)
  replacing = each<List<Move>>(
    [:choose_shape],
    [:drag],
    [:ease, :tap],
    [:ease, :drag],
    [:dissolve, :tap],
    [:dissolve, :rest, :choose_shape],
  )

  tab = open_paused(egg)
  make(tab, drawing)
  make(tab, :copy_link)
  drawn = linked_scene(tab).design
  for move in replacing { make(tab, move) }
  var designs = List<Wall>()
  while tab.is_enabled("Undo") {
    make(tab, :undo)
    make(tab, :copy_link)
    designs.push(linked_scene(tab).design)
  }

  expect designs.any(design => design == drawn)
}
