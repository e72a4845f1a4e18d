import random
import test_tabs { BrowserTab, open_tab, wait }
import ../helpers {
  chosen_period, chosen_shape, circle_link, drag, egg_link, handle_at, linked_scene, number_in,
  open_paused, shot_of,
}
import ../rules/bending { Percent, eased }
import ../views/picture
import ./moves { Move, make }

with test_tabs

test "a bent wall survives a reload" {
  tab = open_tab(circle_link)
  drag(tab, "#table", (590.0, 260.0), (610.0, 250.0))
  tab.click("7 bounces")
  wait(500ms)
  tab.reload()
  expect handle_at(tab, 1) == (610, 250) and shot_of(tab) == (30.0, 60.0)
  expect chosen_period(tab) == "7"
}

test "a copied link has the very latest change" {
  tab = open_tab(circle_link)
  tab.click("Egg")
  tab.click("Copy a link")
  expect (tab.copied() else "").ends_with("/?scene=egg~100~0.3~60~3")
  expect tab.is_visible("Copied a link to this table and shot.")
}

test "a damaged link says so, and opens the usual table" {
  tab = open_tab("/?scene=circle~100")
  expect tab.is_visible("That link is damaged, so this is the usual table.")
  expect chosen_shape(tab) == "Cushion"
}

test "the address stays plain until something is changed" {
  tab = open_tab("/")
  wait(1s)
  expect tab.address() == "/"
}

test "the address goes on following the page after a link is copied" {
  tab = open_tab(circle_link)
  tab.click("Egg")
  tab.click("Copy a link")
  tab.click("Undo")
  wait(500ms)
  expect tab.address() == circle_link
}

test "a change that's made during Order to chaos survives a reload" {
  tab = open_tab(egg_link)
  tab.click("Order to chaos")
  wait(1200ms)
  tab.click("2 bounces")
  wait(500ms)
  tab.reload()
  expect chosen_period(tab) == "2"
}

test "a damaged link stays in the address, so that it can be mended" {
  tab = open_tab("/?scene=circle~100")
  wait(1s)
  expect tab.address() == "/?scene=circle~100"
}

test "half a second after any moves, the address holds what the page shows" {
  set_time_limit(120s)
  var dice = random.new(each(1, 2, 3, 4))
  tab = open_paused(egg_link)
  for _ in 0..6 {
    for _ in 0..3 {
      move = Move.all[dice.below(Move.all.size)]
      if move is not (:ease | :dissolve) or tab.is_enabled("Bend") { make(tab, move) }
    }

    wait(500ms)
    expect_address_to_match(tab)
  }
}

fn expect_address_to_match(tab: BrowserTab) {
  scene = linked_scene(tab)
  expect chosen_period(tab) == "{scene.period}"

  // Order to chaos adds 4% in half a second. An ellipse's slider shows 0 whatever the scene has.
  bend = number_in(tab.value("Bend")).to_int_clamped(0, 100)
  lag = if tab.is_visible("Hold it there") { 4 } else { 0 }
  expect tab.is_disabled("Bend") or 0 <= bend - scene.bend <= lag
  for handle, point in eased(scene.design, Percent(bend)).handles {
    at = picture.place(point)
    expect handle_at(tab, handle + 1)
      == (at.x.round().to_int_clamped(), at.y.round().to_int_clamped())
  }
}
