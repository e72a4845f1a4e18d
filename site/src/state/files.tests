import test_tabs { BrowserTab, css, wait }
import ../helpers {
  add_nudged_slide, add_slides, ball_at, captions, chosen_shape, current_slide, linked_scene,
  open_paused, press_on_handle, pressed_cards, type_shot, wait_for_search,
}
import ../rules/bounce { Bounce }
import ../rules/catalog { Catalog }
import ../rules/cycle { Cycle, is_same_path }
import ../rules/follow { followed }
import ../rules/hard_walls { awkward_links, dented, scene_of }
import ../rules/sample_slides { plain_slide }
import ../rules/scene { Scene }
import ../rules/search { search }
import ../rules/slide { Slide }

with test_tabs

fn saved_file(tab: BrowserTab) -> Text {
  tab.click("Save talk")
  (tab.downloads().last() else panic("nothing was downloaded")).text()
}

fn open_file(tab: BrowserTab, contents: [u8]) {
  tab.add_file("talk.json", "application/json", contents)
  tab.type(css("input[type=file]"), "talk.json")
  wait(100ms)
}

fn bounces_from_address(tab: BrowserTab) -> List<Bounce> {
  wait(500ms)
  scene = linked_scene(tab)
  scene.shot.start(scene.wall()).path(scene.wall(), 2000)
}

// By then, chaos has made a pixel of an error in the last digit.
fn ball_after_80_bounces(tab: BrowserTab) -> (Int, Int) {
  for _ in 0..80 { tab.press_in("Guide", "n") }
  ball_at(tab)
}

test "a file brings a caption and a chaotic shot to another browser, to the last digit" {
  set_time_limit(120s)
  caption = `Poncelet’s <b>"porism"</b> ~ 100% & θ`
  home = open_paused()
  expect home.is_disabled("Save talk")
  home.click("Racetrack")
  press_on_handle(home, 1, "up")
  type_shot(home, "55.5", "45")
  home.click("Add slide")
  home.type("Caption of slide 1", caption)
  expect home.is_visible("Looks chaotic")

  hall = open_paused("/", browser: "hall")
  open_file(hall, saved_file(home))
  expect home.downloads().size == 1 and captions(hall) == caption and current_slide(hall) == "1"
  expect bounces_from_address(hall) == bounces_from_address(home)
  expect ball_after_80_bounces(hall) == ball_after_80_bounces(home)
}

test "a file replaces the talk and shows its first slide, in one step" {
  tab = open_paused()
  add_slides(tab, ["Egg", "Pebble"])
  file = saved_file(tab)
  add_slides(tab, ["Circle"])
  open_file(tab, file)
  expect captions(tab) == "Egg Pebble" and current_slide(tab) == "1" and chosen_shape(tab) == "Egg"
  tab.click("Undo")
  expect captions(tab) == "Egg Pebble Circle" and current_slide(tab) == "3"
  expect chosen_shape(tab) == "Circle"
  open_file(tab, file)
  tab.reload()
  expect captions(tab) == "Egg Pebble"
}

test "a bad file gives a message, and leaves the talk and the table as they were" {
  tab = open_paused()
  add_slides(tab, ["Egg", "Pebble"])
  file = saved_file(tab)
  add_slides(tab, ["Circle"])
  saved = tab.stored(:local, "talk")
  (contents, message) = each<(List<u8>, Str)>(
    ([], "isn't a talk"),
    ([0xff, 0xfe], "isn't a talk"),
    (file.bytes[..file.size / 2], "isn't a talk"),
    (file.replace("pebble", dented).bytes, "because of slide 2"),
  )

  open_file(tab, contents)
  expect tab.has_text(css(".toasts"), message) and tab.stored(:local, "talk") == saved
  expect captions(tab) == "Egg Pebble Circle" and current_slide(tab) == "3"
  expect chosen_shape(tab) == "Circle"
}

test "a path that can't be retraced isn't chosen or drawn, and the page says so" {
  tab = open_paused()
  add_nudged_slide(tab)
  expect tab.count(css(".slide .route")) == 1
  file = saved_file(tab).replace("cushion", "plectrum")
  open_file(tab, file)
  expect chosen_shape(tab) == "Plectrum" and current_slide(tab) == "1"
  expect tab.count(css(".chosen")) == 0 and tab.count(css(".slide .route")) == 0
  expect tab.is_visible("This slide's saved path couldn't be retraced, so none is chosen.")
  expect saved_file(tab) == file
}

test "a slide's path gets a card, though the last search of its wall missed it" {
  set_time_limit(120s)

  // Some paths are only found by following them from a wall with a little less Bend.
  scene = scene_of("racetrack~100~0.3~60~8")
  listed = search(Catalog(scene.wall(), 8)).cycles
  gentler = Scene { ..scene, bend: 95 }.wall()
  missed = search(Catalog(gentler, 8)).cycles
      .filter_map(cycle => followed(cycle.phases, [gentler, scene.wall()]))
      .filter_map(phases => Cycle.retraced(scene.wall(), phases))
      .first_where(cycle => not listed.any(other => is_same_path(other.points, cycle.points)))
    else panic("the search missed nothing")

  var slide = plain_slide("")
  slide.setting.scene = scene
  slide.setting.path = missed.phases
  tab = open_paused("/?scene={scene.code()}")
  wait_for_search()
  open_file(tab, text_of([slide]))
  tab.click(css(".more"))
  expect pressed_cards(tab).size == 1
}

// Its walls are the slowest to check, and each has a path of the most bounces to retrace.
fn largest_talk() -> Text {
  var slides = List<Slide>()
  for link in awkward_links {
    var slide = plain_slide("θ".repeat(99))
    slide.setting.scene = Scene { ..scene_of(link), bend: 90, period: 12 }
    for cycle in search(Catalog(slide.setting.scene.wall(), 12)).cycles[..10] {
      slide.setting.path = cycle.phases
      slides.push(slide)
    }
  }

  text_of(slides)
}

test "the largest talk can be opened, changed, reloaded and presented" {
  set_time_limit(120s)
  tab = open_paused()
  open_file(tab, largest_talk())
  expect tab.count(css(".slide .route")) == 40
  tab.press_in("Caption of slide 2", "x")
  tab.click("Move slide 1 later")
  expect tab.value("Caption of slide 1").has('x')
  tab.click("Undo")
  expect current_slide(tab) == "1"
  tab.reload()
  tab.click("Present")
  expect tab.is_visible("1 / 40")
  tab.press("pagedown")
  expect tab.is_visible("2 / 40") and tab.has_text(css(".facts"), "/12")
}
