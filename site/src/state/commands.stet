// The keyboard's shortcuts, for a lecturer whose hand isn't on the mouse.
import browser
import widgets/shortcuts { Command }
import ./drag
import ./history
import ./play
import ./presenting
import ./setup
import ./slides

pub type Action =
  | play
  | step
  | restart
  | twin
  | dissolve
  | undo
  | redo
  | cancel
  | help
  | next_slide
  | previous_slide

const on_table: List<Command<Action>> = [
  Command { id: Action.play, label: "Play or pause", keys: "p" },
  Command { id: Action.step, label: "Go to the next bounce", keys: "n" },
  Command { id: Action.restart, label: "Shoot again", keys: "r" },
  Command { id: Action.twin, label: "Show or hide the twin", keys: "t" },
  Command { id: Action.dissolve, label: "Go from order to chaos", keys: "o" },
  Command { id: Action.undo, label: "Undo a change", keys: "mod+z" },
  Command { id: Action.redo, label: "Redo a change", keys: "mod+shift+z" },
  Command { id: Action.cancel, label: "Give up a drag, or stop presenting", keys: "escape" },
  Command { id: Action.help, label: "Show this guide", keys: "?" },
]

const in_talk: List<Command<Action>> = [
  Command { id: Action.next_slide, label: "Show the next slide", keys: "pagedown" },
  Command { id: Action.previous_slide, label: "Show the previous slide", keys: "pageup" },
]

pub const all = on_table + in_talk

var listener = shortcuts.Listener()
pub var shows_guide = false

pub fn show_guide(is_shown: Bool) { @shows_guide = is_shown }

pub fn press(key: KeyEvent) {
  // An Escape that gave up a drag mustn't go on to end the presentation.
  if key.repeat and key.key == "Escape" { return }
  if @listener.press(key, on_table) is some(action) { return run(action) }

  // A clicker has to work wherever the focus was left. Without a talk, its keys scroll the page.
  if slides.entries.is_empty() { return }
  if @listener.press(KeyEvent { ..key, in_text_field: false }, in_talk) is some(action) {
    run(action)
  }
}

// A browser may keep one history for all the fields, so its own undo and redo can reach any of
// them. They're only let into the one that has the focus.
pub fn confine_undo(change: TextEvent) {
  if change.input_type is not ("historyUndo" | "historyRedo") { return }
  field = browser.event_of(change.handle)?.target?.as<Element>() else return
  if not field.is_same_node(document.active_element) { change.prevent_default() }
}

fn run(action: Action) {
  match action {
    :play => play.toggle_playing()
    :step => play.step()
    :restart => play.restart()
    :twin => play.set_twin(not play.has_twin)
    :dissolve => if not setup.design.is_ellipse() { setup.toggle_dissolve() }
    :undo => history.go_back()
    :redo => history.go_forward()
    :cancel => if drag.grip is none { presenting.leave() } else { drag.cancel() }
    :help => show_guide(true)
    :next_slide => slides.turn(1)
    :previous_slide => slides.turn(-1)
  }
}
