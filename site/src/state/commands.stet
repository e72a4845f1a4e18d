// The keyboard's shortcuts, for a lecturer whose hand isn't on the mouse.
import widgets/shortcuts { Command }
import ../rules/bending { is_ellipse }
import ./drag
import ./history
import ./play
import ./setup

pub type Action = play | step | restart | twin | dissolve | undo | redo | cancel | help

pub const all: List<Command<Action>> = [
  Command { id: Action.play, label: "Play or pause", keys: "p" },
  Command { id: Action.step, label: "Go to the next bounce", keys: "n" },
  Command { id: Action.restart, label: "Shoot again", keys: "r" },
  Command { id: Action.twin, label: "Show or hide the twin", keys: "t" },
  Command { id: Action.dissolve, label: "Go from order to chaos", keys: "o" },
  Command { id: Action.undo, label: "Undo a change", keys: "mod+z" },
  Command { id: Action.redo, label: "Redo a change", keys: "mod+shift+z" },
  Command { id: Action.cancel, label: "Give up a drag", keys: "escape" },
  Command { id: Action.help, label: "Show this guide", keys: "?" },
]

pub var shows_guide = false

pub fn show_guide(is_shown: Bool) { @shows_guide = is_shown }

pub fn run(action: Action) {
  match action {
    :play => play.toggle_playing()
    :step => play.step()
    :restart => play.restart()
    :twin => play.set_twin(not play.has_twin)
    :dissolve => if not is_ellipse(setup.design) { setup.toggle_dissolve() }
    :undo => history.go_back()
    :redo => history.go_forward()
    :cancel => drag.cancel()
    :help => show_guide(true)
  }
}
