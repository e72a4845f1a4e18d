// Whether the talk fills the window, and with which pictures.
import ../rules/slide { Layout }
import ./drag
import ./slides

var is_wanted = false

// It's none on the ordinary page. Undo or another tab can leave no slide current, or none at all.
pub live layout: Layout? = if @is_wanted {
  slides.entries.get(slides.current_index else 0)?.slide.layout
} else {
  none
}

task follow_layout {
  restart on @layout

  // A picture that has gone won't hear its pointer being let go.
  drag.let_go()
  if @layout is none { @is_wanted = false }
}

pub fn start() {
  if slides.current_index is none { slides.show(0) }
  @is_wanted = true
}

pub fn leave() {
  if not @is_wanted { return }
  @is_wanted = false
  Window.focus("present")
}
