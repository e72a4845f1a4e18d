import icons { Icon }
import ../state/commands
import ../state/history
import ../state/link

pub view Toolbar() {
  <div class="toolbar">
    <button
      class="ghost icon"
      aria-label="Undo"
      data-tip="Undo"
      disabled={not history.can_undo}
      on.click={history.go_back()}
    >
      <Icon name={icons.undo_2}/>
    </button>
    <button
      class="ghost icon"
      aria-label="Redo"
      data-tip="Redo"
      disabled={not history.can_redo}
      on.click={history.go_forward()}
    >
      <Icon name={icons.redo_2}/>
    </button>
    <button
      class="ghost icon"
      aria-label="Copy a link"
      data-tip="Copy a link"
      on.click={link.copy_link()}
    >
      <Icon name={icons.link}/>
    </button>
    <button class="ghost" aria-label="Guide" on.click={commands.show_guide(true)}>
      <Icon name={icons.book_open}/><span class="wide-only">"Guide"</span>
    </button>
  </div>
}
