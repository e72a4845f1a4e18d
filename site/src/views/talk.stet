// The talk's buttons, and its slides in a row.
import browser
import icons { Icon }
import page
import uploads { FileButton }
import extra/sortable { Sortable }
import ../state/files
import ../state/presenting
import ../state/slides
import ./slide_card { SlideCard }

pub view TalkPanel() {
  <section class="panel talk" aria-label="Talk">
    <div class="commands">
      <h2>"Talk"</h2>
      <button class="small" on.click={slides.add()}><Icon name={icons.plus}/>"Add slide"</button>
      <button
        id="present"
        class="small"
        disabled={slides.entries.is_empty()}
        on.click={presenting.start()}
      >
        <Icon name={icons.presentation}/>"Present"
      </button>
      <button class="ghost small" disabled={slides.entries.is_empty()} on.click={files.save_talk()}>
        <Icon name={icons.download}/>"Save talk"
      </button>
      <FileButton
        class="ghost small"
        accept=".json,application/json"
        multiple={false}
        on.files={for file in value { files.open_talk(file) }}
      >
        <Icon name={icons.folder_open}/>"Open talk"
      </FileButton>
    </div>
    if not slides.entries.is_empty() { <Slides/> }
    if slides.is_unkept {
      <p class="notice warning" role="alert">
        "This browser won't keep the talk. Use Save talk, or a reload will lose your changes."
      </p>
    } else if slides.is_unreadable {
      <p class="notice warning" role="alert">"The talk that this browser kept can't be read."</p>
    }
  </section>
}

view Slides() {
  task follow_current {
    restart on slides.current_id

    await bring_into_view(".slides li:has(.is-current)")
  }

  task follow_moves {
    restart on slides.entries.map(entry => entry.id)

    await bring_into_view(".slides li:focus-within")
  }

  <Sortable
    id={entry => entry.id}
    class="slides"
    items={slides.entries}
    name={entry => "slide {slides.number_of(entry.id) else 0}"}
    label="Slides"
    flow={:across}
    by_handle_only
    on.move={slides.move(value.id, value.to.index)}
  >
    view row(entry) {
      if slides.number_of(entry.id) is some(number) { <SlideCard entry={entry} number={number}/> }
    }
  </Sortable>
}

// Only the row is scrolled, so that the pictures stay where they are.
fn bring_into_view(selector: Str) {
  await next_draw()
  (row, card) = (page.rect(".slides") else return, page.rect(selector) else return)
  beyond = min(card.x - row.x, 0.0) + max(card.x + card.width - row.x - row.width, 0.0)
  document.element("ul.slides").scroll_by(beyond, 0.0)
}
