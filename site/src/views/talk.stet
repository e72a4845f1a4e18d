// The talk's buttons, and its slides in a row.
import browser
import icons { Icon }
import page
import ../rules/slide { Setting }
import ../rules/talk { Entry }
import ../state/slides
import ./picture

pub view TalkPanel() {
  <section class="panel talk" aria-label="Talk">
    <div class="commands">
      <h2>"Talk"</h2>
      <button class="small" on.click={slides.add()}><Icon name={icons.plus}/>"Add slide"</button>
    </div>
    if not slides.entries.is_empty() { <Slides/> }
    if slides.is_unkept {
      <p class="notice warning" role="alert">
        "This browser won't keep the talk. Use Save talk, or a reload will lose your changes."
      </p>
    } else if slides.is_unreadable {
      <p class="notice warning" role="alert">"The talk that this browser kept can't be read."</p>
    }
  </section>
}

view Slides() {
  // A slide that was added, or shown by a key, may be out of sight. Only the row is scrolled, so
  // that the pictures stay where they are.
  task reveal_current {
    restart on slides.current_index

    await next_draw()
    row = page.rect("#slides") else return
    card = page.rect("#slides li:has(.is-current)") else return
    beyond = min(card.x - row.x, 0.0) + max(card.x + card.width - row.x - row.width, 0.0)
    document.element("ul#slides").scroll_by(beyond, 0.0)
  }

  <ul id="slides" class="slides" aria-label="Slides">
    for index, entry in slides.entries key entry.id { <li><Card entry={entry} index={index}/></li> }
  </ul>
}

view Card(entry: Entry, index: Size) {
  live is_current = slides.current_index == index

  <div class="slide" class.is-current={@is_current}>
    <button
      class="plain show"
      aria-label="Show slide {index + 1}"
      aria-current={@is_current}
      on.click={slides.show(index)}
    >
      <Thumbnail setting={entry.slide.setting}/>
      <strong class="number">"{index + 1}"</strong>
      if @is_current and slides.is_changed { <span class="badge warning">"changed"</span> }
    </button>
  </div>
}

view Thumbnail(setting: Setting) {
  live catalog = setting.retraced()

  <svg viewBox={picture.box_round(@catalog.wall)} aria-hidden="true">
    <polygon class="cloth" points={picture.outline(@catalog.wall, 64)}/>
    if @catalog.cycles.first() is some(cycle) {
      <polygon
        class="route is-{cycle.stability().name}"
        points={picture.trace_through(cycle.points)}
      />
    }
  </svg>
}
