// One slide in the talk's row: its picture, and the controls that change it.
import icons { Icon }
import ../rules/slide { Layout, Setting }
import ../rules/talk { Entry }
import ../state/history
import ../state/slides
import ./miniature { Miniature, Outline }

pub view SlideCard(entry: Entry, number: Int) {
  live is_current = slides.current_index == number - 1

  <div class="slide" class.is-current={@is_current}>
    <button
      class="plain show"
      aria-label="Show slide {number}"
      aria-current={@is_current}
      on.click={slides.show(number - 1)}
    >
      <Thumbnail setting={entry.slide.setting}/>
      <strong class="number">"{number}"</strong>
      if @is_current and slides.is_changed { <span class="badge warning">"changed"</span> }
    </button>
    <input
      aria-label="Caption of slide {number}"
      placeholder="Caption"
      value="{entry.slide.caption}"
      on.input={slides.set_caption(entry.id, value)}
      on.blur={history.end_typing()}
    />
    <div class="tools"><Tools id={entry.id} layout={entry.slide.layout} number={number}/></div>
  </div>
}

view Tools(id: Int, layout: Layout, number: Int) {
  <select
    aria-label="Layout of slide {number}"
    data-tip="What Present shows"
    value={layout}
    on.change={slides.set_layout(id, value)}
  >
    for choice in Layout.all { <option value={choice.name}>{choice.label}</option> }
  </select>
  <button
    class="ghost small"
    aria-label="Update slide {number}"
    data-tip="Save what's on the page in this slide"
    on.click={slides.update(id)}
  >
    "Update"
  </button>
  <button
    class="ghost icon small"
    aria-label="Move slide {number} earlier"
    data-tip="Move earlier"
    disabled={number == 1}
    on.click={slides.move(id, number - 2)}
  >
    <Icon name={icons.arrow_left}/>
  </button>
  <button
    class="ghost icon small"
    aria-label="Move slide {number} later"
    data-tip="Move later"
    disabled={number == slides.entries.size}
    on.click={slides.move(id, number)}
  >
    <Icon name={icons.arrow_right}/>
  </button>
  <button
    class="ghost icon small"
    aria-label="Delete slide {number}"
    data-tip="Delete"
    on.click={slides.delete(id)}
  >
    <Icon name={icons.trash_2}/>
  </button>
}

view Thumbnail(setting: Setting) {
  live catalog = setting.retraced()

  <Miniature class="miniature" outline={Outline.of(@catalog.wall)} path={@catalog.cycles.first()}/>
}
