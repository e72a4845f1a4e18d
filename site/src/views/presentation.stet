// The current slide as it fills the window, for the back row.
import icons { Icon }
import ../rules/cycle { Cycle }
import ../rules/slide { Layout }
import ../rules/stability { trace_in_digits }
import ../state/chosen
import ../state/presenting
import ../state/slides
import ./ball { PlayControls }
import ./chart { Chart }
import ./figures { Loss }
import ./handles { BendControls }
import ./table { Table }

pub view Presentation(layout: Layout) {
  live number = if slides.current_index is some(index) { "{index + 1}" } else { "–" }

  <section class="presentation" aria-label="Presentation">
    <header aria-live="polite">
      <h1 class="caption">{slides.current?.caption else ""}</h1>
      <p class="place">"{@number} / {slides.entries.size}"</p>
    </header>
    <div class="pictures" class.has-table={layout != :chart_only} class.has-both={layout == :both}>
      if layout != :chart_only {
        <div class="figure">
          <Table figures={if layout == :both { :strip_beside_chart } else { :strip }}/>
        </div>
      }
      if layout != :table_only { <div class="figure"><Chart/></div> }
    </div>
    <footer>
      <p class="facts">
        if chosen.path is some(cycle) { <Facts cycle={cycle}/> }
        <Loss/>
      </p>
      <div class="controls"><PlayControls/><BendControls/><Navigation/></div>
    </footer>
  </section>
}

view Facts(cycle: Cycle) {
  <strong class="is-{cycle.stability().name}">{cycle.stability().label}</strong>
  ", rotation {cycle.turns()}/{cycle.points.size}, trace {trace_in_digits(cycle.trace)}"
}

view Navigation() {
  <nav aria-label="Slides">
    <button
      class="icon small"
      aria-label="Previous slide"
      disabled={slides.index_after(-1) is none}
      on.click={slides.turn(-1)}
    >
      <Icon name={icons.chevron_left}/>
    </button>
    <button
      class="icon small"
      aria-label="Next slide"
      disabled={slides.index_after(1) is none}
      on.click={slides.turn(1)}
    >
      <Icon name={icons.chevron_right}/>
    </button>
    <button class="small" on.click={presenting.leave()}><Icon name={icons.x}/>"Leave"</button>
  </nav>
}
