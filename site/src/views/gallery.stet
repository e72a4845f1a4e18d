// The closed paths, as a row of cards, with an account of the chosen one.
import ../rules/catalog { Catalog }
import ../rules/cycle { Cycle, longest_period }
import ../rules/stability { Stability, growth_per_lap, laps_per_swing, trace_in_digits }
import ../state/chosen
import ../state/closed
import ../state/setup
import ./miniature { Miniature, Outline }

// A long period can have hundreds of paths, and redrawing them all would slow a drag.
const cards_at_first = 24

pub view Gallery() {
  <section class="panel gallery" aria-busy={closed.is_searching}>
    <header>
      <h2>"Closed paths"</h2>
      <PeriodPicker/>
      <p class="summary">
        if closed.found is some(catalog) { {summary(catalog)} } else { "Searching…" }
      </p>
    </header>
    <div class="body">
      if closed.found is some(catalog) { <Cards key={catalog.period} catalog={catalog}/> }
      <aside>
        if chosen.path is some(cycle) { <Account cycle={cycle}/> } else { <Introduction/> }
      </aside>
    </div>
  </section>
}

view PeriodPicker() {
  <div class="periods">
    <span>"after"</span>
    <div class="segmented" role="group" aria-label="Bounces before the path closes">
      for period in 2..=longest_period {
        <button
          class="small"
          aria-label="{period} bounces"
          aria-pressed={period == setup.period}
          on.click={setup.set_period(period)}
        >
          "{period}"
        </button>
      }
    </div>
    <span>"bounces"</span>
  </div>
}

fn summary(catalog: Catalog) -> Text {
  var parts = List<Text>()
  for stability in Stability.all {
    count = catalog.cycles.count(cycle => cycle.stability() == stability)
    if count > 0 { parts.push("{count} {stability.name}") }
  }

  if parts.is_empty() { "None found" } else { "{catalog.cycles.size} found: {parts.join(", ")}" }
}

view Cards(catalog: Catalog) {
  var shows_all = false
  live order = catalog.order()
  live shown = if @shows_all { @order.size } else { min(@order.size, cards_at_first) }
  live outline = Outline.of(catalog.wall)

  <ul class="cards">
    for place, index in @order[..@shown] key place {
      <li><Card cycle={catalog.cycles[index]} outline={@outline}/></li>
    }
    if @shown < @order.size {
      <li><button class="more" on.click={@shows_all = true}>"Show all {@order.size}"</button></li>
    }
  </ul>
}

view Card(cycle: Cycle, outline: Outline) {
  <button
    class="plain path is-{cycle.stability().name}"
    aria-pressed={chosen.matches(cycle)}
    on.click={chosen.toggle(cycle)}
  >
    <Miniature class="miniature" outline={outline} path={cycle}/>
    <strong>{cycle.stability().label}</strong>
    <small>"length {cycle.length().to_fixed(3)}"</small>
  </button>
}

view Introduction() {
  <p>
    "Choose a path to send the ball along it. Then nudge the shot, or bend the wall and watch the path follow."
  </p>
  <p>"On the chart, look for rings round the bounces of a stable path."</p>
}

view Account(cycle: Cycle) {
  <p class="account is-{cycle.stability().name}">
    <strong>"{cycle.stability().label}."</strong>
    " {fate_of_near_miss(cycle)}"
  </p>
  <dl>
    <div tabindex="0" data-tip="Turns round the table, over bounces">
      <dt>"Rotation"</dt><dd>"{cycle.turns()}/{cycle.points.size}"</dd>
    </div>
    <div tabindex="0" data-tip="A path is stable if this is between -2 and 2">
      <dt>"Trace"</dt><dd>{trace_in_digits(cycle.trace)}</dd>
    </div>
    <div><dt>"Retraced within"</dt><dd>"10"<sup>"{power_above(cycle.worst_miss)}"</sup></dd></div>
  </dl>
  <div class="row">
    <button class="small" on.click={chosen.shoot(0.0)}>"Shoot along it"</button>
    <button class="small" on.click={chosen.shoot(chosen.nudge_degrees)}>
      "Nudge by {chosen.nudge_degrees}°"
    </button>
  </div>
}

fn fate_of_near_miss(cycle: Cycle) -> Text {
  match cycle.stability() {
    :stable => "A small enough miss stays near, and swings about the path once in {laps_per_swing(cycle.trace).to_fixed(1)} laps."
    :unstable => "A near miss grows {growth_in_words(growth_per_lap(cycle.trace))} on every lap, so even rounding throws the ball off in the end."
    :neutral => "It's on the borderline. In a circle or an ellipse, it stands for a whole family that slides round the wall."
  }
}

fn growth_in_words(factor: F64) -> Text {
  if factor < 2.0 {
    "by {((factor - 1.0) * 100.0).to_fixed(2)}%"
  } else {
    "{factor.to_fixed(1)} times"
  }
}

// The least power of ten that bounds a miss. Nothing under 1e-15 can be told from rounding.
fn power_above(miss: F64) -> Int { max(miss, 1e-15).log10().ceil().to_int_clamped(-15, 0) }
