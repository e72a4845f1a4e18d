import site
import ./views/chart { Chart, Legend }
import ./views/cue { ShotFields }
import ./views/shape_picker { ShapePicker }
import ./views/table { Table }

const config = site.Config { base: "./" }

view Page() {
  <main class="dark">
    <header class="masthead">
      <h1>"Billiards in Any Oval"</h1>
      <ShapePicker/>
    </header>
    <div class="panels">
      <section class="panel">
        <header><h2>"The table"</h2></header>
        <Table/>
      </section>
      <section class="panel">
        <header><h2>"Every bounce"</h2><Legend/></header>
        <Chart/>
        <footer><ShotFields/></footer>
      </section>
    </div>
  </main>
}
