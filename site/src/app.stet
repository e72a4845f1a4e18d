import site
import widgets/toasts { ToastList }
import widgets/tooltips { Tooltips }
import ./views/ball { PathControls, PlayControls }
import ./views/chart { Chart, Legend }
import ./views/cue { ShotFields }
import ./views/gallery { Gallery }
import ./views/handles { BendControls, WallHint }
import ./views/shape_picker { ShapePicker }
import ./views/table { Table }
import ./views/toolbar { Toolbar }

const config = site.Config { base: "./" }

view Page() {
  <main class="dark">
    <header class="masthead">
      <h1>"Billiards in Any Oval"</h1>
      <ShapePicker/>
      <Toolbar/>
    </header>
    <div class="panels">
      <section class="panel">
        <header><h2>"The table"</h2><WallHint/></header>
        <Table/>
        <footer><PlayControls/><BendControls/></footer>
      </section>
      <section class="panel">
        <header><h2>"Every bounce"</h2><Legend/></header>
        <Chart/>
        <footer><ShotFields/><PathControls/></footer>
      </section>
    </div>
    <Gallery/>
    <ToastList/>
    <Tooltips/>
  </main>
}
