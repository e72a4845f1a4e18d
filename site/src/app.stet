import site
import widgets/toasts { ToastList }
import widgets/tooltips { Tooltips }
import ./state/commands
import ./state/presenting
import ./state/stage
import ./views/ball { PathControls, PlayControls }
import ./views/chart { Chart, Legend, ZoomButtons }
import ./views/cue { ShotFields }
import ./views/gallery { Gallery }
import ./views/guide { Guide }
import ./views/handles { BendControls, WallHint }
import ./views/presentation { Presentation }
import ./views/shape_picker { ShapePicker }
import ./views/table { Table }
import ./views/talk { TalkPanel }
import ./views/toolbar { Toolbar }

const config = site.Config { base: "./" }

view Page() {
  <main
    class="dark"
    on.keydown={commands.press(event)}
    on.beforeinput={commands.confine_undo(event)}
  >
    if presenting.layout is some(layout) { <Presentation layout={layout}/> } else { <Workbench/> }
    if commands.shows_guide { <Guide on.close={commands.show_guide(false)}/> }
    <ToastList/>
  </main>
}

view Workbench() {
  <header class="masthead">
    <h1>"Billiards in Any Oval"</h1>
    <ShapePicker/>
    <Toolbar/>
  </header>
  <div class="panels">
    <section class="panel">
      <header><h2>"The table"</h2><WallHint/></header>
      <Table/>
      <footer><PlayControls/><BendControls/></footer>
    </section>
    <section class="panel">
      <header><h2>"Every bounce"</h2><Legend/><ZoomButtons/></header>
      <Chart/>
      // A new key drops a number that was half typed when a slide was shown.
      <footer><ShotFields key={stage.showings}/><PathControls/></footer>
    </section>
  </div>
  <div class="shelves"><TalkPanel/><Gallery/></div>

  // A presentation has no tips, since one that was showing would take its Escape.
  <Tooltips/>
}
