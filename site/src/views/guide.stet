import widgets/dialog { Dialog }
import widgets/shortcuts
import ../state/commands

pub view Guide(on.close) {
  <Dialog class="guide" aria-label="Guide" on.close={on.close()}>
    <header>
      <h2>"How a wall rules a ball"</h2>
      <button class="small" on.click={on.close()}>"Close"</button>
    </header>
    <div class="text">
      <section><Ideas/><Talks/></section>
      <section>
        <h3>"Things to try"</h3>
        <Experiments/>
        <h3>"Keys"</h3>
        <shortcuts.Sheet commands={commands.all}/>
      </section>
    </div>
  </Dialog>
}

view Ideas() {
  <h3>"The table"</h3>
  <p>
    "The ball never slows, and leaves the wall at the angle at which it arrived. Drag a white "
    "handle to bend the wall. It can't be dented, so if you go far, the whole table stretches. "
    "With Shift held it only stretches, and an ellipse stays an ellipse."
  </p>
  <p>
    "While the wall bends, the ball runs on and leaves no trail. Once the wall has rested for a "
    "second, the ball is shot again, so that it's back on the drawn path."
  </p>
  <h3>"The chart"</h3>
  <p>
    "Each bounce is a dot: how far round the wall it was, and at what angle the ball left. Under "
    "90° it sets off counterclockwise. Behind your shot are a hundred others. An orderly shot keeps to "
    "a line or a chain of rings, and a chaotic one sprinkles a whole region. Press anywhere on "
    "the chart to take that shot, and zoom in on it to find smaller rings."
  </p>
  <h3>"Closed paths"</h3>
  <p>
    "A path is listed once a ball has been sent round it and has met every bounce to within a "
    "millionth of the circle's radius. It's listed once, wherever it starts and whichever way it "
    "runs. It's stable if the trace of its lap's derivative is between −2 and 2, unstable outside "
    "that, and neutral on the borderline or where rounding can't tell. The search may miss some "
    "paths, mostly long ones."
  </p>
}

view Talks() {
  <h3>"Talks"</h3>
  <p>
    "Add slide saves the table, the shot, the chosen path and the view of the chart, for up to 40 "
    "slides. Choose one to bring it all back, or go through them with Page Down and Page Up, or a "
    "clicker. A slide is marked “changed” while the page differs from it. Choose it again to go "
    "back, or press Update to keep the change. Present fills the window with each slide's caption "
    "and its table, chart or both, and Escape leaves."
  </p>
  <p>
    "This browser keeps the talk. To take it to another computer, use Save talk here and Open talk "
    "there, which replaces the talk that was there. Undo takes back any change to it."
  </p>
}

view Experiments() {
  <ul>
    <li>"Choose the ellipse, and move one handle just a little."</li>
    <li>"Switch on the twin, and shoot from a ring and then from the scatter."</li>
    <li>"Choose a stable path, and bend the wall until it turns unstable."</li>
  </ul>
}
