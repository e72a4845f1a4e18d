import ../rules/shapes { Shape }
import ../state/setup
import ./picture

pub view ShapePicker() {
  <div class="shapes" role="group" aria-label="Ready-made tables">
    for shape in Shape.all { <ShapeButton shape={shape}/> }
  </div>
}

view ShapeButton(shape: Shape) {
  live wall = shape.wall()

  <button
    class="ghost small"
    aria-pressed={setup.design == @wall}
    on.click={setup.choose_table(@wall)}
  >
    <svg viewBox="40 0 700 520" aria-hidden="true">
      <polygon points={picture.outline(@wall, 48)}/>
    </svg>
    {shape.label}
  </button>
}
