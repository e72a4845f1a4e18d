// The wall's handles, and the controls that bend the whole of it.
import icons { Icon }
import ../rules/curve { Handle, handle_count }
import ../rules/vector { Vector }
import ../state/drag
import ../state/setup
import ./picture

const key_step = 0.02

pub view Handles() {
  for handle in 0..handle_count {
    at = picture.place(setup.wall.handles[handle])
    <circle
      class="handle"
      class.is-held={drag.grip == some(:wall(handle))}
      cx={at.x}
      cy={at.y}
      r="8"
      tabindex="0"
      role="button"
      aria-label="Handle {handle + 1}, which the arrow keys move"
      on.keydown={press_key(handle, event)}
    />
  }
}

fn press_key(handle: Handle, event: KeyEvent) {
  if event.alt or event.ctrl or event.meta { return }
  direction = direction_of(event.key) else return
  event.prevent_default()
  drag.step_handle(handle, direction * key_step, drag.motion_with(event.shift))
}

table direction_of(key: Str) -> Vector? {
  "ArrowLeft"  => Vector { x: -1.0 }
  "ArrowRight" => Vector { x: 1.0 }
  "ArrowUp"    => Vector { y: 1.0 }
  "ArrowDown"  => Vector { y: -1.0 }
  else         => none
}

pub view WallHint() {
  <p class="hint" role="status">
    match drag.outcome {
      :bent => "Drag the white handles to bend the wall, and the gold ones to aim."
      :stretched => "The whole table stretches, so that the wall stays convex."
      :stopped => <span class="warning">"The wall can't go any further that way."</span>
    }
  </p>
}

pub view BendControls() {
  live has_no_bends = setup.design.is_ellipse()
  live tip = if @has_no_bends {
    "An ellipse has no bends. Drag a handle to give it some."
  } else {
    "At 0% the wall is an exact ellipse"
  }

  // A slider that's switched off can't take the focus, so its label does, to say why.
  <label class="inline grow" data-tip={@tip} tabindex={if @has_no_bends { "0" } else { none }}>
    "Bend"
    <input
      type="range"
      aria-label="Bend"
      data-tip={@tip}
      min="0"
      max="100"
      disabled={@has_no_bends}
      value={if @has_no_bends { 0 } else { setup.bend }}
      on.input={setup.set_bend(value)}
    />
    <span class="amount">
      if @has_no_bends { "none" } else { "{setup.bend}%" }
    </span>
  </label>
  <button
    class="primary small dissolve"
    disabled={@has_no_bends}
    on.click={setup.toggle_dissolve()}
  >
    if setup.dissolve.running {
      <Icon name={icons.square}/>
      "Hold it there"
    } else {
      <Icon name={icons.sparkles}/>
      "Order to chaos"
    }
  </button>
}
