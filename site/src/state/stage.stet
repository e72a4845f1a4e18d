// All that a slide holds, as it is on the page.
import widgets/toasts
import ../rules/slide { Setting }
import ./chart
import ./chosen
import ./drag
import ./play
import ./setup

// How many settings have been put on the page.
pub var showings = 0

pub live setting = Setting {
  scene: setup.scene,
  path: chosen.path?.phases,
  frame: chart.frame,
  has_twin: play.has_twin,
  preview: play.preview,
  speed: play.speed,
}

pub fn put(setting: Setting) {
  @showings += 1
  drag.let_go()
  setup.restore(setting.arrangement())
  chart.set_frame(setting.frame)
  play.restart_with(setting.speed, setting.preview, setting.has_twin)
  if setting.path is not none and chosen.path is none {
    toasts.show("This slide's saved path couldn't be retraced, so none is chosen.", kind: :warning)
  }
}
