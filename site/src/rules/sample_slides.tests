// Slides for tests.
import ./frame { Frame }
import ./scene { Scene }
import ./slide { Caption, Setting, Slide }

// A slide of the page as it first opens.
pub fn plain_slide(caption: Caption) -> Slide {
  setting = Setting {
    scene: Scene.opening(),
    path: none,
    frame: Frame.whole(),
    has_twin: false,
    preview: :many,
    speed: :normal,
  }

  Slide { caption, layout: :both, setting }
}
