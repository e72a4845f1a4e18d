import ./hard_walls { Tug, mangled }
import ./bending { Percent }
import ./bounce { Shot }
import ./cycle { Period }
import ./search { search }
import ./shapes { Shape }
import ./sample_slides { plain_slide }
import ./vector { Vector }

test "a slide reads back exactly" (
  shape: Shape,
  tug: Tug,
  bend: Percent,
  shot: Shot,
  period: Period,
  zoom: u8,
  caption: Caption,
  layout: Layout,
  has_twin: Bool,
  preview: Preview,
  speed: Speed,
) {
  scene = Scene { design: mangled(shape, [tug]), bend, shot, period }
  frame = Frame.around(Vector { x: shot.position, y: shot.degrees / 180.0 }, F64(zoom) / 10.0)
  path: List<F64> = [shot.position, shot.degrees / 7.0]
  slide = Slide {
    caption,
    layout,
    setting: Setting { scene, path, frame, has_twin, preview, speed },
  }

  expect json.decode<Slide>(json.encode(slide)) == slide
}

test "every listed path comes back from a slide, to the last digit" {
  (design, period) = (each(Shape.all).wall(), each(2, 4, 5, 7))
  scene = Scene { ..Scene.opening(), design, bend: each(40, 100), period }
  cycles = search(Catalog(scene.wall(), period)).cycles
  expect not cycles.is_empty()
  for cycle in cycles {
    setting = Setting { ..plain_slide("").setting, scene, path: cycle.phases }
    expect json.decode<Setting>(json.encode(setting)).retraced().cycles == [cycle]
  }
}

test "a path isn't slid to fit another wall, or kept for another number of bounces" {
  opening = Scene.opening()
  cycle = search(Catalog(opening.wall(), 4)).cycles[0]
  scene = each(
    Scene { ..opening, design: Shape.plectrum.wall() },
    Scene { ..opening, design: Shape.pebble.wall(), bend: 1 },
    Scene { ..opening, period: 5 },
  )

  expect Setting { ..plain_slide("").setting, scene, path: cycle.phases }.retraced().cycles == []
}

test "no numbers that a file gives for a path cause a panic" (shape: Shape, path: Phases) {
  scene = Scene { ..Scene.opening(), design: shape.wall(), period: path.size }
  _ = Setting { ..plain_slide("").setting, scene, path }.retraced()
}
