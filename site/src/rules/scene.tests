import ./curve { Handle }
import ./pulling { pull }

test "a scene reads back exactly" (
  shape: Shape,
  handle: Handle,
  tug: i8,
  bend: Percent,
  shot: Shot,
  period: Period,
) {
  wall = shape.wall()
  design = pull(wall, handle, wall.handles[handle] * (1.0 + F64(tug) / 200.0)).wall
  scene = Scene { design, bend, shot, period }
  expect Scene.read(scene.code()) == scene
}

test "a ready-made table goes by its name" {
  expect Scene.read("egg~40~0.25~60~3")?.design == Shape.egg.wall()
  expect Scene { ..Scene.opening(), design: Shape.egg.wall() }.code().starts_with("egg~100~")
}

test "a damaged code is refused" {
  code = each(
    "",
    "egg~40~0.25~60",
    "oval~40~0.25~60~3",
    "egg~101~0.25~60~3",
    "egg~40~1.25~60~3",
    "egg~40~nan~60~3",
    "egg~40~0.25~0~3",
    "egg~40~0.25~60~13",
    "1_0_0.7_0.7~40~0.25~60~3",
  )

  expect Scene.read(code) is none
}

test "a code can't bring in a dented wall" {
  rest = "0_0.7_0.7_0_1_-0.7_0.7_-1_0_-0.7_-0.7_0_-1_0.7_-0.7~100~0~60~3"
  expect Scene.read("1_{rest}") is not none
  expect Scene.read("{each("0.5", "1e300", "inf", "nan")}_{rest}") is none
}
