// Walls that are hard to play on, for tests.
import ./curve { Handle, Handles }
import ./pulling { Grasp, Motion }
import ./scene { Scene }
import ./shapes { Shape }
import ./vector { Vector }
import ./wall { Wall }

pub data Tug { handle: Handle, x: i8, y: i8, motion: Motion }

// Most tugs go too far, so these walls tend to be as flat or as sharp as a wall may be.
pub fn mangled(shape: Shape, tugs: [Tug]) -> Wall {
  var wall = shape.wall()
  for tug in tugs {
    target = wall.handles[tug.handle] + Vector { x: F64(tug.x), y: F64(tug.y) } / 60.0
    wall = Grasp { wall, handle: tug.handle, motion: tug.motion }.moved_to(target).wall
  }

  wall
}

// On each of these walls, Newton's method goes back and forth between two wrong places for the
// shot's first bounce. They were found by trying millions of shots.
pub const awkward_links: List<Text> = [
  "1.33_0.35_1.17_1.1_0.11_0.99_-0.89_0.37_-1.28_-0.58_-0.92_-0.96_0.07_-0.82_1.12_0~100~0.05~100~3",
  "1.7_-0.09_1.76_0.4_1.19_0.47_0.43_0.04_-0.31_-0.53_-0.37_-1.02_0.2_-1.09_1.06_-0.71~100~0.705~31~3",
  "1.29_-0.56_0.71_-0.01_-0.27_0.43_-1.28_0.55_-1.67_0_-1.07_-0.64_-0.23_-1.14_0.96_-1.06~100~0.24~132~3",
  "1.28_-0.23_0.37_0_-0.76_-0.02_-1.74_-0.13_-1.63_-0.45_-0.81_-0.65_0.33_-0.61_1.31_-0.51~100~0.295~172~3",
]

pub fn scene_of(link: Str) -> Scene { Scene.read(link) else panic("the link is damaged") }

// A circle whose rightmost handle is pushed halfway in, as a link would write it. It's no wall.
pub const dented = "0.5_0_0.7_0.7_0_1_-0.7_0.7_-1_0_-0.7_-0.7_0_-1_0.7_-0.7"

pub fn wall_of(handles: Handles) -> Wall { Wall.through(handles) else panic("it isn't a wall") }
