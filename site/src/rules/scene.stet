// The wall, the shot and the number of bounces, which are what a link holds. arrangement.stet adds
// the chosen path.
import json { Json }
import ./bending { Percent, eased }
import ./bounce { Degrees, Position, Shot }
import ./curve { handle_count }
import ./cycle { Period }
import ./shapes { Shape }
import ./vector { Vector }
import ./wall { Wall }

// `design` is the wall as it was drawn, and `bend` is the share of its bends that are in play.
pub data Scene { design: Wall, bend: Percent, shot: Shot, period: Period }

pub Scene is Json {
  design as "wall"
  period as "bounces"
}

// This table has large rings in a sea of chaos, and the shot is on one of the rings.
pub fn Scene.opening() -> Scene {
  Scene {
    design: Shape.cushion.wall(),
    bend: 100,
    shot: Shot { position: 0.555, degrees: 45.0 },
    period: 4,
  }
}

pub fn Scene.wall(self) -> Wall { eased(@design, @bend) }

// Every digit is kept, since a chaotic path would come out differently without the last one.
pub fn Scene.code(self) -> Text {
  "{code_of_wall(@design)}~{@bend}~{@shot.position}~{@shot.degrees}~{@period}"
}

pub fn Scene.read(code: Str) -> Scene? {
  [design, bend, position, degrees, period] = code.split('~').list() else return none
  Scene {
    design: try read_wall(design),
    bend: try Percent.of(try bend.to_int()),
    shot: Shot {
      position: try Position.of(try position.to_float()),
      degrees: try Degrees.of(try degrees.to_float()),
    },
    period: try Period.of(try period.to_int()),
  }
}

pub fn code_of_wall(wall: Wall) -> Text {
  if Shape.all.first_where(shape => shape.handles() == wall.handles) is some(shape) {
    return shape.name
  }

  wall.handles.map(handle => "{handle.x}_{handle.y}").join("_")
}

pub fn read_wall(code: Str) -> Wall? {
  if Shape.from_name(code) is some(shape) { return shape.wall() }
  parts = code.split('_').list()
  if parts.size != 2 * handle_count { return none }
  var handles = [Vector {}; handle_count]
  for index in 0..handle_count {
    handles[index] = Vector {
      x: try parts[2 * index].to_float(),
      y: try parts[2 * index + 1].to_float(),
    }
  }

  Wall.through(handles)
}
