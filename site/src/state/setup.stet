// What the person has chosen: the wall and the shot.
import ../rules/bounce { Shot }
import ../rules/shapes { Shape }

pub var wall = Shape.pebble.wall()
pub var shot = Shot { position: 0.6, degrees: 38.0 }

pub live path = @shot.start(@wall).path(@wall, 500)

pub fn choose_shape(shape: Shape) { @wall = shape.wall() }

pub fn aim(shot: Shot) { @shot = shot }
