// Ellipses for tests. Each is given by its half-axes, across and up.
import math { tau }
import ./curve { Handles, handles_along }
import ./hard_walls { wall_of }
import ./vector { Vector }
import ./wall { Wall }

pub fn on_ellipse(across: F64, up: F64, phase: F64) -> Vector {
  Vector { x: across * phase.cos(), y: up * phase.sin() }
}

pub fn ellipse_handles(across: F64, up: F64) -> Handles {
  handles_along(phase => on_ellipse(across, up, phase))
}

pub fn ellipse_wall(across: F64, up: F64) -> Wall { wall_of(ellipse_handles(across, up)) }

// Any ellipse, for a test to generate. The long half-axis is from 0.6 to 1.1, so it fits however
// it's turned. The short one goes from the least that a wall may have, up to a circle's.
pub data Ellipse { size: u8, roundness: u8, turn: u8, first_phase: u8 }

pub fn share(amount: u8) -> F64 { F64(amount) / 255.0 }

pub fn Ellipse.half_axes(self) -> (F64, F64) {
  long = 0.6 + 0.5 * share(@size)
  least = (0.0401 * long).sqrt()
  (long, least + (long - least) * share(@roundness).powi(2))
}

// Rounding an angle of hundreds of radians would put a real bump in the wall, so it's kept small.
pub fn Ellipse.at(self, phase: F64) -> Vector {
  @at_angle(phase + F64(@first_phase).floor_mod(tau))
}

pub fn Ellipse.at_angle(self, angle: F64) -> Vector {
  (long, short) = @half_axes()
  on_ellipse(long, short, angle).turned(F64(@turn)) + Vector { x: 0.5 }
}

// An ellipse has families of these periods.
pub type LongPeriod = Int where 3 <= it <= 12
