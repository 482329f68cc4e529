// Points and angles in the yard. y grows downward, and an angle runs clockwise from straight up.
import math { pi, tau }
import vectors { Vec2 }

pub type Point = Vec2<F64>

pub fn point(x: F64, y: F64) -> Point { Vec2 { x, y } }
pub fn direction(angle: F64) -> Point { point(angle.sin(), -angle.cos()) }

// The same angle, within half a turn of straight up.
pub fn wrapped(angle: F64) -> F64 { (angle + pi).floor_mod(tau) - pi }

// Goes from 0 to 1 as `progress` does, but starts and stops gently.
pub fn eased(progress: F64) -> F64 {
  part = progress.clamp(0.0, 1.0)
  part * part * (3.0 - 2.0 * part)
}
