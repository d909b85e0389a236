// The surface of the soup, seen from above. The middle of the bowl is at 0, and y points down.
import math { tau }
import random { Rng }
import vectors { Vec2 }

pub type Vec = Vec2<F64>

pub const bowl_radius = 400.0

// The edge of a drop stays within this distance of the middle, which is just short of the wall.
pub const oil_range = bowl_radius - 1.0

pub const origin = vec(0.0, 0.0)

// The soup moves in ticks of this many seconds.
pub const tick_seconds = 1.0 / 60.0

pub fn vec(x: F64, y: F64) -> Vec { Vec { x, y } }

pub fn heading(angle: F64) -> Vec { vec(angle.cos(), angle.sin()) }

pub fn distance(a: Vec, b: Vec) -> F64 { (a - b).length() }

// The same vector, shortened if it's longer than the limit.
pub fn limited(vector: Vec, limit: F64) -> Vec {
  length = vector.length()
  if length > limit { vector * (limit / length) } else { vector }
}

// A random point of the disc round the origin.
pub fn scatter(edit rng: Rng, radius: F64) -> Vec {
  heading(rng.float() * tau) * (rng.float().sqrt() * radius)
}

// A smooth bump, which is 1 at no distance and 0 from `reach` onward.
pub fn falloff(away: F64, reach: F64) -> F64 {
  nearness = max(1.0 - away * away / (reach * reach), 0.0)
  nearness * nearness
}
