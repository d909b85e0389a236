// Something that has just happened on the surface, and is still sending out a ripple.
import ../physics/plane { Vec }
import ../rules/films { DropId }

pub const ticks_per_ripple = 45

pub type Cause =
  | joined(kept: DropId, lost: DropId)
  | parted(rest: DropId, piece: DropId)
  | dripped
  | tossed
  | sliced(from: Vec)

// `radius` is that of whatever made it, and `age` is in ticks.
pub data Splash { cause: Cause, at: Vec, radius: F64, age: Int = 0 }
