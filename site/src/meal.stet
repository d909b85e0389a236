// The state of the page: the soup that's on the table.
import ./physics/plane { tick_seconds }
import ./soup { Soup }

// On a slow machine, or after the tab has been hidden, the soup loses time and doesn't race.
const most_ticks_per_frame = 3

pub var soup = Soup.served(new_seed())

// Time that has passed, but that the soup hasn't yet been moved on by.
var seconds_owed = 0.0

fn new_seed() -> Int { Random.below(1_000_000_000) }

// Moves the soup on by whole ticks, and returns whether there were any. A tick may run a little
// early, so that frames whose times wobble still get one each.
pub fn pass_time(seconds: F64) -> Bool {
  @seconds_owed = min(@seconds_owed + seconds, F64(most_ticks_per_frame) * tick_seconds)
  ticks = (@seconds_owed / tick_seconds + 0.25).to_int_clamped(0, most_ticks_per_frame)
  @seconds_owed -= F64(ticks) * tick_seconds
  for _ in 0..ticks { tick() }
  ticks > 0
}

fn tick() { @soup.tick() }

pub fn swirl() { @soup.swirl() }

pub fn serve_fresh() { @soup = Soup.served(new_seed()) }
