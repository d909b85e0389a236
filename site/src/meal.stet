// The state of the page: the soup that's on the table.
import widgets/toasts
import ./physics/plane { Vec, tick_seconds }
import ./sound
import ./soup/hand { Tool }
import ./soup/serving { serve }
import ./soup/soup { Soup }

// On a slow machine, or after the tab has been hidden, the soup loses time and doesn't race.
const most_ticks_per_frame = 3

pub var soup = fresh_soup()

pub var tool = Tool.chopstick

// Where the utensil is poised while it's out of the soup.
pub var hover: Vec? = none

// Time that has passed, but that the soup hasn't yet been moved on by.
var seconds_owed = 0.0

var is_touched = false
var cleared_away: Soup? = none

fn fresh_soup() -> Soup {
  var fresh = serve(Random.below(1_000_000_000))
  if not Window.matches_media("(prefers-reduced-motion: reduce)") { fresh.nudge() }
  fresh
}

// Moves the soup on by whole ticks, and returns whether there were any. A tick may run a little
// early, so that frames whose times wobble still get one each.
pub fn pass_time(seconds: F64) -> Bool {
  @seconds_owed = min(@seconds_owed + seconds, F64(most_ticks_per_frame) * tick_seconds)
  ticks = (@seconds_owed / tick_seconds + 0.25).to_int_clamped(0, most_ticks_per_frame)
  @seconds_owed -= F64(ticks) * tick_seconds
  for _ in 0..ticks { tick() }
  ticks > 0
}

fn tick() {
  @soup.tick()
  sound.play_new(@soup.splashes)
}

pub fn swirl() {
  @soup.swirl()
  @is_touched = true
}

// A bowl can be a lot of work, so the last one is kept for a moment in case that was a slip. A
// bowl that nobody has touched doesn't take its place, so a double click can be undone too.
pub action serve_fresh() {
  restart if running

  if @is_touched or @cleared_away is none { @cleared_away = @soup.without_hands() }
  @soup = fresh_soup()
  @is_touched = false
  is_undone = await toasts.show_with_button("Here's a fresh bowl.", "Undo", duration: 6s)
  if @cleared_away.take() is some(last) and is_undone {
    @soup = last
    @is_touched = true
  }
}

pub fn choose(chosen: Tool) { @tool = chosen }

pub fn poise(at: Vec?) { @hover = at }

pub fn dip(pointer: Int, at: Vec) {
  @soup.dip(pointer, @tool, at)
  @is_touched = true
}

pub fn aim(pointer: Int, at: Vec) { @soup.aim(pointer, at) }

pub fn lift(pointer: Int) { @soup.lift(pointer) }

// A button that's let go in another window is never reported.
task let_go_on_leaving {
  loop {
    await Window.wait_for(["blur"])
    for pointer in @soup.hands.keys() { lift(pointer) }
  }
}
