// The state of the page: the soup that's on the table.
import storage
import widgets/toasts
import ./orders/order { Dish, chefs_choice }
import ./orders/stamps { Stamps }
import ./physics/plane { Vec, tick_seconds }
import ./sound
import ./soup/hand { Tool }
import ./soup/sitting { Sitting }

// On a slow machine, or after the tab has been hidden, the soup loses time and doesn't race.
const most_ticks_per_frame = 3

pub var sitting = Sitting(new_seed(), likes_motion())

pub live has_order = @sitting.attempt is not none

live stamp_slot = storage.slot("orders", Stamps {})
pub live stamps = @stamp_slot.value

pub var tool = Tool.chopstick

// Where the utensil is poised while it's out of the soup.
pub var hover: Vec? = none

// Time that has passed, but that the soup hasn't yet been moved on by.
var seconds_owed = 0.0

fn new_seed() -> Int { Random.below(1_000_000_000) }

fn likes_motion() -> Bool { not Window.matches_media("(prefers-reduced-motion: reduce)") }

// Moves the soup on by whole ticks, and returns whether there were any. A tick may run a little
// early, so that frames whose times wobble still get one each.
pub fn pass_time(seconds: F64) -> Bool {
  @seconds_owed = min(@seconds_owed + seconds, F64(most_ticks_per_frame) * tick_seconds)
  ticks = (@seconds_owed / tick_seconds + 0.25).to_int_clamped(0, most_ticks_per_frame)
  @seconds_owed -= F64(ticks) * tick_seconds
  for _ in 0..ticks { tick() }
  ticks > 0
}

fn tick() {
  was_served = @sitting.attempt?.serving() is not none
  @sitting.tick()
  if not was_served and @sitting.attempt?.serving() is some(serving) {
    @stamp_slot.change(it => it.record(serving))
  }

  sound.play_new(@sitting.shown().splashes)
}

pub fn swirl() { @sitting.swirl() }

// A bowl can be a lot of work, so the last one is kept for a moment in case that was a slip.
pub action start_fresh() {
  restart if running

  @sitting.start_fresh(new_seed(), likes_motion())
  is_undone = await toasts.show_with_button("Here's a fresh bowl.", "Undo", duration: 6s)
  if is_undone { @sitting.bring_back_last() } else { @sitting.forget_last() }
}

pub fn start_order(dish: Dish?) {
  start_fresh.stop()
  @sitting.start_order(dish?.order() else chefs_choice(new_seed()))
  if not offers(@tool) { @tool = :chopstick }
  show_the_bowl()
}

pub fn start_again() {
  @sitting.start_again()
  show_the_bowl()
}

pub fn take_back() { @sitting.take_back() }

pub fn leave_order() {
  @sitting.leave_order()
  show_the_bowl()
}

// On a phone, the buttons that change the bowl are some way below it.
action show_the_bowl() {
  restart if running

  await next_draw()
  Window.scroll("html", 0, 0)
}

pub fn offers(utensil: Tool) -> Bool { not (@has_order and utensil.adds_something()) }

pub fn choose(chosen: Tool) {
  if chosen != @tool { @sitting.clear_marks() }
  @tool = chosen
}

pub fn poise(at: Vec?) { @hover = at }

pub fn dip(pointer: Int, at: Vec) { @sitting.dip(pointer, @tool, at) }

pub fn aim(pointer: Int, at: Vec) { @sitting.aim(pointer, at) }

pub fn lift(pointer: Int) { @sitting.lift(pointer) }

// Lifts a tool that the player didn't let go of, so that a knife that's being aimed cuts nothing.
pub fn interrupt(pointer: Int) { @sitting.interrupt(pointer) }

// The knives that are being aimed, by the number of their pointers.
pub live strokes = @sitting.attempt?.strokes else Map()

// A button that's let go in another window is never reported.
task let_go_on_leaving {
  loop {
    await Window.wait_for(["blur"])
    for pointer in @sitting.shown().hands.keys() + @strokes.keys() { interrupt(pointer) }
  }
}
