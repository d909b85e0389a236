// Playing without a pointer. The arrow keys move the utensil, and Space holds it in the soup.
import ./meal
import ./physics/plane { Vec, bowl_radius, limited, origin, vec }

// No real pointer has this number.
const keyboard_pointer = -2

const top_speed = 220.0

// A knife that's being aimed starts this slowly, so that a tap of an arrow can find an exact share.
const aiming_speed = 8.0
const seconds_to_top_speed = 1.0

var held_arrows = Set<Text>()

fn direction(key: Str) -> Vec {
  match key {
    "ArrowLeft" => vec(-1.0, 0.0)
    "ArrowRight" => vec(1.0, 0.0)
    "ArrowUp" => vec(0.0, -1.0)
    "ArrowDown" => vec(0.0, 1.0)
    else => origin
  }
}

pub fn press(event: KeyEvent) {
  if event.ctrl or event.alt or event.meta { return }
  if event.key != " " and direction(event.key) == origin { return }
  event.prevent_default()
  at = meal.hover else origin
  meal.poise(at)
  if event.key != " " {
    @held_arrows.add(event.key)
  } else if not event.repeat {
    meal.dip(keyboard_pointer, at)
  }
}

pub fn release(event: KeyEvent) {
  if event.key == " " { meal.lift(keyboard_pointer) } else { @held_arrows.swap_remove(event.key) }
}

// A key that's let go after the focus has left is never reported.
pub fn release_all() {
  @held_arrows = Set()
  meal.interrupt(keyboard_pointer)
}

task steer {
  run while @held_arrows.size > 0

  var last_frame = await Window.next_frame()
  var seconds_held = 0.0
  loop {
    now = await Window.next_frame()
    seconds = min(now - last_frame, 50.0) / 1000.0
    move_utensil(speed_after(seconds_held) * seconds)
    seconds_held += seconds
    last_frame = now
  }
}

fn speed_after(seconds_held: F64) -> F64 {
  if not meal.strokes.has(keyboard_pointer) { return top_speed }
  min(aiming_speed + top_speed * (seconds_held / seconds_to_top_speed).powi(2), top_speed)
}

fn move_utensil(length: F64) {
  var course = origin
  for key in @held_arrows { course += direction(key) }

  // The mouse moves the poised utensil too, so one that's in the soup goes on from its own place.
  dipped = meal.strokes.get(keyboard_pointer)?.aim
    else meal.sitting.shown().hands.get(keyboard_pointer)?.aim
  from = dipped else (meal.hover else origin)
  at = limited(from + course.normalize_or_zero() * length, bowl_radius)
  meal.poise(at)
  meal.aim(keyboard_pointer, at)
}
