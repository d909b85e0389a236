// Helpers for the tests that play an order, with the tools that a person has.
import ../physics/patterns { steps_along }
import ../physics/plane { Vec, distance, limited, vec }
import ../rules/slick { Drop }
import ../soup/trials { amounts }
import ./attempt { Attempt }

pub fn pass(edit attempt: Attempt, ticks: Int) {
  for _ in 0..ticks { attempt.tick() }
}

pub fn circles(attempt: Attempt) -> List<Int> { amounts(attempt.soup) }

pub fn circle_of(attempt: Attempt, oil: Int) -> Drop {
  attempt.soup.slick.drops.first_where(drop => drop.oil == oil) else panic("no circle has {oil}")
}

// Tows one circle against another until they join, and steers it round the rest.
pub fn join(edit attempt: Attempt, held_oil: Int, other_oil: Int) {
  held = circle_of(attempt, held_oil)
  other = attempt.soup.slick.drops
      .filter(drop => drop.oil == other_oil and drop.id != held.id)
      .min_by(drop => distance(drop.body.center, held.body.center).to_int_clamped(0, 800))
    else panic("no other circle has {other_oil}")
  var tip = held.body.center
  count = attempt.soup.slick.drops.size
  attempt.dip(0, :chopstick, tip)
  for _ in 0..900 {
    drops = attempt.soup.slick.drops
    if drops.size != count { break }
    goal = drops[attempt.soup.slick.find(other.id) else panic("it's gone")].body.center
    tip += course(tip, goal, held, drops.filter(drop => drop.id != held.id and drop.id != other.id))
    attempt.aim(0, tip)
    attempt.tick()
  }

  attempt.lift(0)
  pass(edit attempt, 120)
}

// Presses the chopstick for a tenth of a second.
pub fn tap_at(edit attempt: Attempt, at: Vec) {
  attempt.dip(0, :chopstick, at)
  pass(edit attempt, 6)
  attempt.lift(0)
}

pub fn tap(edit attempt: Attempt, oil: Int) {
  tap_at(edit attempt, circle_of(attempt, oil).body.center)
}

pub fn tap_both(edit attempt: Attempt, one: Int, other: Int) {
  tap(edit attempt, one)
  tap(edit attempt, other)
  expect marked(attempt) == [one, other]
}

pub fn marked(attempt: Attempt) -> List<Int> { attempt.tapping.marks.map(mark => Int(mark.oil)) }

// Draws the chopstick steadily along a line, and holds it at the end for two seconds.
pub fn drag_and_hold(edit attempt: Attempt, from: Vec, to: Vec, ticks: Int) {
  attempt.dip(0, :chopstick, from)
  for at in steps_along(from, to, ticks) {
    attempt.aim(0, at)
    attempt.tick()
  }

  pass(edit attempt, 120)
}

// Drags one circle straight through another in a second, and stops 150 past where that was.
pub fn drag_through(edit attempt: Attempt, held: Drop, other: Drop) {
  (from, through) = (held.body.center, other.body.center)
  drag_and_hold(edit attempt, from, through + (through - from).normalize_or_zero() * 150.0, 60)
}

fn course(tip: Vec, goal: Vec, held: Drop, obstacles: [Drop]) -> Vec {
  ahead = (goal - tip).normalize_or_zero()
  var step = ahead
  for drop in obstacles {
    away = tip - drop.body.center
    nearness = max(1.0 - (away.length() - drop.body.reach - held.body.reach) / 60.0, 0.0)
    sideways = ahead.perpendicular()
      * if ahead.perpendicular().dot(away) < 0.0 { -1.0 } else { 1.0 }
    step += (away.normalize_or_zero() + sideways) * nearness
  }

  limited(step * 2.0, 2.0)
}

// Puts the knife down, draws its line, and waits for that to show.
pub fn lay_line(edit attempt: Attempt, from: Vec, to: Vec, pointer: Int = 0) {
  attempt.dip(pointer, :knife, from)
  attempt.aim(pointer, to)
  attempt.tick()
}

pub fn shares_shown(attempt: Attempt, pointer: Int = 0) -> List<(Int, Int)> {
  stroke = attempt.strokes.get(pointer) else panic("that knife isn't down")
  stroke.sightings.map(sighting => sighting.shares)
}

// Lays lines across a circle, each a little lower, until one shows this share above it. That one is
// left held.
pub fn aim_for(edit attempt: Attempt, oil: Int, share: Int) {
  for step in 0..600 {
    body = circle_of(attempt, oil).body
    middle = body.center + vec(0.0, F64(step) / 2.0 - body.reach)
    lay_line(edit attempt, middle - vec(body.reach + 2.0, 0.0), middle + vec(body.reach + 2.0, 0.0))
    if shares_shown(attempt) == [(share, oil - share)] { return }
  }

  panic("no line shows {share} of {oil}")
}

pub fn cut(edit attempt: Attempt, oil: Int, share: Int) {
  aim_for(edit attempt, oil, share)
  attempt.lift(0)
  pass(edit attempt, 120)
}
