// A chopstick that rests in an order's bowl, and never moves 20 from where it came down.
import math { tau }
import random { Rng }
import ../physics/patterns { golden_angle, spread_heading }
import ../physics/plane { Vec, heading, scatter }
import ../rules/films { Pair }
import ./attempt { Attempt }
import ./order { Dish, chefs_choice }
import ./playing { circle_of, circles, drag_and_hold, cut, join, marked, pass, tap_at, tap_both }

// Three friends, with the 10 and the 20 as close as Take back leaves them.
fn close_friends() -> Attempt {
  var attempt = Attempt(Dish.three_friends.order())
  tap_both(edit attempt, 10, 20)
  while attempt.moves() == 0 { attempt.tick() }
  attempt.take_back()
  attempt
}

fn tremble(edit attempt: Attempt, at: Vec, size: F64, ticks: Int) {
  for tick in 0..ticks {
    attempt.aim(0, at + spread_heading(tick) * size)
    attempt.tick()
  }
}

test "in Three friends, resting on the 20 doesn't join it to the 10, but a drag of 60 does" {
  var attempt = close_friends()
  at = circle_of(attempt, 20).body.center
  attempt.dip(0, :chopstick, at)
  tremble(edit attempt, at, each(0.0, 5.0), 300)
  attempt.lift(0)
  pass(edit attempt, 600)
  expect circles(attempt) == [10, 20, 30, 40, 50] and attempt.moves() == 0
  from = circle_of(attempt, 20).body.center
  way = (circle_of(attempt, 10).body.center - from).normalize_or_zero()
  drag_and_hold(edit attempt, from, from + way * 60.0, 60)
  expect circles(attempt) == [30, 30, 40, 50] and attempt.moves() == 1
}

test "a press that has once moved 20 presses on, though it comes back or has rested first" {
  (stray, moves) = each((19.9, 0), (20.0, 1))
  var attempt = close_friends()
  at = circle_of(attempt, 20).body.center
  attempt.dip(0, :chopstick, at)
  pass(edit attempt, each(0, 120))
  attempt.aim(0, at + heading(0.0) * stray)
  attempt.aim(0, at)
  pass(edit attempt, 180)
  expect attempt.moves() == moves
}

// During a drag, the 10 could join a 20 that's rested on, which is README.md's limit.
test "while one finger rests, another still joins two circles, by a drag or by taps" {
  (rested_on, drags) = each((40, true), (50, true), (20, false), (40, false), (50, false))
  var attempt = close_friends()
  attempt.dip(1, :chopstick, circle_of(attempt, rested_on).body.center)
  pass(edit attempt, 60)
  if drags {
    join(edit attempt, 30, 40)
  } else {
    tap_both(edit attempt, 30, 40)
    pass(edit attempt, 300)
  }

  expect circles(attempt) == [10, 20, 50, 70]
}

test "a pair that a press lets go is eased apart, even if that press then drags" {
  var attempt = Attempt(Dish.company.order())
  tap_both(edit attempt, 20, 30)
  while attempt.soup.slick.films.loss(Pair(0, 1)) < 24 { attempt.tick() }
  attempt.dip(0, :chopstick, heading(1.5) * 300.0)
  pass(edit attempt, 20)
  attempt.aim(0, heading(1.5) * 330.0)
  pass(edit attempt, 300)
  expect circles(attempt) == [20, 30]
}

test "in Company, a long press calls off a pair that has met, and two more taps serve it" {
  var attempt = Attempt(Dish.company.order())
  tap_both(edit attempt, 20, 30)
  while attempt.soup.slick.films.loss(Pair(0, 1)) == 0 { attempt.tick() }
  pass(edit attempt, 12)
  attempt.dip(0, :chopstick, circle_of(attempt, 30).body.center)
  expect marked(attempt).is_empty()
  pass(edit attempt, 180)
  attempt.lift(0)
  pass(edit attempt, 600)
  expect circles(attempt) == [20, 30] and attempt.moves() == 0
  tap_both(edit attempt, 20, 30)
  pass(edit attempt, 180)
  expect attempt.served_in == 1
}

// Taps two circles at random, and lets them glide until their film has lost this much.
fn glide_any_two(edit attempt: Attempt, edit rng: Rng, loss: Int) -> Pair {
  var drops = copy attempt.soup.slick.drops
  rng.shuffle(edit drops)
  for drop in drops[..2] { tap_at(edit attempt, drop.body.center) }
  pair = Pair(drops[0].id, drops[1].id)
  while marked(attempt).size == 2 and attempt.soup.slick.films.loss(pair) < loss { attempt.tick() }
  pair
}

// A still bowl in which joins that were taken back have left circles close, perhaps with a crumb.
fn huddle(edit rng: Rng) -> Attempt {
  var attempt = Attempt(chefs_choice(rng.below(1000)))
  if rng.chance(0.5) {
    cut(edit attempt, circles(attempt).max() else 0, rng.between(1, 4))
  }

  for _ in 0..rng.between(1, 5) {
    _ = glide_any_two(edit attempt, edit rng, 45)
    attempt.take_back()
  }

  attempt
}

// A finger leans, shakes to and fro or goes round, but always within 20 of where it came down.
data Finger { start: Vec, lean: Vec, roundness: F64, pace: F64, ticks: Int }

fn Finger.new(edit rng: Rng, start: Vec) -> Finger {
  Finger {
    start,
    lean: heading(rng.float() * tau) * [0.0, 5.0, 19.9, 19.9][rng.below(4)],
    roundness: F64(rng.between(-1, 1)),
    pace: [0.0, 0.1, 0.3, 0.8, golden_angle][rng.below(5)],
    ticks: rng.between(20, [30, 120, 400][rng.below(3)]),
  }
}

fn Finger.place(self, tick: Int) -> Vec {
  turn = heading(F64(tick) * @pace)
  @start + @lean * turn.x + @lean.perpendicular() * (turn.y * @roundness)
}

test "however up to three fingers rest in a still bowl, and however they leave, it costs no move" {
  set_time_limit(240s)
  seed = each(0..120)
  var rng = random.new(seed)
  var attempt = huddle(edit rng)
  (units, moves) = (circles(attempt), attempt.moves())
  var fingers = List<Finger>()
  if rng.chance(0.3) {
    pair = glide_any_two(edit attempt, edit rng, rng.between(1, 44))
    at = attempt.soup.slick.find(pair.low) else panic("it hasn't joined yet")
    fingers.push(Finger(edit rng, attempt.soup.slick.drops[at].body.center))
  }

  for _ in fingers.size..rng.between(1, 3) {
    body = attempt.soup.slick.drops[rng.below(units.size)].body
    fingers.push(Finger(edit rng, body.center + scatter(edit rng, body.reach + 15.0)))
  }

  for pointer, finger in fingers { attempt.dip(pointer, :chopstick, finger.start) }
  for tick in 0..700 {
    for pointer, finger in fingers {
      if tick < finger.ticks { attempt.aim(pointer, finger.place(tick)) }
      if tick != finger.ticks { continue }
      if rng.chance(0.7) { attempt.lift(pointer) } else { attempt.interrupt(pointer) }
    }

    // Choosing another tool does this, and leaves the chopstick in the soup.
    if rng.chance(0.005) { attempt.clear_marks() }
    attempt.tick()
  }

  expect circles(attempt) == units and attempt.moves() == moves and attempt.soup.presses.is_empty()
}
