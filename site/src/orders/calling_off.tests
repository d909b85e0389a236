// Take back, while a pair is gliding or a cut is being made.
import math { tau }
import random { Rng }
import ../physics/measure { radius_of }
import ../physics/plane { distance, heading, origin }
import ./attempt { Attempt }
import ./order { Dish, chefs_choice }
import ./playing { aim_for, circles, cut, lay_line, marked, pass, tap, tap_at, tap_both }

// Three friends, after the good move of joining the 10 and the 40.
fn one_move_in() -> Attempt {
  var attempt = Attempt(Dish.three_friends.order())
  tap_both(edit attempt, 10, 40)
  pass(edit attempt, 300)
  expect circles(attempt) == [20, 30, 50, 50] and attempt.moves() == 1
  attempt
}

test "Take back calls off a wrong pair and keeps the good join, which a second one undoes" {
  var attempt = one_move_in()
  tap_both(edit attempt, 20, 50)
  pass(edit attempt, 12)
  attempt.take_back()
  expect marked(attempt).is_empty()
  pass(edit attempt, 600)
  expect circles(attempt) == [20, 30, 50, 50] and attempt.moves() == 1
  attempt.take_back()
  expect circles(attempt) == [10, 20, 30, 40, 50] and attempt.moves() == 0
}

test "in Halves, it calls off the very first cut" {
  var attempt = Attempt(Dish.halves.order())
  aim_for(edit attempt, 60, 20)
  expect not attempt.can_take_back()
  attempt.lift(0)
  pass(edit attempt, 6)
  expect attempt.can_take_back()
  attempt.take_back()
  pass(edit attempt, 600)
  expect circles(attempt) == [60] and attempt.moves() == 0 and not attempt.can_take_back()
  cut(edit attempt, 60, 30)
  expect attempt.served_in == 1
}

test "it calls off a cut and keeps the good join, but one halo isn't a move under way" {
  var attempt = one_move_in()
  aim_for(edit attempt, 30, 15)
  attempt.lift(0)
  pass(edit attempt, 6)
  attempt.take_back()
  pass(edit attempt, 600)
  expect circles(attempt) == [20, 30, 50, 50] and attempt.moves() == 1
  tap(edit attempt, 20)
  attempt.take_back()
  expect marked(attempt).is_empty() and attempt.moves() == 0
}

test "once the order is served, it's off, and only clears the marks" {
  var attempt = Attempt(Dish.halves.order())
  cut(edit attempt, 60, 30)
  for drop in copy attempt.soup.slick.drops { tap_at(edit attempt, drop.body.center) }
  aim_for(edit attempt, 30, 10)
  attempt.lift(0)
  expect not attempt.can_take_back()
  attempt.take_back()
  pass(edit attempt, 120)
  expect circles(attempt) == [10, 20, 30] and attempt.served_in == 1
}

// Cuts along a line through one circle and any that it meets, or taps two, or both.
fn start_any_move(edit attempt: Attempt, edit rng: Rng) {
  var drops = copy attempt.soup.slick.drops
  rng.shuffle(edit drops)
  kind = rng.below(3)
  if kind != 0 {
    way = heading(rng.float() * tau) * 500.0
    lay_line(edit attempt, drops[0].body.center - way, drops[0].body.center + way)
    attempt.lift(0)
  }

  if kind == 1 { return }
  for drop in drops[1..3] {
    attempt.dip(0, :chopstick, drop.body.center)
    attempt.lift(0)
  }
}

fn is_busy(attempt: Attempt) -> Bool { marked(attempt).size == 2 or attempt.soup.cuts.size > 0 }

fn expect_called_off(before: Attempt) {
  var attempt = copy before
  expect attempt.can_take_back()
  attempt.take_back()
  expect marked(attempt).is_empty()
  pass(edit attempt, 60)
  expect circles(attempt) == circles(before) and attempt.moves() == before.moves()
  expect attempt.soup.presses.is_empty() and attempt.soup.hands.size == 0
  for i, drop in attempt.soup.slick.drops {
    expect drop.body.reach < 1.085 * radius_of(drop.oil) and drop.body.velocity.length() < 0.1
    expect distance(drop.body.center, before.soup.slick.drops[i].body.center) < 60.0
  }

  // The moves that were kept can still be taken back, each in its turn.
  while attempt.can_take_back() {
    moves = attempt.moves()
    attempt.take_back()
    expect attempt.moves() < moves
  }

  expect circles(attempt) == attempt.order.starts and attempt.moves() == 0
}

test "at any moment of any move, calling it off leaves the units and the count as they were" {
  set_time_limit(240s)
  seed = each(0..24)
  var attempt = Attempt(chefs_choice(seed)), rng = random.new(seed)
  for _ in 0..2 {
    if rng.chance(0.2) { attempt.swirl() }
    if rng.chance(0.3) { attempt.dip(1, :chopstick, origin) }
    start_any_move(edit attempt, edit rng)
    while is_busy(attempt) and attempt.served_in is none {
      before = copy attempt
      attempt.tick()

      // The last moment before a move is always tried.
      if attempt.moves() > before.moves() or rng.chance(0.05) { expect_called_off(before) }
    }
  }
}
