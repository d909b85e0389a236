import random
import ../physics/measure { radius_of }
import ../physics/plane { origin, scatter, vec }
import ../soup/trials { bowl_of }
import ./attempt { Attempt }
import ./order { Dish, chefs_choice }
import ./playing {
  aim_for, circle_of, circles, drag_and_hold, drag_through, join, marked, pass, tap, tap_at,
  tap_both,
}

// Company, with both of its circles just tapped.
fn gliding_company() -> Attempt {
  var attempt = Attempt(Dish.company.order())
  tap_both(edit attempt, 20, 30)
  attempt
}

test "in Company, two taps serve it in one move" {
  var attempt = Attempt(Dish.company.order())
  tap_at(edit attempt, vec(-210.0, 0.0))
  pass(edit attempt, 600)
  expect marked(attempt) == [20] and attempt.moves() == 0
  tap_at(edit attempt, vec(210.0, 0.0))
  for _ in 0..180 {
    expect marked(attempt) == if attempt.moves() == 0 { [20, 30].list() } else { [] }
    attempt.tick()
  }

  expect circles(attempt) == [50] and attempt.served_in == 1
}

test "in Banquet, a tap reaches 30 past the 9's edge, and the broth or a second tap clears it" {
  var attempt = Attempt(Dish.banquet.order())
  for (x, count) in [
    (-270.0, 0), (-250.0, 1), (0.0, 0), (-210.0, 1), (-210.0, 0), (-258.0, 0), (-256.0, 1),
  ] {
    tap_at(edit attempt, vec(x, 0.0))
    expect marked(attempt) == List.filled(count, 9)
  }

  expect circles(attempt).size == 6 and attempt.moves() == 0
}

test "a tap picks the circle under it, or else the nearest edge, and the smaller in a tie" {
  drops = [(Oil(120), vec(-10.0 - radius_of(120), 0.0)), (Oil(5), vec(10.0 + radius_of(5), 0.0))]
  soup = bowl_of(if each(true, false) { drops.list() } else { drops.reversed() })
  picks = [-12.0, -2.0, 0.0, 2.0].map(x => circle_near(vec(x, 0.0), soup.slick.drops)?.oil else 0)
  expect picks == [120, 120, 5, 5]
  expect circle_near(origin, []) is none
}

test "a press is a tap only under a third of a second, and if it never strays by 20" {
  (ticks, stray, is_tap) =
    each((0, 0.0, true), (19, 19.9, true), (20, 0.0, false), (2, 20.0, false))
  var attempt = Attempt(Dish.banquet.order())
  tap(edit attempt, 46)
  attempt.dip(0, :chopstick, vec(-210.0, 0.0))
  attempt.aim(0, vec(-210.0, stray))
  attempt.aim(0, vec(-210.0, 0.0))
  pass(edit attempt, ticks)
  expect marked(attempt) == if is_tap { [46].list() } else { [] }
  attempt.lift(0)
  expect marked(attempt) == if is_tap { [46, 9].list() } else { [] }
}

test "Three friends is served by four taps" {
  var attempt = Attempt(Dish.three_friends.order())
  for (one, other) in [(10, 40), (20, 30)] {
    tap_both(edit attempt, one, other)
    while not marked(attempt).is_empty() { attempt.tick() }
  }

  expect circles(attempt) == [50, 50, 50] and attempt.served_in == 2
}

test "in Banquet, the 9 and the 31 get round the 46, and Take back undoes that" {
  var attempt = Attempt(Dish.banquet.order())
  drag_and_hold(edit attempt, circle_of(attempt, 46).body.center, origin, 60)
  attempt.lift(0)
  pass(edit attempt, 600)
  expect circle_of(attempt, 46).body.contains(origin)
  tap_both(edit attempt, 9, 31)
  pass(edit attempt, 300)
  expect circles(attempt) == [14, 22, 38, 40, 46] and attempt.moves() == 1
  attempt.take_back()
  for ticks in [0, 600] {
    pass(edit attempt, ticks)
    expect circles(attempt) == [9, 14, 22, 31, 38, 46] and attempt.moves() == 0
    expect marked(attempt).is_empty()
  }
}

test "tapping either of a pair calls it off, even as they're pressed together" {
  set_time_limit(120s)
  var attempt = gliding_company()
  loss = each(0, 10, 44)
  pass(edit attempt, 10)
  while attempt.soup.slick.films.loss(Pair(0, 1)) < loss { attempt.tick() }
  attempt.dip(0, :chopstick, circle_of(attempt, each(20, 30)).body.center)
  pass(edit attempt, each(1, 19))
  attempt.lift(0)
  pass(edit attempt, 300)
  expect marked(attempt).is_empty() and attempt.moves() == 0
}

test "other taps pick nothing while a pair glides, even one that's let go after the join" {
  var attempt = Attempt(Dish.banquet.order())
  tap_both(edit attempt, 9, 31)
  tap(edit attempt, 14)
  tap_at(edit attempt, vec(0.0, 350.0))
  while attempt.soup.slick.films.loss(Pair(0, 3)) < 40 {
    expect marked(attempt) == [9, 31]
    attempt.tick()
  }

  tap(edit attempt, 22)
  expect marked(attempt).is_empty() and circles(attempt) == [14, 22, 38, 40, 46]
}

test "a pair is let go on anything that isn't a tap" {
  set_time_limit(120s)
  var attempt = gliding_company()
  pass(edit attempt, each(6, 70))
  away = vec(0.0, 300.0)
  match each(0..7) {
    0 => attempt.clear_marks()
    1 => attempt.take_back()
    2 => attempt.start_again()
    3 => attempt.dip(0, :knife, away)
    ending => {
      attempt.dip(0, :chopstick, away)
      if ending == 4 { pass(edit attempt, 20) }
      if ending == 5 { attempt.aim(0, away + vec(20.0, 0.0)) }
      if ending == 6 { attempt.interrupt(0) }
    }
  }

  expect marked(attempt).is_empty()
  attempt.lift(0)
  pass(edit attempt, 600)
  expect circles(attempt) == [20, 30] and attempt.moves() == 0
}

test "a swirl clears the marks, and a press that was down then marks nothing" {
  var attempt = Attempt(Dish.company.order())
  tap(edit attempt, 20)
  attempt.dip(0, :chopstick, vec(210.0, 0.0))
  attempt.swirl()
  attempt.lift(0)
  expect marked(attempt).is_empty()
}

test "a mark clears when its circle parts" {
  var attempt = Attempt(Dish.fair_shares.order())
  aim_for(edit attempt, 70, 25)
  attempt.lift(0)
  tap(edit attempt, 70)
  if each(true, false) { tap(edit attempt, 20) }
  expect marked(attempt).has(70)
  pass(edit attempt, 300)
  expect marked(attempt).is_empty() and circles(attempt) == [20, 25, 45]
}

test "or when another finger joins it to a third, whichever is the larger" {
  var attempt = Attempt(Dish.banquet.order())
  (held, other) = each((9, 14), (14, 9))
  attempt.dip(1, :chopstick, circle_of(attempt, held).body.center)
  pass(edit attempt, 20)
  tap(edit attempt, other)
  (from, to) = (circle_of(attempt, held).body.center, circle_of(attempt, other).body.center)
  for tick in 1..=180 {
    expect marked(attempt) == if attempt.moves() == 0 { [other].list() } else { [] }
    attempt.aim(1, from.mix(to, min(F64(tick) / 60.0, 1.3)))
    attempt.tick()
  }

  expect circles(attempt) == [22, 23, 31, 38, 46]
}

test "a pair that can't join is let go after eight seconds" {
  var attempt = Attempt(Dish.company.order())
  attempt.dip(1, :spoon, vec(0.0, 300.0))
  tap_both(edit attempt, 20, 30)
  pass(edit attempt, 479)
  expect marked(attempt) == [20, 30]
  attempt.tick()
  expect marked(attempt).is_empty() and attempt.moves() == 0
}

test "taps on one circle don't join it to a neighbor that Take back has left close by" {
  var attempt = Attempt(Dish.banquet.order())
  join(edit attempt, 38, 46)
  attempt.take_back()
  for _ in 0..6 {
    attempt.dip(0, :chopstick, circle_of(attempt, 46).body.center)
    pass(edit attempt, 19)
    attempt.lift(0)
    attempt.tick()
  }

  pass(edit attempt, 180)
  expect attempt.moves() == 0
}

test "a drag straight after a tapped join tows and joins as ever" {
  var attempt = Attempt(Dish.three_friends.order())
  tap_both(edit attempt, 10, 50)
  while attempt.moves() == 0 { attempt.tick() }
  drag_through(edit attempt, circle_of(attempt, 30), circle_of(attempt, 20))
  expect circles(attempt) == [40, 50, 60] and attempt.moves() == 2
}

test "two fingers can tap their circles at once" {
  var attempt = Attempt(Dish.company.order())
  attempt.dip(1, :chopstick, vec(-210.0, 0.0))
  attempt.dip(2, :chopstick, vec(210.0, 0.0))
  pass(edit attempt, 6)
  for finger in [2, 1] { attempt.lift(finger) }
  pass(edit attempt, 180)
  expect attempt.served_in == 1
}

test "when three shaky fingers tap at random, nothing parts, and only the marked two ever join" {
  set_time_limit(240s)
  seed = each(0..12)
  var attempt = Attempt(chefs_choice(seed)), rng = random.new(seed)
  var presses = Map<Int, (Vec, Int)>()
  while attempt.moves() < 2 and attempt.served_in is none {
    drops = copy attempt.soup.slick.drops
    finger = rng.below(3)
    if not presses.has(finger) and rng.chance(0.04) {
      at = drops[rng.below(drops.size)].body.center + scatter(edit rng, 90.0)
      attempt.dip(finger, :chopstick, at)
      presses[finger] = (at, rng.between(0, 19))
    }

    for pointer, (at, ticks_left) in copy presses {
      attempt.aim(pointer, at + scatter(edit rng, 6.0))
      presses[pointer] = (at, ticks_left - 1)
      if ticks_left > 0 { continue }
      attempt.lift(pointer)
      _ = presses.swap_remove(pointer)
    }

    (marks, moves) = (copy attempt.tapping.marks, attempt.moves())
    attempt.tick()
    if attempt.moves() == moves { continue }
    others = drops.filter(drop => not marks.any(mark => mark.id == drop.id))
    expect marks.size == 2 and attempt.moves() == moves + 1
    expect circles(attempt)
      == (others.map(drop => Int(drop.oil)) + [marks[0].oil + marks[1].oil]).sorted()
  }
}
