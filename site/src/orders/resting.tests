// A chopstick that rests in an order's bowl, and never moves 20 from where it came down.
import ../physics/plane { Vec, heading }
import ../rules/films { Pair }
import ./attempt { Attempt }
import ./order { Dish }
import ./playing { circle_of, circles, drag_and_hold, marked, pass, tap }

// Three friends, with the 10 and the 20 as close as Take back leaves them.
fn close_friends() -> Attempt {
  var attempt = Attempt(Dish.three_friends.order())
  tap(edit attempt, 10)
  tap(edit attempt, 20)
  while attempt.moves() == 0 { attempt.tick() }
  attempt.take_back()
  attempt
}

fn tremble(edit attempt: Attempt, at: Vec, size: F64, ticks: Int) {
  for tick in 0..ticks {
    attempt.aim(0, at + heading(F64(tick) * 2.4) * size)
    attempt.tick()
  }
}

test "in Three friends, resting on the 20 doesn't join it to the 10, but a drag of 60 does" {
  var attempt = close_friends()
  at = circle_of(attempt, 20).body.center
  attempt.dip(0, :chopstick, at)
  tremble(edit attempt, at, each(0.0, 5.0), 300)
  attempt.lift(0)
  pass(edit attempt, 600)
  expect circles(attempt) == [10, 20, 30, 40, 50] and attempt.moves() == 0
  from = circle_of(attempt, 20).body.center
  way = (circle_of(attempt, 10).body.center - from).normalize_or_zero()
  drag_and_hold(edit attempt, from, from + way * 60.0, 60)
  expect circles(attempt) == [30, 30, 40, 50] and attempt.moves() == 1
}

test "in Company, a long press calls off a pair that has met, and two more taps serve it" {
  var attempt = Attempt(Dish.company.order())
  tap(edit attempt, 20)
  tap(edit attempt, 30)
  while attempt.soup.slick.films.loss(Pair(0, 1)) == 0 { attempt.tick() }
  pass(edit attempt, 12)
  attempt.dip(0, :chopstick, circle_of(attempt, 30).body.center)
  expect marked(attempt).is_empty()
  pass(edit attempt, 180)
  attempt.lift(0)
  pass(edit attempt, 600)
  expect circles(attempt) == [20, 30] and attempt.moves() == 0
  tap(edit attempt, 20)
  tap(edit attempt, 30)
  pass(edit attempt, 180)
  expect attempt.served_in == 1
}
