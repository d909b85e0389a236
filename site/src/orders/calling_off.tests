// Take back, while a pair is gliding or a cut is being made.
import ./attempt { Attempt }
import ./order { Dish }
import ./playing { aim_for, circles, cut, marked, pass, tap }

// Three friends, after the good move of joining the 10 and the 40.
fn one_move_in() -> Attempt {
  var attempt = Attempt(Dish.three_friends.order())
  tap(edit attempt, 10)
  tap(edit attempt, 40)
  pass(edit attempt, 300)
  expect circles(attempt) == [20, 30, 50, 50] and attempt.moves() == 1
  attempt
}

test "Take back calls off a wrong pair and keeps the good join, which a second one undoes" {
  var attempt = one_move_in()
  tap(edit attempt, 20)
  tap(edit attempt, 50)
  pass(edit attempt, 12)
  attempt.take_back()
  expect marked(attempt).is_empty()
  pass(edit attempt, 600)
  expect circles(attempt) == [20, 30, 50, 50] and attempt.moves() == 1
  attempt.take_back()
  expect circles(attempt) == [10, 20, 30, 40, 50] and attempt.moves() == 0
}

test "in Halves, it calls off the very first cut" {
  var attempt = Attempt(Dish.halves.order())
  aim_for(edit attempt, 60, 20)
  expect not attempt.can_take_back()
  attempt.lift(0)
  pass(edit attempt, 6)
  expect attempt.can_take_back()
  attempt.take_back()
  pass(edit attempt, 600)
  expect circles(attempt) == [60] and attempt.moves() == 0 and not attempt.can_take_back()
  cut(edit attempt, 60, 30)
  expect attempt.served_in == 1
}

test "it calls off a cut and keeps the good join, but one halo isn't a move under way" {
  var attempt = one_move_in()
  aim_for(edit attempt, 30, 15)
  attempt.lift(0)
  pass(edit attempt, 6)
  attempt.take_back()
  pass(edit attempt, 600)
  expect circles(attempt) == [20, 30, 50, 50] and attempt.moves() == 1
  tap(edit attempt, 20)
  attempt.take_back()
  expect marked(attempt).is_empty() and attempt.moves() == 0
}
