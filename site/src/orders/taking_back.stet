// Take back, in an order.
part of attempt

fn Attempt.is_making_move(self) -> Bool { @tapping.is_gliding() or not @soup.cuts.is_empty() }

pub fn Attempt.can_take_back(self) -> Bool {
  claim result
    == (@served_in is none
      and (@history.size > 0 or @tapping.marks.size == 2 or @soup.cuts.size > 0))

  @served_in is none and (@is_making_move() or not @history.is_empty())
}

// Calls off the moves that are under way, or else undoes the last.
pub fn Attempt.take_back(edit self) {
  spec is_under_way = old @tapping.marks.size == 2 or not old @soup.cuts.is_empty()

  // Calling off a pair or a cut costs no move that has been made.
  claim if is_under_way {
    oil_in(@soup.slick.drops) == oil_in(old @soup.slick.drops)
      and @moves() == old @moves()
      and identical(@history, old @history)
  }

  claim if old @can_take_back() and not is_under_way {
    last = old (@history[@history.size - 1])
    oil_in(@soup.slick.drops) == oil_at(last.places)
      and @moves() == last.moves
      and @history.size == old @history.size - 1
  }

  claim old @can_take_back() or identical(self, Attempt { ..old self, tapping: @tapping })
  claim @tapping.marks.is_empty()

  claim if old @can_take_back() {
    @soup.hands.size == 0
      and @strokes.size == 0
      and @soup.cuts.is_empty()
      and every pair: Pair { @soup.slick.films.loss(pair) == 0 }
  }

  if not @can_take_back() {
    @clear_marks()
  } else if @is_making_move() {
    @set_out(@position())
  } else {
    @set_out(@history.pop() else panic("there's a move to undo"))
  }
}

// The circles were being pressed or pinched, and would only make the same move again. So they're
// set out afresh, round and apart, in a bowl that has no tools, cuts or currents.
fn Attempt.set_out(edit self, position: Position) {
  proved require position.follows_from(@order.starts)

  @clear_marks()
  var soup = still_bowl(spread_out(position.places))
  soup.specks = @soup.specks
  @soup = soup
  @strokes = Map()
  @earlier_moves = position.moves
}
