test "a stamp keeps the fewest moves" {
  var stamps = Stamps {}
  for (moves, fewest) in [(7, 7), (5, 5), (7, 5)] {
    stamps.record(Serving { dish: :banquet, moves, is_repeat: moves == 5 })
    expect stamps.fewest_moves.get(:banquet) == fewest and stamps.fewest_moves.size == 1
  }
}
