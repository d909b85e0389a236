const pair = Pair(1, 2)

fn pressing(ticks: Int) -> List<List<Pair>> { List.filled(ticks, [pair]) }
fn resting(ticks: Int) -> List<List<Pair>> { List.filled(ticks, []) }

fn films_after(history: [List<Pair>]) -> Films {
  var films = Films()
  for pressed in history { films = films.after_tick(pressed) }
  films
}

expect Pair(2, 1) == pair

test "a film drains on the 45th tick, and other films don't" {
  expect not films_after(pressing(44)).is_drained(pair)
  expect films_after(pressing(45)).is_drained(pair)
  expect films_after(pressing(45)).loss(Pair(1, 3)) == 0
}

test "a film refills while its drops are left alone" {
  expect films_after(pressing(20) + resting(5)).loss(pair) == 15
  expect not films_after(pressing(44) + resting(44) + pressing(44)).is_drained(pair)
}

test "a pair that's named twice in a tick drains no faster" {
  expect Films().after_tick([pair, pair]).loss(pair) == 1
}
