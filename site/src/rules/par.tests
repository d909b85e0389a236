import random { Rng }

expect fewest_moves([7, 11, 13, 17, 19, 23], [30, 30, 30]) == 3
expect fewest_moves([10, 20, 30, 40], [45, 55]) == 4
expect fewest_moves([10, 20, 30, 40], [50, 50]) == 2
expect fewest_moves([30, 20], [20, 30]) == 0

// Taking the first group that turns up, 5 + 6 + 9 = 20, would leave no others.
expect fewest_moves([5, 6, 9, 15, 25, 40], [20, 31, 49]) == 3

// Every bowl that's one join or one parting away.
fn one_move_on(circles: [Int]) -> List<List<Int>> {
  var bowls = List<List<Int>>()
  for i, oil in circles {
    others = circles[..i] + circles[i + 1..]
    for share in 1..=oil / 2 { bowls.push((others + [share, oil - share]).sorted()) }
    for j, other in others {
      bowls.push((others[..j] + others[j + 1..] + [oil + other]).sorted())
    }
  }

  bowls
}

// A slow model, which tries every move there is and knows nothing of groups.
fn moves_by_trial(starts: [Int], wants: [Int]) -> Int {
  var seen = Set.of([starts.sorted()]), newest = [starts.sorted()].list(), moves = 0
  while not seen.has(wants.sorted()) {
    newest = Set.of(newest.flat_map(one_move_on).filter(bowl => not seen.has(bowl))).keys()
    for bowl in newest { seen.add(bowl) }
    moves += 1
  }

  moves
}

fn shared_out(edit rng: Rng, total: Int, circles: Int) -> List<Int> {
  marks = [0] + rng.sample(List.filled_by(total - 1, i => i + 1), circles - 1).sorted() + [total]
  List.filled_by(circles, i => marks[i + 1] - marks[i])
}

test "par is exactly the fewest moves that trying them all can find" {
  set_time_limit(120s)
  var rng = random.new(each(0..300))
  total = rng.between(7, 22)
  starts = shared_out(edit rng, total, rng.between(1, 7))
  wants = shared_out(edit rng, total, rng.between(1, 4))
  expect fewest_moves(starts, wants) == moves_by_trial(starts, wants)
}
