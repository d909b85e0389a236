type Small = Int where 0 <= it <= 3

// On a grid this small, edges that meet do so at a fraction whose denominator is 18 at most.
fn meet_by_search(a: Corner, b: Corner, c: Corner, d: Corner) -> Bool {
  for whole in 1..=18 {
    first = List.filled_by(whole + 1, s => scaled_point(a, b, s, whole))
    for t in 0..=whole {
      if first.has(scaled_point(c, d, t, whole)) { return true }
    }
  }

  false
}

fn scaled_point(from: Corner, to: Corner, part: Int, whole: Int) -> (Int, Int) {
  (from.x * whole + (to.x - from.x) * part, from.y * whole + (to.y - from.y) * part)
}

test "edges are apart just when a search finds no point on both" (
  a: (Small, Small),
  b: (Small, Small),
  c: (Small, Small),
  d: (Small, Small),
) {
  ends = [a, b, c, d].map(((x, y)) => Corner { x, y })
  expect are_apart(ends[0], ends[1], ends[2], ends[3])
    != meet_by_search(ends[0], ends[1], ends[2], ends[3])
}
