import random
import ../physics/plane { distance, scatter, vec }

fn expect_no_move(places: [Place]) {
  var soup = still_bowl(places)
  for _ in 0..120 {
    soup.tick()
    expect soup.presses.is_empty() and soup.slick.moves == 0
  }
}

test "circles that already have room stay where they are" {
  places = in_a_ring([9, 14, 22, 31, 38, 46])
  expect spread_out(places) == places
}

test "a bead that's wedged between a lens and the wall comes free nearby" {
  wedged = [Place { oil: 479, at: vec(280.0, 0.0) }, Place { oil: 1, at: vec(396.0, 0.0) }].list()
  for i, place in spread_out(wedged) { expect distance(place.at, wedged[i].at) < 60.0 }
  expect_no_move(spread_out(wedged))
}

test "a heap of any circles is spread until none touches, even 480 in one spot or one row" {
  set_time_limit(240s)
  var rng = random.new(1)
  (count, oil) = each((480, 1), (60, 8), (4, 120))
  (middle, width, height) =
    each((0.0, 0.0, 0.0), (400.0, 0.0, 0.0), (0.0, 1.0, 0.0), (300.0, 0.3, 0.3))
  heap = List.filled_by(count, _ => Place {
    oil: Oil(oil),
    at: vec(middle, 0.0) + scatter(edit rng, 400.0) * vec(width, height),
  })

  expect_no_move(spread_out(heap))
}
