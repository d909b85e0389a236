// Several hands play an order at random at once, and then take it all back.
import random { Rng }
import ../physics/plane { distance, scatter }
import ../soup/hand { Tool }
import ../soup/trials { oil_in_view }
import ./attempt { Attempt }
import ./order { Dish, chefs_choice }
import ./placing { Place, places_in }
import ./playing { circles, pass }

fn fidget(edit attempt: Attempt, edit rng: Rng) {
  pointer = rng.below(4)
  at = scatter(edit rng, 480.0)
  tools = [Tool.knife, :knife, :spoon] + Tool.all[..]
  match rng.below(20) {
    0 | 1 => attempt.dip(pointer, tools[rng.below(tools.size)], at)
    2..=7 => attempt.aim(pointer, at)
    8 | 9 => attempt.lift(pointer)
    10 if rng.chance(0.2) => attempt.interrupt(pointer)
    11 if rng.chance(0.1) => attempt.swirl()
    else => {}
  }
}

// Each join and each parting makes one splash, so these count moves without asking the slick.
fn count_new_splashes(attempt: Attempt, of_joins: Bool) -> Int {
  attempt.soup.splashes.count(
    splash => splash.age == 0
      and if of_joins { splash.cause is :joined(_, _) } else { splash.cause is :parted(_, _) }
  )
}

test "every move is counted and can be taken back, and the bowl then makes none by itself" {
  set_time_limit(240s)
  seed = each(0..16)
  order = if seed < 4 { Dish.all[seed + 2].order() } else { chefs_choice(seed) }
  var attempt = Attempt(order), rng = random.new(seed)
  var positions = List<(List<Place>, Int)>(), moves = 0
  while moves < 12 {
    fidget(edit attempt, edit rng)
    (places, seen) = (places_in(attempt.soup.slick), oil_in_view(attempt.soup))
    attempt.tick()
    joins = count_new_splashes(attempt, true)
    made = joins + count_new_splashes(attempt, false)
    if made > 0 { positions.push((places, moves)) }
    moves += made
    expect attempt.moves() == moves and circles(attempt).sum() == order.starts.sum()
    expect joins > 0 or (oil_in_view(attempt.soup) - seen).abs() <= F64(order.starts.sum()) / 20.0
  }

  expect attempt.soup.pieces.is_empty()
  for (places, moves_then) in reverse positions {
    attempt.take_back()
    pass(edit attempt, 90)
    expect attempt.moves() == moves_then and attempt.soup.presses.is_empty()
    for i, place in places_in(attempt.soup.slick) {
      expect place.oil == places[i].oil and distance(place.at, places[i].at) < 60.0
    }
  }

  expect circles(attempt) == order.starts and not attempt.can_take_back()
}
