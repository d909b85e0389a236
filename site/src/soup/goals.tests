import random
import ../physics/plane { heading, origin, vec }
import ../physics/ring { Node }
import ./fresh { fresh_bowl }
import ./trials { bowl_of, count_strays, drag, run }

fn figures(soup: Soup) -> List<(Int, Int)> {
  Goal.all.map(goal => (goal.progress(soup).done, goal.progress(soup).needed))
}

test "each goal counts its own thing" {
  var soup = bowl_of([(5, vec(0.0, 100.0)), (30, vec(0.0, 200.0))])

  // Three seeds in a chain, a pair that only a ring links to them, and one at the wall.
  for x in [0.0, 22.0, 11.0, 57.0, 68.0, -394.0] {
    soup.add_piece(Piece { kind: :sesame, node: Node { at: vec(x, 0.0) } })
  }

  for x in [39.5, 363.0, 387.0] {
    soup.add_piece(Piece { kind: :scallion, node: Node { at: vec(x, 0.0) } })
  }

  expect figures(soup) == [(30, 35), (2, 100), (2, 300), (3, 50), (2, 30)]
}

test "no goal is met by an empty bowl or a fresh one" {
  soup = each(bowl_of([]), fresh_bowl(1))
  expect not Goal.all.any(goal => goal.progress(soup).is_complete())
}

test "a chopstick alone can herd a fresh bowl into one lens within two minutes" {
  var soup = fresh_bowl(4), tip = soup.slick.drops[0].body.center
  soup.dip(0, :chopstick, tip)
  for _ in 0..7200 {
    held = soup.hands.get(0)?.hold?.drop
    strays = soup.slick.drops.filter(drop => drop.id != held).map(drop => drop.body.center)
    target = strays.min_by(at => plane.distance(at, tip).to_int_clamped()) else break
    tip += plane.limited(target - tip, 2.0)
    soup.aim(0, tip)
    soup.tick()
  }

  expect Goal.lens.progress(soup).is_complete()
}

test "sprinkling and waiting make the island and the wreath" {
  var soup = fresh_bowl(5)
  drag(edit soup, :sesame, vec(360.0, 0.0), vec(360.0, 0.0), ticks: 240)
  for step in 1..6 {
    drag(
      edit soup,
      :scallion,
      heading(F64(step)) * 390.0,
      heading(F64(step) + 0.8) * 390.0,
      ticks: 80,
    )
  }

  run(edit soup, 600)
  expect Goal.raft.progress(soup).is_complete()
  expect Goal.wreath.progress(soup).is_complete()
}

test "the wreath counts the rings in a raft at the wall, but none that only a seed links to it" {
  var soup = bowl_of([])
  at_rim = [vec(387.0, 0.0), vec(363.0, 0.0), vec(339.0, 0.0), vec(0.0, 388.0)]
  for at in at_rim[..] + [vec(0.0, 353.0), origin, vec(24.0, 0.0)] {
    soup.add_piece(Piece { kind: :scallion, node: Node { at } })
  }

  soup.add_piece(Piece { kind: :sesame, node: Node { at: vec(0.0, 370.5) } })
  expect Goal.wreath.progress(soup) == Progress { done: 4, needed: 30 }
}

test "rings that are sprinkled in the middle and left alone make the wreath within three minutes" {
  set_time_limit(120s)
  (ticks, rings) = each((150, 31), (600, 80))
  var soup = fresh_bowl(each(0..4))
  soup.nudge()
  drag(edit soup, :scallion, origin, origin, ticks: ticks)
  expect soup.pieces.count(piece => piece.kind == :scallion) == rings
  for _ in 0..180 {
    if Goal.wreath.progress(soup).is_complete() { break }
    run(edit soup, 60)
  }

  expect Goal.wreath.progress(soup).is_complete()
}

test "wherever the pieces lie, the wreath counts each ring that isn't a stray" (seed: Int) {
  var rng = random.new(seed), soup = bowl_of([])

  // They're strewn thickly near one stretch of the wall, so that some rafts reach it and some
  // don't.
  for _ in 0..rng.between(0, 80) {
    kind = if rng.chance(0.7) { Kind.scallion } else { Kind.sesame }
    at = heading(rng.float()) * (400.0 - kind.radius - 150.0 * rng.float().powi(2))
    soup.add_piece(Piece { kind, node: Node { at } })
  }

  rings = soup.pieces.filter(piece => piece.kind == :scallion)
  expect Goal.wreath.progress(soup).done == rings.size - count_strays(rings)
}
