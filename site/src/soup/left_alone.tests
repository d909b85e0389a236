// What becomes of the garnishes in a bowl that nobody touches.
import math { tau }
import random
import ../physics/garnish { Kind, Piece }
import ../physics/measure { radius_of }
import ../physics/plane { Vec, distance, heading, origin, scatter, vec }
import ../physics/ring { Node }
import ../rules/slick { Oil }
import ./fresh { fresh_bowl }
import ./hand { Tool }
import ./soup { Soup }
import ./trials { amounts, are_rafted, bowl_of, count_strays, drag, run }

const second = 60
const minute = 60 * second

fn float(edit soup: Soup, kind: Kind, places: [Vec]) {
  for at in places { soup.add_piece(Piece { kind, node: Node { at } }) }
}

// Lets time pass, in which no piece may move by more than a quarter of a ring's radius at a tick.
fn drift(edit soup: Soup, ticks: Int) {
  for _ in 0..ticks {
    starts = soup.pieces.map(piece => piece.node.at)
    soup.tick()
    for i, piece in soup.pieces { expect distance(piece.node.at, starts[i]) < 3.0 }
  }
}

// A large raft can lean a piece into a circle's edge, but its middle stays well over the broth.
fn is_clear_of_oil(soup: Soup, piece: Piece) -> Bool {
  soup.slick.drops.all(
    drop => distance(piece.node.at, drop.body.center)
      > radius_of(drop.oil) + piece.kind.radius - 3.0
  )
}

// Every piece drifts to the rim within three minutes, and lies there in the broth for the next.
// The circles are left as they were.
fn expect_gathering(edit soup: Soup) {
  circles = amounts(soup)

  // Pieces that have landed on each other spring apart first.
  run(edit soup, second)
  drift(edit soup, 3 * minute - second)
  for _ in 0..=60 {
    expect count_strays(soup.pieces) == 0
    expect soup.pieces.all(piece => is_clear_of_oil(soup, piece))
    drift(edit soup, second)
  }

  expect amounts(soup) == circles
}

fn figures(soup: Soup) -> (Int, Int, Int) {
  (soup.slick.drops.size, soup.slick.poured, soup.slick.largest())
}

test "every garnish in a fresh bowl reaches the rim" {
  set_time_limit(120s)
  var soup = fresh_bowl(each(0..10))
  soup.nudge()
  expect_gathering(edit soup)
  expect soup.pieces.size == 36 and figures(soup) == (48, 900, 190)
}

test "the same goes for a bowl that starts still" {
  set_time_limit(120s)
  var soup = fresh_bowl(each(0..10))
  expect_gathering(edit soup)
  expect soup.pieces.size == 36 and figures(soup) == (48, 900, 190)
}

test "a raft gets past two small circles that are in its way" {
  set_time_limit(120s)
  var soup = bowl_of([(3, vec(200.0, -18.0)), (3, vec(200.0, 18.0))])
  float(edit soup, :scallion, [vec(150.0, 0.0), vec(129.0, 12.0), vec(129.0, -12.0)])
  expect_gathering(edit soup)
}

test "seeds and then rings that are sprinkled over the middle reach the rim" {
  set_time_limit(120s)
  var soup = fresh_bowl(1)
  soup.nudge()
  drag(edit soup, :sesame, origin, origin, ticks: second)
  drag(edit soup, :scallion, origin, origin, ticks: second)
  expect_gathering(edit soup)
  expect figures(soup) == (48, 900, 190)
}

test "a ring that lands on a great lens slides off, and reaches the rim" {
  set_time_limit(120s)
  var soup = bowl_of([(900, origin)])
  float(edit soup, :scallion, [vec(20.0, 0.0)])
  expect_gathering(edit soup)
}

test "two of a kind have time to raft in open broth" {
  var soup = bowl_of([])
  float(edit soup, each(Kind.all), [vec(-28.0, 0.0), vec(28.0, 0.0)])
  run(edit soup, 7 * second)
  expect are_rafted(soup.pieces[0], soup.pieces[1])
  expect soup.pieces.all(piece => piece.node.at.length() < 200.0)
}

test "a few more pinches reach the rim, wherever they're sprinkled" {
  set_time_limit(120s)
  seed = each(10..16)
  var soup = fresh_bowl(seed), rng = random.new(seed)
  if rng.chance(0.5) { soup.nudge() }
  for _ in 0..5 {
    at = scatter(edit rng, 420.0)
    drag(
      edit soup,
      if rng.chance(0.5) { Tool.sesame } else { Tool.scallion },
      at,
      at,
      ticks: second,
    )
  }

  expect_gathering(edit soup)
}

test "no fence of circles holds garnishes back, even one with no gap wide enough for a seed" {
  set_time_limit(120s)
  var rng = random.new(each(0..6))
  oil = Oil(rng.between(1, 40))
  posts = rng.between(12, 24)
  fence_radius = F64(posts) * (2.0 * radius_of(oil) + 6.0) / tau
  var soup =
    bowl_of(List.filled_by(posts, i => (oil, heading(tau * F64(i) / F64(posts)) * fence_radius)))
  for kind in Kind.all {
    float(
      edit soup,
      kind,
      List.filled_by(rng.between(1, 6), _ => scatter(edit rng, fence_radius / 2.0)),
    )
  }

  expect_gathering(edit soup)
}

test "garnishes that are exactly balanced in the middle still find the rim" {
  set_time_limit(120s)
  var soup = bowl_of([])
  float(edit soup, :sesame, [origin])

  // The seed is alone, or else shut in by rings.
  float(edit soup, :scallion, List.filled_by(each(0, 5), i => heading(tau * F64(i) / 5.0) * 20.5))
  expect_gathering(edit soup)
}
