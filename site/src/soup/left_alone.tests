// What becomes of the garnishes in a bowl that nobody touches.
import ../physics/garnish { Kind, Piece, gap }
import ../physics/plane { Vec, origin, vec }
import ../physics/ring { Node }
import ./serving { serve }
import ./soup { Soup }
import ./trials { amounts, bowl_of, drag, run }

const second = 60
const minute = 60 * second

fn float(edit soup: Soup, kind: Kind, places: [Vec]) {
  for at in places { soup.pieces.push(Piece { kind, node: Node { at } }) }
}

// The pieces that neither touch the wall nor are in a raft that does. This finds rafts in its own
// plain way, so that it doesn't share a mistake with the soup.
fn count_strays(pieces: [Piece]) -> Int {
  var reached = pieces.filter(piece => piece.gap_to_wall() < 3.0)
  var strays = pieces.filter(piece => not (piece.gap_to_wall() < 3.0))
  while reached.pop() is some(anchor) {
    reached.append(strays.filter(piece => are_rafted(piece, anchor)))
    strays.retain(piece => not are_rafted(piece, anchor))
  }

  strays.size
}

fn are_rafted(one: Piece, other: Piece) -> Bool { one.kind == other.kind and gap(one, other) < 3.0 }

// Every piece is at the rim after three minutes and through the next, and the circles are as they
// were.
fn expect_gathering(edit soup: Soup) {
  circles = amounts(soup)
  run(edit soup, 3 * minute)
  for _ in 0..=60 {
    expect count_strays(soup.pieces) == 0
    run(edit soup, second)
  }

  expect amounts(soup) == circles
}

fn figures(soup: Soup) -> (Int, Int, Int) {
  (soup.slick.drops.size, soup.slick.poured, soup.slick.largest())
}

test "every garnish in a fresh bowl reaches the rim" {
  set_time_limit(120s)
  var soup = serve(each(0..10))
  soup.nudge()
  expect_gathering(edit soup)
  expect soup.pieces.size == 36 and figures(soup) == (48, 900, 190)
}

test "the same goes for a bowl that's served still" {
  set_time_limit(120s)
  var soup = serve(each(0..10))
  expect_gathering(edit soup)
  expect soup.pieces.size == 36 and figures(soup) == (48, 900, 190)
}

test "a raft gets past two small circles that are in its way" {
  set_time_limit(120s)
  var soup = bowl_of([(3, vec(200.0, -18.0)), (3, vec(200.0, 18.0))])
  float(edit soup, :scallion, [vec(150.0, 0.0), vec(129.0, 12.0), vec(129.0, -12.0)])
  expect_gathering(edit soup)
}

test "seeds and then rings that are sprinkled over the middle reach the rim" {
  set_time_limit(120s)
  var soup = serve(1)
  soup.nudge()
  drag(edit soup, :sesame, origin, origin, ticks: second)
  drag(edit soup, :scallion, origin, origin, ticks: second)
  expect_gathering(edit soup)
  expect figures(soup) == (48, 900, 190)
}

test "a ring that lands on a great lens slides off, and reaches the rim" {
  set_time_limit(120s)
  var soup = bowl_of([(900, origin)])
  float(edit soup, :scallion, [vec(20.0, 0.0)])
  expect_gathering(edit soup)
}

test "two of a kind have time to raft in open broth" {
  var soup = bowl_of([])
  float(edit soup, each(Kind.all), [vec(-28.0, 0.0), vec(28.0, 0.0)])
  run(edit soup, 7 * second)
  expect are_rafted(soup.pieces[0], soup.pieces[1])
  expect soup.pieces.all(piece => piece.node.at.length() < 200.0)
}
