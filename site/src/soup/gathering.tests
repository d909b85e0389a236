import math { tau }
import ../physics/plane { vec }
import ../physics/ring { Node }
import ../rules/slick { Oil }
import ./trials { bowl_of, run }

fn ring_at(at: Vec, passage: Passage) -> Piece {
  Piece { kind: :scallion, node: Node { at }, passage }
}

test "a raft in the very middle leaves it in one piece" {
  var soup = bowl_of([])
  for x in [-12.0, 12.0] { soup.add_piece(ring_at(vec(x, 0.0), :adrift(0))) }
  run(edit soup, 2400)
  expect rafts.among(soup.pieces, 3.0).size == 1
  expect soup.pieces[0].node.at.length() > 100.0
}

test "a piece that's disturbed has time to find a raft again" {
  var soup = bowl_of([])
  soup.add_piece(ring_at(vec(100.0, 0.0), :wading))
  soup.swirl()
  run(edit soup, 600)
  start = soup.pieces[0].node.at.length()
  run(edit soup, 300)
  expect soup.pieces[0].node.at.length() < start + 5.0
}

test "a drop that's towed into a wading piece pushes it along" {
  var soup = bowl_of([(300, vec(200.0, 0.0))])
  soup.add_piece(ring_at(vec(80.0, 0.0), :wading))
  soup.dip(0, :chopstick, vec(200.0, 0.0))
  for tick in 0..120 {
    soup.aim(0, vec(200.0 - F64(tick) * 0.8, 0.0))
    soup.tick()
    expect not soup.slick.drops[0].body.contains(soup.pieces[0].node.at)
  }

  expect soup.pieces[0].node.at.x < 50.0
}

test "a piece waits in the broth behind circles that leave it no room at the wall" {
  set_time_limit(120s)
  var soup = bowl_of(List.filled_by(30, i => (Oil(40), heading(tau * F64(i) / 30.0) * 360.0)))
  soup.add_piece(ring_at(vec(250.0, 20.0), :wading))
  for _ in 0..60 {
    run(edit soup, 60)
    expect not soup.slick.drops.any(drop => is_beneath(drop.body, soup.pieces[0]))
  }

  expect soup.pieces[0].gap_to_wall() > 30.0
}
