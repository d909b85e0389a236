import random
import ../physics/body { Body }
import ../physics/measure { radius_of }
import ../physics/plane { origin, scatter, vec }
import ../physics/ring
import ../physics/surveying { gap_between, gap_to, jagged_ring }

// A large drop on the left and a small one on the right, with this much broth between them.
fn two_drops(gap: F64) -> List<Drop> {
  [
    Drop { id: 7, oil: 80, body: Body.round(vec(-radius_of(80), 0.0), radius_of(80)) },
    Drop { id: 3, oil: 20, body: Body.round(vec(gap + radius_of(20), 0.0), radius_of(20)) },
  ]
}

test "pressed drops push each other apart with equal force" {
  drops = two_drops(0.5)
  var rings = drops.map(drop => drop.body.nodes)
  expect jostle(drops, edit rings).map(press => press.pair) == [Pair(3, 7)]
  (left, right) = (ring.mean(rings[0]).velocity.x, ring.mean(rings[1]).velocity.x)
  expect right > 0.0 and (80.0 * left + 20.0 * right).is_near(0.0, 1e-9)
}

test "drops that are apart, or only just touch, aren't pressed" {
  drops = two_drops(each(2.8, 10.0))
  var rings = drops.map(drop => drop.body.nodes)
  expect jostle(drops, edit rings).is_empty()
}

test "of the drops within a long drop's reach, only the one against its flank is pressed" {
  oval = ring.circle(origin, 100.0, 64).map(node => Node { at: vec(node.at.x, node.at.y / 4.0) })
  radius = radius_of(5)
  drops = [
    Drop { id: 4, oil: 5, body: Body.round(vec(0.0, -35.0 - radius), radius) },
    Drop { id: 9, oil: 78, body: Body.of(oval) else panic("an oval doesn't cross itself") },
    Drop { id: 2, oil: 5, body: Body.round(vec(0.0, 25.5 + radius), radius) },
  ]

  var rings = drops.map(drop => drop.body.nodes)
  expect jostle(drops, edit rings).map(press => press.pair) == [Pair(2, 9)]
}

test "a drop in open broth isn't pressed by a sharp point that's far from it" {
  // A whisk draws drops out into points like this arrowhead's barbs.
  corners = [vec(120.0, 0.0), vec(-40.0, 40.0), vec(0.0, 0.0), vec(-40.0, -40.0)]
  arrowhead = Body.of(corners.map(at => Node { at })) else panic("it doesn't cross itself")
  drops = [
    Drop { id: 0, oil: 48, body: arrowhead },
    Drop { id: 1, oil: 3, body: Body.round(vec(-75.0, -80.0), radius_of(3)) },
  ]

  var rings = drops.map(drop => drop.body.nodes)
  expect jostle(drops, edit rings).is_empty()
  expect rings == drops.map(drop => drop.body.nodes)
}

test "a drop of any shape presses a bead that's against it, and none that's clear of it" (
  seed: Int,
) {
  var rng = random.new(seed)
  jagged = Body.of(jagged_ring(edit rng)) else panic("a star doesn't cross itself")
  for _ in 0..50 {
    bead = Body.round(scatter(edit rng, 160.0), radius_of(3))
    drops = [Drop { id: 0, oil: 200, body: jagged }, Drop { id: 1, oil: 3, body: bead }]
    var rings = drops.map(drop => drop.body.nodes)
    is_pressed = not jostle(drops, edit rings).is_empty()
    if gap_between(jagged.nodes, bead.nodes) > 3.0 { expect not is_pressed }
    if bead.nodes.any(node => gap_to(jagged.nodes, node.at) < 2.0) { expect is_pressed }
  }
}
