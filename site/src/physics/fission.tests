import ./plane { origin, vec }

// A dumbbell that lies along the x axis, and whose top and bottom are closing in at this rate.
fn dumbbell(waist: F64, closing: F64) -> List<Node> {
  ring.circle(origin, 1.0, 48).map(node => {
    y = node.at.y * (waist / 2.0 + 90.0 * node.at.x * node.at.x)
    Node { at: vec(node.at.x * 90.0, y), velocity: vec(0.0, -closing * y) }
  })
}

test "a thin waist that's closing is a neck, and parts the oil evenly" {
  nodes = dumbbell(9.0, 1.0)
  neck = find_neck(nodes, 70) else panic("no neck")
  expect neck == Neck { from: 12, to: 36 }
  expect neck.part(nodes, 70)?.share == 35
}

test "a thick waist isn't, and nor is one that's opening after a merger" {
  expect find_neck(dumbbell(30.0, 1.0), 70) is none
  expect find_neck(dumbbell(9.0, -1.0), 70) is none
}

test "a sliver still gets a whole unit, and a single unit can't be parted" {
  nodes = ring.circle(origin, 20.0, 24)
  expect Neck { from: 0, to: 2 }.part(nodes, 12)?.share == 1
  expect Neck { from: 0, to: 12 }.part(nodes, 1) is none
}
