import ../physics/plane { Vec, origin, vec }
import ./trials { bowl_of }

fn drop_of(oil: Int, corners: [Vec]) -> Drop {
  var nodes = List<Node>()
  for i, corner in corners {
    next = corners[(i + 1) % corners.size]
    steps = (plane.distance(corner, next) / 10.0).to_int_clamped(1, 100)
    for step in 0..steps {
      nodes.push(Node { at: corner.mix(next, F64(step) / F64(steps)) })
    }
  }

  Drop { id: 0, oil, body: Body.of(nodes) else panic("it doesn't cross itself") }
}

// Carries a drop 12 to the right, while the nodes near the x axis try to pass each other.
fn squeezed(drop: Drop) -> Body {
  moved = drop.body.nodes.map(node => {
    closing = if node.at.y.abs() < 5.0 { -3.0 * node.at.y } else { 0.0 }
    Node { at: node.at + vec(12.0, closing), velocity: vec(12.0, closing) * 60.0 }
  })

  next_body(drop, moved)
}

fn mirrored(top: [Vec]) -> List<Vec> { top + top.reversed().map(at => vec(at.x, -at.y)) }

fn expect_carried_whole(drop: Drop, next: Body) {
  expect (next.area - drop.body.area).abs() < 300
  expect (next.center.x - drop.body.center.x).is_near(12.0, 2.0)
}

test "a thread whose sides run into each other holds, and the drop moves on with both its lobes" {
  xs = [-150.0, -40.0, -40.0, 40.0, 40.0, 150.0]
  ys = [-60.0, -60.0, -2.0, -2.0, -60.0, -60.0]
  dumbbell = drop_of(267, mirrored(List.filled_by(6, i => vec(xs[i], ys[i]))))
  next = squeezed(dumbbell)
  expect_carried_whole(dumbbell, next)
  expect next.contains(vec(-100.0, 0.0))
    and next.contains(origin)
    and next.contains(vec(100.0, 0.0))
}

test "a bay whose mouth closes is still broth, and the drop moves on" {
  xs = [-150.0, 150.0, 150.0, 70.0, 70.0, -70.0]
  ys = [-120.0, -120.0, -2.0, -2.0, -60.0, -60.0]
  horseshoe = drop_of(549, mirrored(List.filled_by(6, i => vec(xs[i], ys[i]))))
  next = squeezed(horseshoe)
  expect_carried_whole(horseshoe, next)
  expect not next.contains(origin) and not next.contains(vec(120.0, 0.0))
}

test "a bead that has been turned inside out is made round again" {
  bead = bowl_of([(3, vec(100.0, 0.0))]).slick.drops[0]
  next = next_body(bead, bead.body.nodes.reversed())
  expect plane.distance(next.center, bead.body.center) < 0.01 and next.reach.is_near(9.3, 0.1)
}
