import ../physics/plane { Vec, origin, vec }
import ../rules/slick { Oil }
import ./trials { bowl_of, oil_in_view, run }

fn drop_of(oil: Int, corners: [Vec]) -> Drop {
  var nodes = List<Node>()
  for i, corner in corners {
    next = corners[(i + 1) % corners.size]
    steps = (plane.distance(corner, next) / 10.0).to_int_clamped(1, 100)
    for step in 0..steps {
      nodes.push(Node { at: corner.mix(next, F64(step) / F64(steps)) })
    }
  }

  Drop { id: 0, oil, body: Body.of(nodes) else panic("it doesn't cross itself") }
}

fn next_alone(drop: Drop, moved: [Node]) -> Body {
  var slick = Slick()
  expect slick.pour(drop.oil, drop.body)
  next_body(slick, 0, moved)
}

// Carries a drop 12 to the right, while the nodes near the x axis try to pass each other.
fn squeezed(drop: Drop) -> Body {
  moved = drop.body.nodes.map(node => {
    closing = if node.at.y.abs() < 5.0 { -3.0 * node.at.y } else { 0.0 }
    Node { at: node.at + vec(12.0, closing), velocity: vec(12.0, closing) * 60.0 }
  })

  next_alone(drop, moved)
}

fn mirrored(top: [Vec]) -> List<Vec> { top + top.reversed().map(at => vec(at.x, -at.y)) }

fn expect_carried_whole(drop: Drop, next: Body) {
  expect (next.area - drop.body.area).abs() < 300
  expect (next.center.x - drop.body.center.x).is_near(12.0, 2.0)
}

test "a thread whose sides run into each other holds, and the drop moves on with both its lobes" {
  xs = [-150.0, -40.0, -40.0, 40.0, 40.0, 150.0]
  ys = [-60.0, -60.0, -2.0, -2.0, -60.0, -60.0]
  dumbbell = drop_of(267, mirrored(List.filled_by(6, i => vec(xs[i], ys[i]))))
  next = squeezed(dumbbell)
  expect_carried_whole(dumbbell, next)
  expect next.contains(vec(-100.0, 0.0))
    and next.contains(origin)
    and next.contains(vec(100.0, 0.0))
}

test "a bay whose mouth closes is still broth, and the drop moves on" {
  xs = [-150.0, 150.0, 150.0, 70.0, 70.0, -70.0]
  ys = [-120.0, -120.0, -2.0, -2.0, -60.0, -60.0]
  horseshoe = drop_of(549, mirrored(List.filled_by(6, i => vec(xs[i], ys[i]))))
  next = squeezed(horseshoe)
  expect_carried_whole(horseshoe, next)
  expect not next.contains(origin) and not next.contains(vec(120.0, 0.0))
}

test "a bead that has been turned inside out is made round again" {
  slick = bowl_of([(3, vec(200.0, 0.0)), (900, origin)]).slick
  bead = slick.drops[0].body
  next = next_body(slick, 0, bead.nodes.reversed())
  expect plane.distance(next.center, bead.center) < 0.01 and next.reach.is_near(9.3, 0.1)
}

test "a lens goes only part of the way to a shape that's too large, and waits if that's too far" {
  // A twenty-fifth more area is 2% more radius.
  (scale, expected) = each((1.01, 1.01), (1.06, 1.015), (1.5, 1.0))
  lens = bowl_of([(900, origin)]).slick.drops[0]
  next = next_alone(lens, lens.body.nodes.map(node => Node { at: node.at * scale }))
  expect (next.reach / lens.body.reach).is_near(expected, 1e-6)
}

test "drops that all have to spread at once share the leeway, and each gets there" {
  var soup = bowl_of([])
  for i in 0..12 {
    expect soup.slick.pour(Oil(40), Body.round(plane.heading(F64(i) / 2.0) * 250.0, 18.0))
  }

  for _ in 0..30 {
    seen = oil_in_view(soup)
    run(edit soup, 1)
    expect oil_in_view(soup) - seen <= 480.0 / 20.0
  }

  expect oil_in_view(soup).is_near(480.0, 1.0)
}
