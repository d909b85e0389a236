import ./plane { origin }

test "a round body's outline runs through the middle of each edge" {
  body = Body.round(vec(30.0, -20.0), 50.0)
  expect distance(body.center, vec(30.0, -20.0)) < 1e-9 and body.reach.is_near(50.0, 1e-9)
  for i, node in body.nodes {
    drawn =
      position(body.outline.corners[2 * i]).mix(position(body.outline.corners[2 * i + 1]), 0.5)
    expect distance(drawn, node.at.mix(body.nodes[ring.after(body.nodes, i)].at, 0.5)) < 0.002
  }
}

test "a body's area is that of its ring, to the nearest whole number" {
  corners = [vec(0.0, 0.0), vec(30.5, 0.0), vec(30.5, 10.5), vec(0.0, 20.5)]
  expect Body.of(corners.map(at => Node { at }))?.area == 473
}

test "a twist in a ring is snipped off, and the rest is kept" {
  var nodes = ring.circle(origin, 50.0, 20)
  nodes.swap(4, 5)
  expect Body.of(nodes)?.nodes.size == 18
}

test "a twist that would lose more than a scrap makes no body, unless that's allowed" {
  circle = ring.circle(origin, 50.0, 20)
  nodes = circle[..12] + circle[12..].reversed()
  expect Body.of(nodes) is none
  expect Body.of(nodes, leeway: F64.infinity())?.nodes.size == 12
}

test "a ring that's inside out, or has a node that's nowhere, makes no body" {
  var nodes = ring.circle(origin, 50.0, 4)
  expect Body.of(nodes.reversed()) is none
  nodes[2].at.x = F64.nan()
  expect Body.of(nodes) is none
}
