import ./body { Body }
import ./plane { bowl_radius, origin, vec }

fn oval(oil: Int, stretch: F64) -> List<Node> {
  Body.round(origin, radius_of(oil)).nodes
    .map(node => Node { at: vec(node.at.x * stretch, node.at.y / stretch) })
}

fn next(nodes: [Node], oil: Int) -> List<Node> { respaced(advance(nodes, oil), oil) }

fn width_over_height(nodes: [Node]) -> F64 {
  span(nodes.map(node => node.at.x)) / span(nodes.map(node => node.at.y))
}

fn span(values: [F64]) -> F64 {
  var low = values[0], high = values[0]
  for value in values { (low, high) = (min(low, value), max(high, value)) }
  high - low
}

test "a stretched drop of any size pulls itself round, and covers its proper area" {
  oil = each(1, 4, 30, 300, 2400)
  var nodes = oval(oil, 1.4)
  for _ in 0..600 {
    // This stands in for the drag of the broth.
    for edit node in nodes { node.velocity *= 0.97 }
    nodes = next(nodes, oil)
  }

  expect ring.area(nodes).is_near(area_of(oil), area_of(oil) / 100.0)
  expect width_over_height(nodes).is_near(1.0, 0.02)
}

test "it overshoots on the way, and so quivers" {
  var nodes = oval(60, 1.4), swings = 0, is_wide = true
  for _ in 0..120 {
    nodes = next(nodes, 60)
    if is_wide != (width_over_height(nodes) > 1.0) {
      is_wide = not is_wide
      swings += 1
    }
  }

  expect swings >= 4
}

test "a drop that's thrown at the wall stays in the bowl" {
  var nodes = oval(60, 1.0).map(node => Node { ..node, velocity: vec(800.0, 0.0) })
  for _ in 0..120 {
    nodes = next(nodes, 60)
    expect nodes.all(node => node.at.length() <= bowl_radius)
  }
}
