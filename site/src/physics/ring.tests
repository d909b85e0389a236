import random
import ./plane { scatter, vec }
import ./surveying { gap_to, jagged_ring }

const box = [vec(0.0, 0.0), vec(4.0, 0.0), vec(4.0, 2.0), vec(0.0, 2.0)].map(at => Node { at })

expect area(box) == 8.0 and perimeter(box) == 12.0
expect mean(box).at == vec(2.0, 1.0)
expect arc(box, 3, 1) == [box[3], box[0], box[1]]
expect contains(box, vec(3.0, 1.0)) and not contains(box, vec(-1.0, 1.0))
expect distance(outward(circle(origin, 5.0, 12), 0), vec(1.0, 0.0)) < 1e-9

expect nearest(box, vec(1.0, -3.0))
  == Nearest { edge: 0, fraction: 0.25, normal: vec(0.0, -1.0), gap: 3.0 }

expect nearest(box, vec(1.5, 0.5)).gap == -0.5

test "whatever a ring's shape, the nearest point is the true one, and its normal points outward" (
  seed: Int,
) {
  var rng = random.new(seed)
  nodes = jagged_ring(edit rng)
  for _ in 0..50 {
    point = scatter(edit rng, 200.0)
    spot = nearest(nodes, point)
    expect spot.gap.is_near(gap_to(nodes, point), 1e-6)
    foot = nodes[spot.edge].at.mix(nodes[after(nodes, spot.edge)].at, spot.fraction)
    expect distance(foot + spot.normal * spot.gap, point) < 1e-5
  }
}
